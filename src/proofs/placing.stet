// What's known partway through placing the knots.
part of placing

spec fn have_distinct_names(forks: [Fork]) -> Bool {
  every i in 0..forks.size {
    every j in 0..i { forks[j].knot.name != forks[i].knot.name }
  }
}

// Giving one more knot its aim leaves the others' aims right.
proof fn aim_is_kept(
  aim: Aim,
  branches: [Branch],
  before: Map<Text, Aim>,
  after: Map<Text, Aim>,
  sketch: Sketch,
) {
  require placing_spec.is_aim_for(aim, branches, before, sketch)
  require every name, known in before { after.get(name) == known }
  claim placing_spec.is_aim_for(aim, branches, after, sketch)

  prove every branch in branches {
    moment_of(branch.far_end, after, sketch) == moment_of(branch.far_end, before, sketch)
  }
}

// Whether the file ties the flying line to this knot, and to no other.
spec fn names_one_line(file: [(Int, Statement)], tow: Str) -> Bool {
  (any entry in file { entry.1 is :tow_knot(name) and name == tow }) and every entry in file {
    if entry.1 is :tow_knot(name) { name == tow }
  }
}
