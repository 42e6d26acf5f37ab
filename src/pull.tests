import ./branching
import ./layout

// Every triangle in it has sides of 3, 4 and 5.
const two_levels = """
  angle 90
  line tow
  allowance x 0
  knot tow 0 0 1000
  knot fork 0 300 600
  attach tail 0 -400 700
  attach left -375 600 200
  attach right 375 600 200
  leg left:x fork:x
  leg fork:x right:x
  leg fork:x tow:x
  leg tow:x tail:x
  """

// Returns each leg's share of the pull, or each failing knot and its kind of fault.
fn outcome(text: Str) -> List<Text> {
  bridle = layout.parse(text)
  tensions = follow(bridle, branching.find_forks(bridle)) catch Unbalanced(unbalanced) {
    return unbalanced.faults.map(fault => match fault.reason {
      :dead_end => "{fault.fork.knot.name} is a dead end"
      :idle_legs(idle) => "{fault.fork.knot.name} idles {idle}"
      :drifts(drift) => "{fault.fork.knot.name} drifts {drift.heading()}"
    })
  }

  tensions.map(tension => "{if tension.is_unique { "" } else { "~" }}{tension.share.to_fixed(2)}")
}

test "a branch shares what its stem carries" {
  expect outcome(two_levels) == ["0.50", "0.50", "0.80", "0.60"]
}

test "tensions below a knot with many answers aren't unique either" {
  expect outcome("{two_levels}\nattach middle 0 -1 0\nleg tow:x middle:x")
    == ["~0.25", "~0.25", "~0.40", "~0.30", "~0.50"]
}

test "the flying angle decides whether the tow knot holds" {
  expect outcome(two_levels.replace("angle 90", "angle 37"))[3] == "1.00"
  expect outcome(two_levels.replace("angle 90", "angle 36")) == ["tow drifts (0, 0.6, -0.8)"]
}

test "a knot far from the line is checked too" {
  expect outcome(two_levels.replace("left -375", "left 100")) == ["fork drifts (0.98, -0.12, 0.16)"]
  expect outcome(two_levels.replace("left -375", "left 0")) == ["fork idles [1]"]
  expect outcome(two_levels.replace("attach tail", "knot tail")) == ["tail is a dead end"]
}

test "every failing knot is reported" {
  expect outcome(two_levels.replace("angle 90", "angle 36").replace("left -375", "left 100"))
    == ["tow drifts (0, 0.6, -0.8)", "fork drifts (0.98, -0.12, 0.16)"]
}
