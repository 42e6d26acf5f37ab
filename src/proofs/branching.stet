// What's known partway through the search for knots.
part of branching

spec fn leads_from_name(branch: Branch, name: Str, legs: [Leg]) -> Bool {
  leg = legs.get(branch.leg) else return false
  (leg.first.point.name == name and leg.second.point == branch.far_end)
    or (leg.second.point.name == name and leg.first.point == branch.far_end)
}

// Whether each of the first `count` legs is listed under the names of both its ends, and no others.
spec fn is_index_of(legs_at: Map<Text, List<Branch>>, legs: [Leg], count: Int) -> Bool {
  (every name, branches in legs_at {
    are_in_order(branches)
      and every branch in branches { branch.leg < count and leads_from_name(branch, name, legs) }
  })
    and every i in 0..min(count, legs.size) {
      is_under(legs[i].first.point.name, i, legs_at)
        and is_under(legs[i].second.point.name, i, legs_at)
    }
}

spec fn is_under(name: Str, leg: Int, legs_at: Map<Text, List<Branch>>) -> Bool {
  legs_at.get(name) is some(branches) and has_leg(branches, leg)
}

spec fn is_partly_found(forks: [Fork], reached: Set<Text>, layout: Layout) -> Bool {
  forks.size > 0
    and forks[0].knot == layout.tow_knot
    and (every fork in forks {
      has_all_its_cords(fork, layout) and reached.has(fork.knot.name)
    })
    and (every name in reached {
      any fork in forks { fork.knot.name == name }
    })
    and run_from_line(forks)
}

spec fn are_followed_up_to(count: Int, forks: [Fork]) -> Bool {
  every i in 0..min(count, forks.size) {
    every branch in forks[i].branches { is_followed(branch, forks) }
  }
}

proof fn adding_a_fork(
  forks: [Fork],
  reached: Set<Text>,
  at: Int,
  index: Int,
  next: Fork,
  layout: Layout,
) {
  require 0 <= at < forks.size and 0 <= index < forks[at].branches.size
  require is_partly_found(forks, reached, layout) and not reached.has(next.knot.name)
  require next.stem is some(stem)
    and stem.far_end == forks[at].knot
    and stem.leg == forks[at].branches[index].leg
  claim run_from_line(forks + [next])
}

// The search goes by names, and a name stands for just one point.
proof fn reached_knots_have_forks(forks: [Fork], reached: Set<Text>, layout: Layout) {
  require is_partly_found(forks, reached, layout)
  claim every leg in layout.legs {
    (if reached.has(leg.first.point.name) { has_fork_if_knot(leg.first.point, forks) })
      and if reached.has(leg.second.point.name) { has_fork_if_knot(leg.second.point, forks) }
  }

  prove every fork in forks {
    any leg in layout.legs { is_tied_to(leg, fork.knot) }
  }
}
