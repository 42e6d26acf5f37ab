// Follows the cords from the flying line to the kite, to find which legs branch from each knot.
part proofs/branching

import ./layout { Layout, Leg, is_tied_to }
import ./statements { Mistake, NamedPoint }

// A leg as it's seen from one of its ends.
pub data Branch {
  leg: Size,  // its position among the layout's legs
  far_end: NamedPoint,
}

pub data Fork {
  knot: NamedPoint,
  stem: Branch?,           // The leg that pulls on the knot, or none if the flying line does.
  branches: List<Branch>,  // All its other legs, which pass that pull on toward the kite.
}

// Whether the branch is one of `legs`, with one end at `point` and the other at its far end.
pub spec fn leads_from(branch: Branch, point: NamedPoint, legs: [Leg]) -> Bool {
  leg = legs.get(branch.leg) else return false
  (leg.first.point == point and leg.second.point == branch.far_end)
    or (leg.second.point == point and leg.first.point == branch.far_end)
}

pub spec fn has_leg(branches: [Branch], leg: Int) -> Bool {
  any branch in branches { branch.leg == leg }
}

// Whether the branches are in the layout's order, with none there twice.
pub spec fn are_in_order(branches: [Branch]) -> Bool {
  every i in 0..branches.size {
    every j in 0..i { branches[j].leg < branches[i].leg }
  }
}

// Whether the fork has each cord that's tied to its knot once, and no others.
pub spec fn has_all_its_cords(fork: Fork, layout: Layout) -> Bool {
  fork.knot.role == :knot
    and (fork.stem is none) == (fork.knot == layout.tow_knot)
    and (if fork.stem is some(stem) { leads_from(stem, fork.knot, layout.legs) })
    and (every branch in fork.branches {
      leads_from(branch, fork.knot, layout.legs) and branch.leg != fork.stem?.leg
    })
    and are_in_order(fork.branches)
    and every index, leg in layout.legs {
      if is_tied_to(leg, fork.knot) { index == fork.stem?.leg or has_leg(fork.branches, index) }
    }
}

// Whether each fork is a different knot, whose stem branches from an earlier one.
pub spec fn run_from_line(forks: [Fork]) -> Bool {
  (every i in 0..forks.size {
    every j in 0..i { forks[j].knot != forks[i].knot }
  })
    and every i in 0..forks.size {
      if forks[i].stem is some(stem) {
        any j in 0..i {
          forks[j].knot == stem.far_end and has_leg(forks[j].branches, stem.leg)
        }
      }
    }
}

// Whether the branch ends on the kite, or is the stem of the knot at its far end.
pub spec fn is_followed(branch: Branch, forks: [Fork]) -> Bool {
  branch.far_end.role == :attachment
    or any fork in forks { fork.knot == branch.far_end and fork.stem?.leg == branch.leg }
}

pub spec fn has_fork_if_knot(point: NamedPoint, forks: [Fork]) -> Bool {
  point.role != :knot or any fork in forks { fork.knot == point }
}

// Whether these are all of the layout's knots, each with all of its cords, joined up as a tree.
pub spec fn are_forks_of(forks: [Fork], layout: Layout) -> Bool {
  (every fork in forks { has_all_its_cords(fork, layout) })
    and (every leg in layout.legs {
      has_fork_if_knot(leg.first.point, forks) and has_fork_if_knot(leg.second.point, forks)
    })
    and run_from_line(forks)
    and every fork in forks {
      every branch in fork.branches { is_followed(branch, forks) }
    }
}

// The line's pull is followed into every leg, and from only one of its ends.
pub proof fn each_leg_branches_once(forks: [Fork], layout: Layout, leg: Int) {
  require are_forks_of(forks, layout) and 0 <= leg < layout.legs.size
  claim any fork in forks { has_leg(fork.branches, leg) }
  claim every i in 0..forks.size {
    every j in 0..i {
      not (has_leg(forks[i].branches, leg) and has_leg(forks[j].branches, leg))
    }
  }
}

// Returns a fork for each knot. Each comes after the one that pulls on it.
pub fn find_forks(layout: Layout) -> List<Fork> {
  claim if succeeds { are_forks_of(result, layout) }

  legs_at = legs_by_point(layout.legs)
  var forks: List<Fork> = [fork_at(layout.tow_knot, none, legs_at)]
  var reached = Set<Text>.of([layout.tow_knot.name])
  var at = 0
  while at < forks.size {
    invariant at >= 0 and is_partly_found(forks, reached, layout)
    invariant are_followed_up_to(at, forks)

    spec before = forks
    for index in 0..forks[at].branches.size {
      invariant is_partly_found(forks, reached, layout) and before.is_prefix_of(forks)
      invariant are_followed_up_to(at, forks)
      invariant every i in 0..index { is_followed(before[at].branches[i], forks) }

      branch = forks[at].branches[index]
      if branch.far_end.role == :attachment { continue }
      if reached.has(branch.far_end.name) {
        message = "this leg closes a loop, giving knot {branch.far_end.name} a second way to the"
          + " flying line"
        fail Mistake { line: layout.legs[branch.leg].line, message }
      }

      stem = Branch { leg: branch.leg, far_end: forks[at].knot }
      next = fork_at(branch.far_end, stem, legs_at)
      prove has_all_its_cords(next, layout)
      proof adding_a_fork(forks, reached, at, index, next, layout)
      reached.add(next.knot.name)
      forks.push(next)
    }

    at += 1
  }

  check_every_knot_is_reached(layout.legs, reached)
  proof reached_knots_have_forks(forks, reached, layout)
  forks
}

fn fork_at(knot: NamedPoint, stem: Branch?, legs_at: Map<Text, List<Branch>>) -> Fork {
  tied_here = legs_at.get(knot.name) else panic("every point in a layout has a leg")
  Fork { knot, stem, branches: tied_here.filter(branch => branch.leg != stem?.leg) }
}

fn legs_by_point(legs: [Leg]) -> Map<Text, List<Branch>> {
  proved require every leg in legs { leg.first.point.name != leg.second.point.name }
  claim is_index_of(result, legs, legs.size)

  var legs_at = Map<Text, List<Branch>>()
  for index, leg in legs {
    invariant is_index_of(legs_at, legs, index)

    (first, second) = (leg.first.point, leg.second.point)
    legs_at.get_or_insert(first.name, []).push(Branch { leg: index, far_end: second })
    legs_at.get_or_insert(second.name, []).push(Branch { leg: index, far_end: first })
  }

  legs_at
}

fn check_every_knot_is_reached(legs: [Leg], reached: Set<Text>) {
  claim succeeds == every leg in legs {
    (leg.first.point.role != :knot or reached.has(leg.first.point.name))
      and (leg.second.point.role != :knot or reached.has(leg.second.point.name))
  }

  for leg in legs {
    for point in [leg.first.point, leg.second.point] {
      if point.role == :knot and not reached.has(point.name) {
        message =
          "this leg would hang slack, since no cord joins knot {point.name} to the flying line"
        fail Mistake { line: leg.line, message }
      }
    }
  }
}
