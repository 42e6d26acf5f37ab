// Follows the cords from the flying line to the kite, to find which legs branch from each knot.
import ./layout { Layout, Leg }
import ./statements { Mistake, Place }

// A leg as it's seen from one of its ends.
pub data Branch {
  leg: Size,  // its position among the layout's legs
  far_end: Place,
}

pub data Fork {
  knot: Place,
  stem: Branch?,           // The leg that pulls on the knot, or none if the flying line does.
  branches: List<Branch>,  // All its other legs, which pass that pull on toward the kite.
}

// Returns a fork for each knot. Each comes after the one that pulls on it.
pub fn find_forks(layout: Layout) -> List<Fork> {
  legs_at = legs_by_place(layout.legs)
  var forks = List<Fork>()
  var reached = Set<Text>.of([layout.tow_knot.name])
  var waiting = Deque<(Place, Branch?)>()
  waiting.push_back((layout.tow_knot, none))
  while waiting.pop_front() is some((knot, stem)) {
    tied_here = legs_at.get(knot.name) else panic("every point in a layout has a leg")
    branches = tied_here.filter(branch => branch.leg != stem?.leg)
    for branch in branches {
      if branch.far_end.role == :attachment { continue }
      if reached.has(branch.far_end.name) {
        message = "this leg closes a loop, giving knot {branch.far_end.name} a second way to the"
          + " flying line"
        fail Mistake { line: layout.legs[branch.leg].line, message }
      }

      reached.add(branch.far_end.name)
      waiting.push_back((branch.far_end, Branch { leg: branch.leg, far_end: knot }))
    }

    forks.push(Fork { knot, stem, branches })
  }

  check_every_knot_is_reached(layout.legs, reached)
  forks
}

fn legs_by_place(legs: [Leg]) -> Map<Text, List<Branch>> {
  var legs_at = Map<Text, List<Branch>>()
  for index, leg in legs {
    (first, second) = (leg.first.place, leg.second.place)
    legs_at.get_or_insert(first.name, []).push(Branch { leg: index, far_end: second })
    legs_at.get_or_insert(second.name, []).push(Branch { leg: index, far_end: first })
  }

  legs_at
}

fn check_every_knot_is_reached(legs: [Leg], reached: Set<Text>) {
  for leg in legs {
    for place in [leg.first.place, leg.second.place] {
      if place.role == :knot and not reached.has(place.name) {
        message =
          "this leg would hang slack, since no cord joins knot {place.name} to the flying line"
        fail Mistake { line: leg.line, message }
      }
    }
  }
}
