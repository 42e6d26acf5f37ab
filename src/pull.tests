import vectors { Vec3 }
import ./branching
import ./lookup
import ./testing/samples { two_levels }
import ./testing/sprouting { Sprout, Tip }

// Returns each leg's share of the pull, or each failing knot and its kind of fault.
fn outcome(text: Str) -> List<Text> {
  bridle = lookup.parse(text)
  tensions = follow(bridle, branching.find_forks(bridle)) catch FailingKnots(failing) {
    return failing.faults.map(fault => match fault.reason {
      :dead_end => "{fault.fork.knot.name} is a dead end"
      :idle_legs(idle) => "{fault.fork.knot.name} idles {idle}"
      :stayed(stay) => "{fault.fork.knot.name} is stayed by {stay.leg}"
      :drifts(drift) => "{fault.fork.knot.name} drifts {drift.heading()}"
      :overloaded(legs) => "{fault.fork.knot.name} overloads {legs}"
    })
  }

  tensions.map(tension => "{if tension.is_unique { "" } else { "~" }}{tension.share.to_fixed(2)}")
}

test "a branch shares what its stem carries, whichever comes first in the file" {
  expect outcome(two_levels) == ["0.80", "0.60", "0.50", "0.50"]
  expect outcome(two_levels.lines().reversed().join("\n")) == ["0.50", "0.50", "0.60", "0.80"]
}

test "tensions below a knot with many answers aren't unique either" {
  expect outcome("{two_levels}\nattach middle 0 -1 0\nleg tow:loop middle:loop")
    == ["~0.40", "~0.30", "~0.25", "~0.25", "~0.50"]
}

test "the flying angle decides whether the tow knot holds" {
  expect outcome(two_levels.replace("angle 90", "angle 37"))[1] == "1.00"
  expect outcome(two_levels.replace("angle 90", "angle 36")) == ["tow drifts (0, 0.6, -0.8)"]
}

test "a knot far from the line is checked too" {
  expect outcome(two_levels.replace("left -375", "left 100")) == ["fork drifts (0.98, -0.12, 0.16)"]
  expect outcome(two_levels.replace("left -375", "left 0")) == ["fork idles [1]"]
  expect outcome(two_levels.replace("attach tail", "knot tail")) == ["tail is a dead end"]
}

test "a stay is found at a knot far from the line" {
  stayed = "{two_levels}\nattach up -375 150 800\nattach over 375 150 800\n"
    + "leg fork:loop up:loop\nleg fork:loop over:loop"
  expect outcome(stayed) == ["fork is stayed by 2"]
}

test "every failing knot is reported" {
  expect outcome(two_levels.replace("angle 90", "angle 36").replace("left -375", "left 100"))
    == ["tow drifts (0, 0.6, -0.8)", "fork drifts (0.98, -0.12, 0.16)"]
}

// Returns half of a bridle in which every knot balances.
fn half_bridle(sprouts: [Sprout]) -> Text {
  tree = sprouting.grow(Tip { x: 500, y: 0, z: -100, dx: 500, dy: 0 }, sprouts)
  "mirror\nangle 90\nline tow\nallowance x 0\nknot tow 0 0 0\nleg tow:x p0:x\n{tree.text}"
}

// This adds up the forces from the layout's legs, without looking at the forks.
test "the tensions cancel at every knot, and match in mirror images" (sprouts: [Sprout?; 6]) {
  bridle = lookup.parse(half_bridle(sprouts.filter_map(sprout => sprout)))
  tensions = follow(bridle, branching.find_forks(bridle))
  var net = Map<Text, Vec3<F64>>.of_pairs([("tow", vectors.vec3(0.0, 0.0, 1.0))])
  var incoming = Map<Text, F64>.of_pairs([("tow", 1.0)])
  for index, leg in bridle.legs {
    share = tensions[index].share
    expect share > 0.0
    if index % 2 == 1 {
      expect (share - tensions[index - 1].share).abs() < 1e-9 * share
    }

    for (here, there) in [
      (leg.first.point, leg.second.point),
      (leg.second.point, leg.first.point),
    ] {
      if here.role == :attachment { continue }
      force = here.position.offset_to(there.position).to_floats().normalize_or_zero().scale(share)
      net[here.name] = (net.get(here.name) else vectors.vec3(0.0, 0.0, 0.0)) + force
      if there.position.z > here.position.z { incoming[here.name] = share }
    }
  }

  for name, force in net {
    expect force.length() <= 0.01 * (incoming.get(name) else 0.0)
  }
}
