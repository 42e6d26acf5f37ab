// Follows the flying line's pull through every knot to the kite.
import ./balance { can_all_be_taut, can_each_be_taut }
import ./branching { Fork, are_forks_of }
import ./drift { Drift }
import ./geometry { Offset, Point, Vector, is_line_direction }
import ./layout { Layout }
import ./statements { Angle }
import ./statics { takes_share }
import ./stays { Stay, is_stay }
import ./support { are_in_line }

pub data Tension {
  share: F64,       // as a multiple of the flying line's
  is_unique: Bool,  // If not, this is one of many ways to share the pull.
}

// The number in the Pull column, before it's rounded to a tenth. Mirror images can differ in a
// float's last bits, which mustn't round them in opposite ways.
pub fn Tension.percent(self) -> F64 { (@share * 1e9).round() / 1e7 }

// Why a knot fails. Legs are given by their positions among the fork's branches.
pub type Reason =
  | dead_end
  | idle_legs(List<Size>)
  | stayed(Stay)
  | drifts(Drift)
  | overloaded(List<Size>)  // The overload module finds these, once every knot balances.

pub data Fault { fork: Fork, reason: Reason }
pub data FailingKnots { faults: List<Fault> }

// Returns the tension in each of the layout's legs, or fails with all the knots that can't balance.
// The direction of the pull on a knot depends only on positions, so one fault doesn't hide another.
pub fn follow(layout: Layout, forks: [Fork]) -> List<Tension> {
  proved require are_forks_of(forks, layout)
  claim if succeeds { is_all_taut(layout) }

  // Every knot that can't balance is among the faults.
  claim if fails FailingKnots(failing) {
    not failing.faults.is_empty() and every fork in forks {
      is_taut(fork, layout.angle) or is_blamed(fork, failing.faults)
    }
  }

  // A knot that certainly balances never is.
  claim if fails FailingKnots(failing) {
    every fault in failing.faults {
      forks.has(fault.fork) and is_fair(fault.reason, fault.fork, layout.angle)
    }
  }

  var tensions = List<Tension?>.filled(layout.legs.size, none), faults = List<Fault>()
  for at, fork in forks {
    invariant every i in 0..at {
      is_taut(forks[i], layout.angle) or is_blamed(forks[i], faults)
    }

    match judge(fork, layout.angle) {
      :taut(here) => if faults.is_empty() { pass_on(edit tensions, fork, here) }
      :slack(reason) => faults.push(Fault { fork, reason })
    }
  }

  if not faults.is_empty() { fail FailingKnots { faults } }
  tensions.map(tension => tension else panic("every leg branches from a knot"))
}

// Whether every knot in the layout can balance, with all the cords that are tied to it pulling.
pub spec fn is_all_taut(layout: Layout) -> Bool {
  any forks: List<Fork> {
    are_forks_of(forks, layout) and every fork in forks { is_taut(fork, layout.angle) }
  }
}

pub spec fn is_blamed(fork: Fork, faults: [Fault]) -> Bool {
  any fault in faults { fault.fork == fork }
}

// Whether the knot can balance with all its cords pulling. This works out their directions for
// itself, so that a slip in `pull_on` or `leg_offsets` can't change the rule too.
pub spec fn is_taut(fork: Fork, angle: Angle) -> Bool {
  legs = along_branches(fork)
  any pull: Offset {
    is_pull_on(pull, fork, angle) and can_all_be_taut(pull, legs) and can_each_be_taut(pull, legs)
  }
}

// Whether the legs that are given as the reason take no share of any exact balance, or pull
// against each other. There's no fair reason if the legs are all in line with the pull.
pub spec fn is_fair(reason: Reason, fork: Fork, angle: Angle) -> Bool {
  legs = along_branches(fork)
  is_out_of_line = every pull: Offset {
    if is_pull_on(pull, fork, angle) { not are_in_line(pull, legs) }
  }

  is_out_of_line and match reason {
    :dead_end => legs.is_empty()
    :idle_legs(idle) => not idle.is_empty() and any pull: Offset {
      is_pull_on(pull, fork, angle)
        and every leg in idle { leg < legs.size and not takes_share(leg, pull, legs) }
    }
    :stayed(stay) => is_stay(stay, legs)
    :drifts(_) => not legs.is_empty() and any pull: Offset {
      is_pull_on(pull, fork, angle)
        and every leg in 0..legs.size { not takes_share(leg, pull, legs) }
    }
    :overloaded(_) => false  // That's never why a knot can't balance.
  }
}

spec fn along_branches(fork: Fork) -> [Offset] {
  fork.branches.map(branch => along(fork.knot.position, branch.far_end.position))
}

// A cord pulls its knot toward its other end.
spec fn along(knot: Point, far_end: Point) -> Offset {
  Vector { x: far_end.x - knot.x, y: far_end.y - knot.y, z: far_end.z - knot.z }
}

spec fn is_pull_on(pull: Offset, fork: Fork, angle: Angle) -> Bool {
  stem = fork.stem else return is_line_direction(pull, angle)
  pull == along(fork.knot.position, stem.far_end.position)
}

type Verdict = taut(balance.Tensions) | slack(Reason)

fn judge(fork: Fork, angle: Angle) -> Verdict {
  claim if result is :taut(_) { is_taut(fork, angle) }
  claim if result is :slack(reason) { is_fair(reason, fork, angle) }

  if fork.branches.is_empty() { return :slack(:dead_end) }
  (pull, legs) = (pull_on(fork, angle), leg_offsets(fork))
  match balance.judge(pull, legs) {
    :taut(tensions) => :taut(tensions)
    :idle_legs(idle) => :slack(:idle_legs(idle))
    :stayed(stay) => :slack(:stayed(stay))
    :unheld => :slack(:drifts(drift.predict(pull, legs)))
  }
}

fn pull_on(fork: Fork, angle: Angle) -> Offset {
  stem = fork.stem else return geometry.line_direction(angle)
  fork.knot.position.offset_to(stem.far_end.position)
}

fn leg_offsets(fork: Fork) -> List<Offset> {
  fork.branches.map(branch => fork.knot.position.offset_to(branch.far_end.position))
}

// Shares the tension in the fork's stem among its branches.
fn pass_on(edit tensions: List<Tension?>, fork: Fork, here: balance.Tensions) {
  incoming = if fork.stem is some(stem) {
    tensions[stem.leg] else panic("a fork comes after the one that pulls on it")
  } else {
    Tension { share: 1.0, is_unique: true }
  }

  for index, branch in fork.branches {
    tensions[branch.leg] = Tension {
      share: incoming.share * here.shares[index],
      is_unique: incoming.is_unique and here.is_unique,
    }
  }
}
