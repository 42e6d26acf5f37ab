// Refuses a bridle whose knots all balance, but only with more pull than a cord could take.
import ./branching { Fork }
import ./pull { FailingKnots, Fault, Tension }

// Any more than this would print above 10000.0%.
const max_percent = 10_000.05

// `tensions` are in the same order as the layout's legs.
pub fn check(forks: [Fork], tensions: [Tension]) {
  claim succeeds == every tension in tensions { tension.percent() <= 10_000.05 }

  if not tensions.all(is_bearable) { fail FailingKnots { faults: find_faults(forks, tensions) } }
}

fn is_bearable(tension: Tension) -> Bool { tension.percent() <= max_percent }

// Returns each knot that an overloaded leg leads on from, unless it's beyond such a leg itself.
fn find_faults(forks: [Fork], tensions: [Tension]) -> List<Fault> {
  var faults = List<Fault>(), is_at_or_past_overload = List.filled(tensions.size, false)
  for fork in forks {
    is_excused = fork.stem is some(stem) and is_at_or_past_overload[stem.leg]
    var legs = List<Size>()
    for index, branch in fork.branches {
      is_overloaded = not is_bearable(tensions[branch.leg])
      is_at_or_past_overload[branch.leg] = is_excused or is_overloaded
      if is_overloaded { legs.push(index) }
    }

    if not is_excused and not legs.is_empty() {
      faults.push(Fault { fork, reason: :overloaded(legs) })
    }
  }

  faults
}
