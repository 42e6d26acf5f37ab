// Knots that balance only with more pull than a leg may carry.
import server/scenarios { CommandResult, run_command }
import /src/main { refusal, with_tool }
import /src/testing/samples { two_legs }

const strained_list = """
  Cutting list for a flying angle of 90 degrees, in mm

  From  To       Cut    Span  First end   Second end     Pull
  tow   nose  1100.0  1000.0  +50.0 loop  +50.0 loop  9998.1%
  tail  tow   1100.0  1000.0  +50.0 loop  +50.0 loop  9998.1%

  2 legs, 2200.0 mm of cord in all

  """

fn too_much_pull(knot: Str, legs: Str) -> Text {
  "knot {knot} fails: the {legs} would carry more than 100 times the flying line's pull"
}

test "a knot that only balances by overloading its legs gets no list" with scenarios {
  input = "angle 90\nline tow\nallowance k 10\nknot tow 0 0 0\nattach a 400 0 -100.5\n"
    + "attach b -800 0 201\nattach c 0 500 -1000\nattach d 0 -500 -1000\n"
    + "leg tow:k a:k\nleg tow:k b:k\nleg tow:k c:k\nleg tow:k d:k\nscale 1.125\n"
  with_tool(() => {
    expect run_command("-", input: input) == refusal(1, [too_much_pull("tow", "legs to a and b")])
  })
}

test "a knot beyond the flying line's can be overloaded" with scenarios {
  input = """
    angle 90
    line tow
    allowance k 10
    knot tow 0 0 501
    knot fork 0 0 1
    attach a 0 1000 0
    attach b 0 -1000 0
    leg tow:k fork:k
    leg fork:k a:k
    leg b:k fork:k
    """
  with_tool(() => {
    expect run_command("-", input: input) == refusal(1, [
      "knot fork fails: the legs to a and b would carry more than 100 times the flying line's pull",
    ])
  })
}

test "a Pull can be up to 10000.0%, as it's printed" with scenarios {
  strained = two_legs.replace("400", "5.001")
  with_tool(() => {
    expect run_command("-", input: strained.replace("300", "1000"))
      == CommandResult { stdout: strained_list }
    expect run_command("-", input: strained.replace("300", "1000.192")).stdout.contains(" 10000.0%")
    expect run_command("-", input: strained.replace("300", "1000.193"))
      == refusal(1, [too_much_pull("tow", "legs to nose and tail")])
  })
}

test "only the overloaded legs are named, and only once every knot balances" with scenarios {
  // The legs carry 100.004 and 99.999 times the line's pull.
  input = two_legs.replace("0 300 0", "0 999.99 390").replace("0 -300 0", "0 -300 400")
  with_tool(() => {
    expect run_command("-", input: input) == refusal(1, [too_much_pull("tow", "leg to nose")])
    expect run_command("-", input: input.replace("attach tail", "knot tail"))
      == refusal(1, ["knot tail fails: no leg leads on from it toward the kite"])
  })
}

type Onward = Int where 1 <= it <= 4
type Sideways = Int where 1 <= it <= 400
data Spread { onward: Onward, sideways: Sideways }

// A point and the leg that reaches it, in micrometres.
data Reached { y: Int, z: Int, dy: Int, dz: Int, share: F64, is_past_overload: Bool }

// Each knot's two legs lean equally to either side of its pull, so their share follows from the
// lean alone.
test "a generated bridle is refused at the first overload on each way to the kite" (
  spreads: [Spread; 7],
) with scenarios {
  var points: List<Reached> = [
    Reached { y: 0, z: 0, dy: 0, dz: -1, share: 1.0, is_past_overload: false },
  ]
  var text = "angle 90\nline p0\nallowance k 0\n", expected = ""
  for knot, spread in spreads {
    (from, onward, sideways) = (points[knot], spread.onward, spread.sideways)
    share = from.share * F64(onward * onward + sideways * sideways).sqrt() / F64(2 * onward)
    is_past_overload = from.is_past_overload or share > 100.0005
    if is_past_overload and not from.is_past_overload {
      expected += "bridle: {too_much_pull("p{knot}", "legs to p{points.size} and p{points.size + 1}")}\n"
    }

    for lean in [-sideways, sideways] {
      (dy, dz) = (onward * from.dy + lean * from.dz, onward * from.dz - lean * from.dy)
      text += "leg p{points.size}:k p{knot}:k\n"
      points.push(Reached { y: from.y + dy, z: from.z + dz, dy, dz, share, is_past_overload })
    }
  }

  for index, point in points {
    keyword = if index < spreads.size { "knot" } else { "attach" }
    text += "{keyword} p{index} 0 {point.y}e-3 {point.z}e-3\n"
  }

  with_tool(() => {
    outcome = run_command("-", input: text)
    if expected.is_empty() {
      expect outcome.exit_code == 0
    } else {
      expect outcome == CommandResult { exit_code: 1, stderr: expected }
    }
  })
}
