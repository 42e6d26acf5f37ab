// Which knots balance, and what's said about those that don't.
import server/scenarios { CommandResult, run_command }
import /src/main { refusal, with_tool }
import /src/testing/samples { two_legs, two_levels }

// A spar that's held at its middle and both tips, so both of tow's legs lie along the flying line.
const spar = """
  line tow
  mirror
  allowance k 10
  attach mid 0 0 0
  attach tip 500 0 0
  leg tow:k mid:k
  leg tow:k fork:k
  leg fork:k tip:k
  """

fn spar_list(angle: Str) -> Text {
  """
    Cutting list for a flying angle of {angle} degrees, in mm

    From  To       Cut    Span  First end  Second end    Pull
    tow   mid   1520.0  1500.0  +10.0 k    +10.0 k     ~50.0%
    tow   fork   720.0   700.0  +10.0 k    +10.0 k     ~50.0%
    fork  tip    963.4   943.4  +10.0 k    +10.0 k     ~29.5%
    fork  tip'   963.4   943.4  +10.0 k    +10.0 k     ~29.5%

    4 legs, 4166.8 mm of cord in all
    ~ is one of many ways to share the pull. Small errors in length will change it.

    """
}

test "each failing knot is named with its reason, and there's no list" with scenarios {
  with_tool(() => {
    expect run_command(
      "-",
      input: two_levels.replace("angle 90", "angle 30").replace("left -375", "left 0"),
    )
      == refusal(1, [
        "knot tow fails: the pull is 6.9 degrees outside what its legs can hold, so it would move toward (0, 0.6, -0.8), and the leg to fork would go slack",
        "knot fork fails: its other legs take all the pull, so the leg to right would be slack",
      ])
    expect run_command("-", input: two_levels.replace(" 600 200", " 700 300")) == refusal(1, [
      "knot fork fails: the pull is 16.3 degrees outside what its legs can hold, so it would swing toward (0, 0.6, 0.8)",
    ])
    expect run_command("-", input: two_levels.replace("attach tail", "knot tail"))
      == refusal(1, ["knot tail fails: no leg leads on from it toward the kite"])
  })
}

test "a dead end is reported after the failing knot that it hangs from" with scenarios {
  input = two_legs.replace("angle 90", "angle 40").replace("attach tail", "knot tail")
  with_tool(() => {
    expect run_command("-", input: input) == refusal(1, [
      "knot tow fails: the pull is 13.1 degrees outside what its legs can hold, so it would move toward (0, 0.8, -0.6), and the leg to nose would go slack",
      "knot tail fails: no leg leads on from it toward the kite",
    ])
  })
}

test "a knot on a straight cord is told how far out the pull is" with scenarios {
  input = "angle 90\nline k\nallowance x 0\nknot k 0 0 500\nattach a 140 -280 850\n"
    + "attach b -100 200 250\nleg k:x a:x\nleg k:x b:x"
  with_tool(() => {
    expect run_command("-", input: input) == refusal(1, [
      "knot k fails: the pull is 41.8 degrees outside what its legs can hold, so it would swing toward (-0.33, 0.67, 0.67)",
    ])
  })
}

test "several slack legs are listed together" with scenarios {
  with_tool(() => {
    input = "{two_levels}\nattach a 9 0 0\nattach b 99 0 0\nattach c 999 0 0\n"
      + "leg tow:loop a:loop\nleg tow:loop b:loop\nleg tow:loop c:loop"
    expect run_command("-", input: input) == refusal(1, [
      "knot tow fails: its other legs take all the pull, so the legs to a, b and c would be slack",
    ])
  })
}

// The line draws the knot toward the raised tips, so their legs can't both be taut.
test "a knot with stays that pull back against its other legs gets no list" with scenarios {
  (height, opponents) = each((400, "leg to tip'"), (600, "legs to spar and tip'"))
  input = "angle 90\nline k\nmirror\nallowance x 10\nknot k 0 0 400\nattach spar 300 0 0\n"
    + "attach tip 900 0 {height}\nleg k:x spar:x\nleg k:x tip:x"
  with_tool(() => {
    expect run_command("-", input: input) == refusal(1, [
      "knot k fails: the leg to tip pulls back against the {opponents}, so the line can't keep them all taut",
    ])
  })
}

test "two legs that are level with their knot are stays" with scenarios {
  input = """
    angle 90
    line tow
    mirror
    allowance k 10
    knot tow 0 0 500
    attach spar 200 0 0
    attach tip 800 0 500
    leg tow:k spar:k
    leg tow:k tip:k
    """
  with_tool(() => {
    expect run_command("-", input: input) == refusal(1, [
      "knot tow fails: the leg to tip pulls back against the leg to tip', so the line can't keep them all taut",
    ])
  })
}

test "placed knots whose legs are in line hold at every angle" with scenarios {
  placed = "{spar}\nplace tow 1500\nplace fork 700 spine"
  with_tool(() => {
    expect run_command("-", input: "angle 79\n{placed}") == CommandResult {
      stdout: "{spar_list("79")}\nknot tow 0.000 286.213 1472.441\nknot fork 0.000 152.647 785.302\n",
    }

    for angle in 60..=90 {
      output = run_command("-", input: "angle {angle}\n{placed}").stdout
      expect output.starts_with(spar_list("{angle}"))
    }
  })
}

test "fixed knots whose legs are nearly in line hold" with scenarios {
  input = "angle 89.5\n{spar}\nknot tow 0 0 1500\nknot fork 0 0.001 800"
  with_tool(() => {
    expect run_command("-", input: input) == CommandResult { stdout: spar_list("89.5") }
  })
}
