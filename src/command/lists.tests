// What the cutting list shows.
import server/scenarios { CommandResult, run_command, write_file }
import /src/main { refusal, with_tool }
import /src/testing/samples { two_legs, two_levels }
import /src/testing/sprouting { Sprout, Tip }

test "half a bridle with mirror gets the same lengths as the whole" with scenarios {
  half = two_levels.lines().filter(line => not line.contains("left")).join("\n")
  with_tool(() => {
    expect run_command("-", input: "{half}\nmirror").stdout.lines()[5..] == [
      "right   fork  740.5  625.0  +75.5 bowline  +40.0 loop     50.0%",
      "right'  fork  740.5  625.0  +75.5 bowline  +40.0 loop     50.0%",
      "",
      "4 legs, 2676.5 mm of cord in all",
    ]
  })
}

test "mirror images can swap their ties, and an allowance can be unused" with scenarios {
  input = """
    angle 90
    line tow
    allowance loop 40
    allowance hitch 25.5
    allowance spare 5
    knot tow 0 0 400
    attach left -300 0 0
    attach right 300 0 0
    leg tow:loop left:hitch
    leg tow:hitch right:loop
    """
  list = """
    Cutting list for a flying angle of 90 degrees, in mm

    From  To       Cut   Span  First end    Second end    Pull
    tow   left   565.5  500.0  +40.0 loop   +25.5 hitch  62.5%
    tow   right  565.5  500.0  +25.5 hitch  +40.0 loop   62.5%

    2 legs, 1131.0 mm of cord in all

    """
  with_tool(() => {
    expect run_command("-", input: input) == CommandResult { stdout: list }
  })
}

// The kite is all to one side, so no legs are mirror images.
test "a generated bridle gets each leg's span plus its two allowances" (
  first: Sprout,
  others: [Sprout?; 5],
) with scenarios {
  root = Tip { x: 5000, y: 0, z: 0, dx: 0, dy: 0 }
  tree = sprouting.grow(root, [first] + others.filter_map(other => other))
  with_tool(() => {
    rows = run_command("-", input: "angle 90\nline p0\n{tree.text}").stdout
      .lines()
      .filter(line => line.starts_with("p"))
      .map(line => "{line.words().list()[2]}")
    expect rows == tree.cuts
  })
}

test "tensions that aren't unique are marked" with scenarios {
  with_tool(() => {
    input = "{two_levels}\nattach mid 0 0 0\nleg tow:loop mid:loop"
    output = run_command("-", input: input).stdout
    expect output.contains("\ntow    mid   1080.0  1000.0  +40.0 loop     +40.0 loop     ~75.0%\n")
    expect output.ends_with(
      "\n~ is one of many ways to share the pull. Small errors in length will change it.\n"
    )
  })
}

test "four legs that are alike each show the same average" with scenarios {
  input = """
    angle 90
    line tow
    allowance k 10
    knot tow 0 0 1200
    attach a 500 0 0
    attach b -500 0 0
    attach c 0 500 0
    attach d 0 -500 0
    leg tow:k a:k
    leg tow:k b:k
    leg tow:k c:k
    leg tow:k d:k
    """
  list = """
    Cutting list for a flying angle of 90 degrees, in mm

    From  To     Cut    Span  First end  Second end    Pull
    tow   a   1320.0  1300.0  +10.0 k    +10.0 k     ~27.1%
    tow   b   1320.0  1300.0  +10.0 k    +10.0 k     ~27.1%
    tow   c   1320.0  1300.0  +10.0 k    +10.0 k     ~27.1%
    tow   d   1320.0  1300.0  +10.0 k    +10.0 k     ~27.1%

    4 legs, 5280.0 mm of cord in all
    ~ is one of many ways to share the pull. Small errors in length will change it.

    """
  with_tool(() => {
    write_file("kite.bridle", input)
    expect run_command("kite.bridle") == CommandResult { stdout: list }
  })
}

test "a Hebrew name is kept from swapping the columns after it" with scenarios {
  (nose, tail) = ("\u{5d0}\u{5e3}", "\u{5d6}\u{5e0}\u{5d1}")
  list = """
    Cutting list for a flying angle of 90 degrees, in mm

    From  To     Cut   Span  First end   Second end   Pull
    tow   \u{200e}{nose}\u{200e}   600.0  500.0  +50.0 loop  +50.0 loop  62.5%
    \u{200e}{tail}\u{200e}   tow  600.0  500.0  +50.0 loop  +50.0 loop  62.5%

    2 legs, 1200.0 mm of cord in all

    """
  with_tool(() => {
    expect run_command("-", input: two_legs.replace("nose", nose).replace("tail", tail))
      == CommandResult { stdout: list }
  })
}

test "messages and knot lines get no marks of direction" with scenarios {
  input = two_legs.replace("knot tow 0 0", "place tow").replace("tow", "\u{5d0}")
  with_tool(() => {
    expect run_command("-", input: input).stdout.ends_with("\nknot \u{5d0} 0.000 0.000 400.000\n")
    expect run_command("-", input: "{two_legs}\nattach \u{5d0} 0 0 0")
      == refusal(2, ["line 9: no leg is tied to \u{5d0}"])
  })
}
