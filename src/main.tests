// These tests run the real main on a simulated machine.
import server/scenarios { CommandResult, run_command, start_command, write_file }
import ./testing/samples {
  rokkaku, rokkaku_list, two_legs, two_legs_list, two_levels, two_levels_list, yoke,
}
import ./testing/sprouting { Sprout, Tip }

fn with_tool(scene: fn()) {
  scenarios.run(main, autostart: false, files: [("kite", two_levels)], scene)
}

fn refusal(exit_code: u8, messages: [Str]) -> CommandResult {
  CommandResult { exit_code, stderr: messages.map(message => "bridle: {message}\n").join("") }
}

test "a bridle that balances gets its cutting list" with scenarios {
  with_tool(() => {
    expect run_command("kite") == CommandResult { stdout: two_levels_list }
    expect run_command("-", input: two_levels) == CommandResult { stdout: two_levels_list }
  })
}

test "half a bridle with mirror gets the same lengths as the whole" with scenarios {
  half = two_levels.lines().filter(line => not line.contains("left")).join("\n")
  with_tool(() => {
    expect run_command("-", input: "{half}\nmirror").stdout.lines()[5..] == [
      "right   fork  740.5  625.0  +75.5 bowline  +40.0 loop     50.0%",
      "right'  fork  740.5  625.0  +75.5 bowline  +40.0 loop     50.0%",
      "",
      "4 legs, 2676.5 mm of cord in all",
    ]
  })
}

test "tensions that aren't unique are marked" with scenarios {
  with_tool(() => {
    input = "{two_levels}\nattach mid 0 0 0\nleg tow:loop mid:loop"
    output = run_command("-", input: input).stdout
    expect output.contains("\ntow    mid   1080.0  1000.0  +40.0 loop     +40.0 loop     ~75.0%\n")
    expect output.ends_with(
      "\n~ is one of many ways to share the pull. Small errors in length will change it.\n"
    )
  })
}

test "each failing knot is named with its reason, and there's no list" with scenarios {
  with_tool(() => {
    expect run_command(
      "-",
      input: two_levels.replace("angle 90", "angle 30").replace("left -375", "left 0"),
    )
      == refusal(1, [
        "knot tow fails: the pull is 6.9 degrees outside what its legs can hold, so it would move toward (0, 0.6, -0.8), and the leg to fork would go slack",
        "knot fork fails: its other legs take all the pull, so the leg to right would be slack",
      ])
    expect run_command("-", input: two_levels.replace(" 600 200", " 700 300")) == refusal(1, [
      "knot fork fails: the pull is 16.3 degrees outside what its legs can hold, so it would swing toward (0, 0.6, 0.8)",
    ])
    expect run_command("-", input: two_levels.replace("attach tail", "knot tail"))
      == refusal(1, ["knot tail fails: no leg leads on from it toward the kite"])
  })
}

test "a knot on a straight cord is told how far out the pull is" with scenarios {
  input = "angle 90\nline k\nallowance x 0\nknot k 0 0 500\nattach a 140 -280 850\n"
    + "attach b -100 200 250\nleg k:x a:x\nleg k:x b:x"
  with_tool(() => {
    expect run_command("-", input: input) == refusal(1, [
      "knot k fails: the pull is 41.8 degrees outside what its legs can hold, so it would swing toward (-0.33, 0.67, 0.67)",
    ])
  })
}

test "several slack legs are listed together" with scenarios {
  with_tool(() => {
    input = "{two_levels}\nattach a 9 0 0\nattach b 99 0 0\nattach c 999 0 0\n"
      + "leg tow:loop a:loop\nleg tow:loop b:loop\nleg tow:loop c:loop"
    expect run_command("-", input: input) == refusal(1, [
      "knot tow fails: its other legs take all the pull, so the legs to a, b and c would be slack",
    ])
  })
}

// The line draws the knot toward the raised tips, so their legs can't both be taut.
test "a knot with stays that pull back against its other legs gets no list" with scenarios {
  (height, opponents) = each((400, "leg to tip'"), (600, "legs to spar and tip'"))
  input = "angle 90\nline k\nmirror\nallowance x 10\nknot k 0 0 400\nattach spar 300 0 0\n"
    + "attach tip 900 0 {height}\nleg k:x spar:x\nleg k:x tip:x"
  with_tool(() => {
    expect run_command("-", input: input) == refusal(1, [
      "knot k fails: the leg to tip pulls back against the {opponents}, so the line can't keep them all taut",
    ])
  })
}

test "input that can't be used exits with 2" with scenarios {
  with_tool(() => {
    expect run_command("nowhere") == refusal(2, ["\"nowhere\": no such file or folder"])
    expect run_command("-", input: "\nangle") == refusal(2, ["line 2: expected \"angle DEGREES\""])
    expect run_command("-", input: "")
      == refusal(2, ["the file doesn't give the flying angle, as in \"angle 75\""])
    write_file("picture", [u8(0xff), 0xd8])
    expect run_command("picture") == refusal(2, ["the file isn't UTF-8 text"])
    expect run_command("").exit_code == 2
  })
}

test "the help describes the file" with scenarios {
  with_tool(() => {
    line = each(
      "leg POINT:TIE POINT:TIE",
      "place NAME LENGTH ",
      "place NAME LENGTH spine",
      "load POINT NUMBER",
      "scale FACTOR",
    )
    expect run_command("--help").stdout.contains(line)
  })
}

test "a list that can't be written exits with 3" with scenarios {
  with_tool(() => {
    process = start_command("kite")
    process.close_output()
    expect process.wait_for_exit(1m) == 3
  })
}

test "a file that's damaged at any byte gets a whole list or a reason" with scenarios {
  set_time_limit(120s)
  new_byte = each('9', '-', '#', ' ', '\n', u8(0xff))
  with_tool(
    () => for index in 0..two_levels.size {
      var input = copy two_levels.bytes
      input[index] = new_byte
      write_file("damaged", input)
      outcome = run_command("damaged")
      if outcome.exit_code == 0 {
        expect outcome.stdout.ends_with(" mm of cord in all\n") and outcome.stderr == ""
      } else {
        expect outcome.exit_code is 1 | 2 and outcome.stdout == ""
        expect outcome.stderr.starts_with("bridle: ")
      }
    }
  )
}

// The kite is all to one side, so no legs are mirror images.
test "a generated bridle gets each leg's span plus its two allowances" (
  first: Sprout,
  others: [Sprout?; 5],
) with scenarios {
  root = Tip { x: 5000, y: 0, z: 0, dx: 0, dy: 0 }
  tree = sprouting.grow(root, [first] + others.filter_map(other => other))
  with_tool(() => {
    rows = run_command("-", input: "angle 90\nline p0\n{tree.text}").stdout
      .lines()
      .filter(line => line.starts_with("p"))
      .map(line => "{line.words().list()[2]}")
    expect rows == tree.cuts
  })
}

test "placed knots are given after the list" with scenarios {
  (input, list) = each(samples.placed_plans)
  with_tool(() => {
    expect run_command("-", input: input) == CommandResult { stdout: list }
  })
}

test "placed knots come after the note on tensions that aren't unique" with scenarios {
  input = "{yoke.replace("knot yoke 0 -200 300", "place yoke 200")}\nattach d 0 0 0\nleg tow:k d:k"
  with_tool(() => {
    expect run_command("-", input: input).stdout.ends_with(
      " will change it.\n\nknot yoke 0.000 -169.463 352.450\nknot tow 0.000 -100.000 540.000\n"
    )
  })
}

test "if a knot fails, the placed knots aren't given either" with scenarios {
  with_tool(() => {
    outcome = run_command("-", input: rokkaku.replace("angle 80", "angle 50"))
    expect outcome.exit_code == 1 and outcome.stdout == ""
    expect outcome.stderr.starts_with("bridle: knot tow fails: ")
  })
}

test "a mistake in placing exits with 2" with scenarios {
  start = "angle 90\nline tow\nallowance k 10\nattach a 0 300 0\nattach b 0 -300 0\n"
    + "knot tow 0 0 1000\nleg tow:k fork:k\nleg fork:k a:k\nleg fork:k b:k\n"
  with_tool(() => {
    expect run_command("-", input: "{start}place fork 1000") == refusal(2, [
      "line 10: knot fork can't be placed: a length of 1000.000 mm reaches or passes its aim, which is 1000.0 mm from the knot before it",
    ])
    expect run_command("-", input: "{start}place fork 400\nmirror") == refusal(2, [
      "line 10: knot fork can't be placed: it has an image, so it has to land at x above 0, and not at 0.000. If it belongs on the spine, end this line with \"spine\"",
    ])
    expect run_command("-", input: "{start}place fork 400\nload fork 2")
      == refusal(2, ["line 11: fork can't take a load, since no \"attach\" line names it"])
  })
}

test "the knot lines give the same list as the place lines that they replace" with scenarios {
  (input, list) = each(samples.placed_plans)
  (cutting_list, some(knots)) = list.cut_text("\nknot ") else panic("it has placed knots")
  others = input.lines().filter(line => not line.starts_with("place ")).join("\n")
  with_tool(() => {
    expect run_command("-", input: "{others}\nknot {knots}")
      == CommandResult { stdout: cutting_list }
  })
}

test "a placed knot's name can't move the cursor, in a list or in a message" with scenarios {
  input = two_legs.replace("knot tow 0 0", "place tow").replace("tow", "t\u{1b}w")
  with_tool(() => {
    expect run_command("-", input: input)
      == refusal(2, [`line 6: a placed knot's name can't have a control character in it: t\x1bw`])
  })
}

const large_delta = """
  scale 1.5
  angle 80
  line tow
  mirror
  allowance loop 45
  allowance bowline 82.5
  attach nose 0 600 0
  attach wing 450 100 -40
  attach tail 150 -400 0
  knot tow 0 300 1200
  knot fork 150 75 590
  leg tow:loop nose:bowline
  leg tow:loop fork:loop
  leg fork:loop wing:bowline
  leg fork:loop tail:bowline
  """

const large_delta_list = """
  Cutting list for a flying angle of 80 degrees, at scale 1.5, in mm

  From   To        Cut    Span  First end   Second end      Pull
  tow    nose   1982.9  1855.4  +45.0 loop  +82.5 bowline  31.6%
  tow    fork   1090.9  1000.9  +45.0 loop  +45.0 loop     37.1%
  tow    fork'  1090.9  1000.9  +45.0 loop  +45.0 loop     37.1%
  fork   wing   1174.8  1047.3  +45.0 loop  +82.5 bowline  19.4%
  fork'  wing'  1174.8  1047.3  +45.0 loop  +82.5 bowline  19.4%
  fork   tail   1263.7  1136.2  +45.0 loop  +82.5 bowline  21.1%
  fork'  tail'  1263.7  1136.2  +45.0 loop  +82.5 bowline  21.1%

  7 legs, 9041.7 mm of cord in all

  """

const tenfold_list = """
  Cutting list for a flying angle of 90 degrees, at scale 10, in mm

  From  To       Cut    Span  First end   Second end   Pull
  tow   nose  5100.0  5000.0  +50.0 loop  +50.0 loop  62.5%
  tail  tow   5100.0  5000.0  +50.0 loop  +50.0 loop  62.5%

  2 legs, 10200.0 mm of cord in all

  """

const halved_list = """
  Cutting list for a flying angle of 90 degrees, at scale 0.5, in mm

  From  To    Cut   Span  First end  Second end    Pull
  tow   a   520.1  500.1  +10.0 k    +10.0 k     100.0%

  1 leg, 520.1 mm of cord in all

  """

test "a scaled bridle is measured at its new size, with its allowances as written" with scenarios {
  halved = "angle 90\nline tow\nallowance k 10\nattach a 0 0 -0.001\nknot tow 0 0 1000.097\n"
    + "leg tow:k a:k\nscale 0.5"
  with_tool(() => {
    expect run_command("-", input: large_delta) == CommandResult { stdout: large_delta_list }
    expect run_command("-", input: "{two_legs}\nscale 10.00")
      == CommandResult { stdout: tenfold_list }
    expect run_command("-", input: halved) == CommandResult { stdout: halved_list }
  })
}

test "a scale of 1 changes nothing" with scenarios {
  (input, list) = each((two_legs, two_legs_list), (rokkaku, rokkaku_list))
  with_tool(() => {
    expect run_command("-", input: "scale 1.0\n{input}") == CommandResult { stdout: list }
  })
}

test "a mistake in scaling exits with 2" with scenarios {
  far = two_legs.replace("tow", "ring").replace("400", "10000.001")
  narrow = "angle 90\nline tow\nmirror\nallowance k 10\nattach nose 0.004 300 0\n"
    + "attach tail 0 -300 0\nknot tow 0 0 400\nleg tow:k nose:k\nleg tow:k tail:k"
  short = two_legs.replace("tail 0 -300 0", "tail 0 0 399.996")
  with_tool(() => {
    expect run_command("-", input: "{two_legs}\nscale 1.2345")
      == refusal(2, ["line 9: \"1.2345\" isn't a scale of 0.1 to 10, in steps of 0.001"])
    expect run_command("-", input: "scale 1\n{two_legs}\nscale 1")
      == refusal(2, ["line 10: the scale is already given on line 1"])
    expect run_command("-", input: "{far}\nscale 10") == refusal(2, [
      "line 6: at scale 10, ring is more than 100000 mm from the origin on one axis",
    ])
    expect run_command("-", input: "{narrow}\nscale 0.1")
      == refusal(2, ["line 5: at scale 0.1, nose shrinks to x = 0, where it would lose its image"])
    expect run_command("-", input: "{short}\nscale 0.1")
      == refusal(2, ["line 8: at scale 0.1, both ends of this leg are in the same place"])
  })
}

test "a scaled bridle's knot lines are at the plan's size, and so give the same list"
    with scenarios {
  (plan, plan_list) = each(samples.placed_plans)
  (_, some(knots)) = plan_list.cut_text("\nknot ") else panic("it has placed knots")
  input = "{plan}\nscale {each("0.333", "2.5")}"
  others = input.lines().filter(line => not line.starts_with("place ")).join("\n")
  with_tool(() => {
    list = run_command("-", input: "{others}\nknot {knots}").stdout
    expect run_command("-", input: input) == CommandResult { stdout: "{list}\nknot {knots}" }
  })
}

// Rounding straightens the first leg, and leans the second too far.
test "a knot is judged at the new size, and not at the plan's" with scenarios {
  (knot, before, after) = each(("0.004 0.1", 1, 0), ("0.005 0.6", 0, 1))
  plan = "angle 90\nline tow\nallowance k 10\nattach a 0 0 0\nknot tow 0 {knot}\nleg tow:k a:k"
  with_tool(() => {
    expect run_command("-", input: plan).exit_code == before
    expect run_command("-", input: "{plan}\nscale 0.1").exit_code == after
  })
}

// A spar that's held at its middle and both tips, so both of tow's legs lie along the flying line.
const spar = """
  line tow
  mirror
  allowance k 10
  attach mid 0 0 0
  attach tip 500 0 0
  leg tow:k mid:k
  leg tow:k fork:k
  leg fork:k tip:k
  """

fn spar_list(angle: Str) -> Text {
  """
    Cutting list for a flying angle of {angle} degrees, in mm

    From  To       Cut    Span  First end  Second end    Pull
    tow   mid   1520.0  1500.0  +10.0 k    +10.0 k     ~50.0%
    tow   fork   720.0   700.0  +10.0 k    +10.0 k     ~50.0%
    fork  tip    963.4   943.4  +10.0 k    +10.0 k     ~29.5%
    fork  tip'   963.4   943.4  +10.0 k    +10.0 k     ~29.5%

    4 legs, 4166.8 mm of cord in all
    ~ is one of many ways to share the pull. Small errors in length will change it.

    """
}

test "placed knots whose legs are in line hold at every angle" with scenarios {
  placed = "{spar}\nplace tow 1500\nplace fork 700 spine"
  with_tool(() => {
    expect run_command("-", input: "angle 79\n{placed}") == CommandResult {
      stdout: "{spar_list("79")}\nknot tow 0.000 286.213 1472.441\nknot fork 0.000 152.647 785.302\n",
    }

    for angle in 60..=90 {
      output = run_command("-", input: "angle {angle}\n{placed}").stdout
      expect output.starts_with(spar_list("{angle}"))
    }
  })
}

test "fixed knots whose legs are nearly in line hold" with scenarios {
  input = "angle 89.5\n{spar}\nknot tow 0 0 1500\nknot fork 0 0.001 800"
  with_tool(() => {
    expect run_command("-", input: input) == CommandResult { stdout: spar_list("89.5") }
  })
}

fn too_much_pull(knot: Str, legs: Str) -> Text {
  "knot {knot} fails: the {legs} would carry more than 100 times the flying line's pull"
}

test "a knot that only balances by overloading its legs gets no list" with scenarios {
  input = "angle 90\nline tow\nallowance k 10\nknot tow 0 0 0\nattach a 400 0 -100.5\n"
    + "attach b -800 0 201\nattach c 0 500 -1000\nattach d 0 -500 -1000\n"
    + "leg tow:k a:k\nleg tow:k b:k\nleg tow:k c:k\nleg tow:k d:k\nscale 1.125\n"
  with_tool(() => {
    expect run_command("-", input: input) == refusal(1, [too_much_pull("tow", "legs to a and b")])
  })
}

const strained_list = """
  Cutting list for a flying angle of 90 degrees, in mm

  From  To       Cut    Span  First end   Second end     Pull
  tow   nose  1100.0  1000.0  +50.0 loop  +50.0 loop  9998.1%
  tail  tow   1100.0  1000.0  +50.0 loop  +50.0 loop  9998.1%

  2 legs, 2200.0 mm of cord in all

  """

test "a Pull can be up to 10000.0%, as it's printed" with scenarios {
  strained = two_legs.replace("400", "5.001")
  with_tool(() => {
    expect run_command("-", input: strained.replace("300", "1000"))
      == CommandResult { stdout: strained_list }
    expect run_command("-", input: strained.replace("300", "1000.192")).stdout.contains(" 10000.0%")
    expect run_command("-", input: strained.replace("300", "1000.193"))
      == refusal(1, [too_much_pull("tow", "legs to nose and tail")])
  })
}

test "only the overloaded legs are named, and only once every knot balances" with scenarios {
  // The legs carry 100.004 and 99.999 times the line's pull.
  input = two_legs.replace("0 300 0", "0 999.99 390").replace("0 -300 0", "0 -300 400")
  with_tool(() => {
    expect run_command("-", input: input) == refusal(1, [too_much_pull("tow", "leg to nose")])
    expect run_command("-", input: input.replace("attach tail", "knot tail"))
      == refusal(1, ["knot tail fails: no leg leads on from it toward the kite"])
  })
}

type Onward = Int where 1 <= it <= 4
type Sideways = Int where 1 <= it <= 400
data Spread { onward: Onward, sideways: Sideways }

// A point and the leg that reaches it, in micrometres.
data Reached { y: Int, z: Int, dy: Int, dz: Int, share: F64, is_past_overload: Bool }

// Each knot's two legs lean equally to either side of its pull, so their share follows from the
// lean alone.
test "a generated bridle is refused at the first overload on each way to the kite" (
  spreads: [Spread; 7],
) with scenarios {
  var points: List<Reached> = [
    Reached { y: 0, z: 0, dy: 0, dz: -1, share: 1.0, is_past_overload: false },
  ]
  var text = "angle 90\nline p0\nallowance k 0\n", expected = ""
  for knot, spread in spreads {
    (from, onward, sideways) = (points[knot], spread.onward, spread.sideways)
    share = from.share * F64(onward * onward + sideways * sideways).sqrt() / F64(2 * onward)
    is_past_overload = from.is_past_overload or share > 100.0005
    if is_past_overload and not from.is_past_overload {
      expected += "bridle: {too_much_pull("p{knot}", "legs to p{points.size} and p{points.size + 1}")}\n"
    }

    for lean in [-sideways, sideways] {
      (dy, dz) = (onward * from.dy + lean * from.dz, onward * from.dz - lean * from.dy)
      text += "leg p{points.size}:k p{knot}:k\n"
      points.push(Reached { y: from.y + dy, z: from.z + dz, dy, dz, share, is_past_overload })
    }
  }

  for index, point in points {
    keyword = if index < spreads.size { "knot" } else { "attach" }
    text += "{keyword} p{index} 0 {point.y}e-3 {point.z}e-3\n"
  }

  with_tool(() => {
    outcome = run_command("-", input: text)
    if expected.is_empty() {
      expect outcome.exit_code == 0
    } else {
      expect outcome == CommandResult { exit_code: 1, stderr: expected }
    }
  })
}

const doubled_list = """
  Cutting list for a flying angle of 90 degrees, at scale 2, in mm

  From  To       Cut    Span  First end   Second end   Pull
  tow   nose  1100.0  1000.0  +50.0 loop  +50.0 loop  62.5%
  tail  tow   1100.0  1000.0  +50.0 loop  +50.0 loop  62.5%

  2 legs, 2200.0 mm of cord in all

  """

test "a lone carriage return ends a comment" with scenarios {
  with_tool(() => {
    expect run_command("-", input: "{two_legs}\n# bigger\rscale 2\n")
      == CommandResult { stdout: doubled_list }
  })
}

test "a Hebrew name is kept from swapping the columns after it" with scenarios {
  (nose, tail) = ("\u{5d0}\u{5e3}", "\u{5d6}\u{5e0}\u{5d1}")
  list = """
    Cutting list for a flying angle of 90 degrees, in mm

    From  To     Cut   Span  First end   Second end   Pull
    tow   \u{200e}{nose}\u{200e}   600.0  500.0  +50.0 loop  +50.0 loop  62.5%
    \u{200e}{tail}\u{200e}   tow  600.0  500.0  +50.0 loop  +50.0 loop  62.5%

    2 legs, 1200.0 mm of cord in all

    """
  with_tool(() => {
    expect run_command("-", input: two_legs.replace("nose", nose).replace("tail", tail))
      == CommandResult { stdout: list }
  })
}

test "messages and knot lines get no marks of direction" with scenarios {
  input = two_legs.replace("knot tow 0 0", "place tow").replace("tow", "\u{5d0}")
  with_tool(() => {
    expect run_command("-", input: input).stdout.ends_with("\nknot \u{5d0} 0.000 0.000 400.000\n")
    expect run_command("-", input: "{two_legs}\nattach \u{5d0} 0 0 0")
      == refusal(2, ["line 9: no leg is tied to \u{5d0}"])
  })
}

const uneven = """
  angle 90
  line t
  allowance a 10
  knot t 0 0 12000
  attach l -500 0 0
  attach r 500 0 0
  leg t:a l:a
  leg t:a r:b
  allowance b 20
  """

const uneven_message = "this leg mirrors the one on line 8, so they have to be the same length,"
  + " but their allowances add up to 20.0 and 30.0 mm"

test "a mistake in the plan comes before one that scaling makes" with scenarios {
  (extra_lines, message) = each(
    ("", "line 7: {uneven_message}"),
    (
      "knot u 0 1 9\nknot v 0 2 9\nleg t:a u:a\nleg t:a v:a\nleg u:a v:a",
      "line 14: this leg closes a loop, giving knot v a second way to the flying line",
    ),
    (
      "knot u 0 1 9\nleg u:a l:a",
      "line 11: this leg would hang slack, since no cord joins knot u to the flying line",
    ),
  )
  input = "{uneven}\n{extra_lines}\nscale {each("10", "2", "1", "0.1")}"
  with_tool(() => {
    expect run_command("-", input: input) == refusal(2, [message])
  })
}

test "legs that only become mirror images at the new size are blamed on the scale" with scenarios {
  plan = uneven.replace("12000", "1200").replace("r 500", "r 500.001")
  with_tool(() => {
    expect run_command("-", input: plan).exit_code == 0
    expect run_command("-", input: "{plan}\nscale 0.1")
      == refusal(2, ["line 7: at scale 0.1, {uneven_message}"])
  })
}

// Lines that can be added to a sound plan. Some are mistakes in it, and some only once it's scaled.
table Addition  | lines: Str {
  loop_of_knots | "knot u 0 1 9\nknot v 0 2 9\nleg tow:k u:k\nleg tow:k v:k\nleg u:k v:k"
  unjoined_knot | "knot w 0 3 9\nleg w:k nose:k"
  uneven_images | "attach c 5 0 0\nattach d -5 0 0\nleg tow:k c:k\nleg tow:k d:long"
  unused_point  | "attach e 0 4 0"
  second_angle  | "angle 80"
  placed_knot   | "place f 100\nleg tow:k f:k\nleg f:k nose:k"
  mirror        | "mirror"
  near_images   | "attach g 7 0 0\nattach h -7.001 0 0\nleg tow:k g:k\nleg tow:k h:long"
  far_point     | "attach i 0 0 -99999\nleg tow:k i:k"
  short_leg     | "attach j 0 0 399.999\nleg tow:k j:k"
  near_spine    | "attach m 0.001 0 0\nleg tow:k m:k"
}

// This runs the whole command, so it doesn't matter which module finds the mistake.
test "a plan's mistake is the same at any scale, and any other mistake names the scale" (
  additions: Set<Addition>,
  drawn: statements.Scale,
) with scenarios {
  added = additions.map(addition => addition.lines).join("\n")
  plan = "{two_legs}\nallowance k 10\nallowance long 20\n{added}"
  with_tool(() => {
    unscaled = run_command("-", input: plan)
    for factor in ["0.1", "1", "10", drawn.text().without_trailing_zeros()] {
      scaled = run_command("-", input: "{plan}\nscale {factor}")
      if unscaled.exit_code == 2 {
        expect scaled == unscaled
      } else if scaled.exit_code == 2 {
        expect scaled.stderr.contains(": at scale {factor}, ")
      }
    }
  })
}
