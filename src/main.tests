// These tests run the real main on a simulated machine.
import server/scenarios { CommandResult, run_command, start_command, write_file }

// Every triangle in it has sides of 3, 4 and 5.
const two_levels = """
  angle 90
  line tow
  allowance loop 40
  allowance bowline 75.5
  knot tow 0 0 1000
  knot fork 0 300 600
  attach tail 0 -400 700
  attach left -375 600 200
  attach right 375 600 200
  leg tow:loop fork:loop
  leg tow:loop tail:bowline
  leg fork:loop left:bowline
  leg right:bowline fork:loop
  """

const two_levels_list = """
  Cutting list for a flying angle of 90 degrees, in mm

  From   To      Cut   Span  First end      Second end      Pull
  tow    fork  580.0  500.0  +40.0 loop     +40.0 loop     80.0%
  tow    tail  615.5  500.0  +40.0 loop     +75.5 bowline  60.0%
  fork   left  740.5  625.0  +40.0 loop     +75.5 bowline  50.0%
  right  fork  740.5  625.0  +75.5 bowline  +40.0 loop     50.0%

  4 legs, 2676.5 mm of cord in all

  """

fn with_tool(scene: fn()) {
  scenarios.run(main, autostart: false, files: [("kite", two_levels)], scene)
}

fn refusal(exit_code: u8, messages: [Str]) -> CommandResult {
  CommandResult { exit_code, stderr: messages.map(message => "bridle: {message}\n").join("") }
}

test "a bridle that balances gets its cutting list" with scenarios {
  with_tool(() => {
    expect run_command("kite") == CommandResult { stdout: two_levels_list }
    expect run_command("-", input: two_levels) == CommandResult { stdout: two_levels_list }
  })
}

test "half a bridle with mirror gets the same lengths as the whole" with scenarios {
  half = two_levels.lines().filter(line => not line.contains("left")).join("\n")
  with_tool(() => {
    expect run_command("-", input: "{half}\nmirror").stdout.lines()[5..] == [
      "right   fork  740.5  625.0  +75.5 bowline  +40.0 loop     50.0%",
      "right'  fork  740.5  625.0  +75.5 bowline  +40.0 loop     50.0%",
      "",
      "4 legs, 2676.5 mm of cord in all",
    ]
  })
}

test "tensions that aren't unique are marked" with scenarios {
  with_tool(() => {
    input = "{two_levels}\nattach mid 0 0 0\nleg tow:loop mid:loop"
    output = run_command("-", input: input).stdout
    expect output.contains("\ntow    mid   1080.0  1000.0  +40.0 loop     +40.0 loop     ~75.0%\n")
    expect output.ends_with(
      "\n~ is one of many ways to share the pull. Small errors in length will change it.\n"
    )
  })
}

test "each failing knot is named with its reason, and there's no list" with scenarios {
  with_tool(() => {
    expect run_command(
      "-",
      input: two_levels.replace("angle 90", "angle 30").replace("left -375", "left 0"),
    )
      == refusal(1, [
        "knot tow fails: the pull is 6.9 degrees outside what its legs can hold, so it would move toward (0, 0.6, -0.8), and the leg to fork would go slack",
        "knot fork fails: its other legs take all the pull, so the leg to right would be slack",
      ])
    expect run_command("-", input: two_levels.replace(" 600 200", " 700 300")) == refusal(1, [
      "knot fork fails: the pull is 16.3 degrees outside what its legs can hold, so it would swing toward (0, 0.6, 0.8)",
    ])
    expect run_command("-", input: two_levels.replace("attach tail", "knot tail"))
      == refusal(1, ["knot tail fails: no leg leads on from it toward the kite"])
  })
}

test "a knot on a straight cord is told how far out the pull is" with scenarios {
  input = "angle 90\nline k\nallowance x 0\nknot k 0 0 500\nattach a 140 -280 850\n"
    + "attach b -100 200 250\nleg k:x a:x\nleg k:x b:x"
  with_tool(() => {
    expect run_command("-", input: input) == refusal(1, [
      "knot k fails: the pull is 41.8 degrees outside what its legs can hold, so it would swing toward (-0.33, 0.67, 0.67)",
    ])
  })
}

test "several slack legs are listed together" with scenarios {
  with_tool(() => {
    input = "{two_levels}\nattach a 9 0 0\nattach b 99 0 0\nattach c 999 0 0\n"
      + "leg tow:loop a:loop\nleg tow:loop b:loop\nleg tow:loop c:loop"
    expect run_command("-", input: input) == refusal(1, [
      "knot tow fails: its other legs take all the pull, so the legs to a, b and c would be slack",
    ])
  })
}

// The line draws the knot toward the raised tips, so their legs can't both be taut.
test "a knot with stays that pull back against its other legs gets no list" with scenarios {
  (height, opponents) = each((400, "leg to tip'"), (600, "legs to spar and tip'"))
  input = "angle 90\nline k\nmirror\nallowance x 10\nknot k 0 0 400\nattach spar 300 0 0\n"
    + "attach tip 900 0 {height}\nleg k:x spar:x\nleg k:x tip:x"
  with_tool(() => {
    expect run_command("-", input: input) == refusal(1, [
      "knot k fails: the leg to tip pulls back against the {opponents}, so the line can't keep them all taut",
    ])
  })
}

test "input that can't be used exits with 2" with scenarios {
  with_tool(() => {
    expect run_command("nowhere") == refusal(2, ["\"nowhere\": no such file or folder"])
    expect run_command("-", input: "\nangle") == refusal(2, ["line 2: expected \"angle DEGREES\""])
    expect run_command("-", input: "")
      == refusal(2, ["the file doesn't give the flying angle, as in \"angle 75\""])
    write_file("picture", [u8(0xff), 0xd8])
    expect run_command("picture") == refusal(2, ["the file isn't UTF-8 text"])
    expect run_command("").exit_code == 2
  })
}

test "the help describes the file" with scenarios {
  with_tool(() => {
    expect run_command("--help").stdout.contains("leg POINT:TIE POINT:TIE")
  })
}

test "a list that can't be written exits with 3" with scenarios {
  with_tool(() => {
    process = start_command("kite")
    process.close_output()
    expect process.wait_for_exit(1m) == 3
  })
}

test "a file that's damaged at any byte gets a whole list or a reason" with scenarios {
  set_time_limit(120s)
  new_byte = each('9', '-', '#', ' ', '\n', u8(0xff))
  with_tool(
    () => for index in 0..two_levels.size {
      var input = copy two_levels.bytes
      input[index] = new_byte
      write_file("damaged", input)
      outcome = run_command("damaged")
      if outcome.exit_code == 0 {
        expect outcome.stdout.ends_with(" mm of cord in all\n") and outcome.stderr == ""
      } else {
        expect outcome.exit_code is 1 | 2 and outcome.stdout == ""
        expect outcome.stderr.starts_with("bridle: ")
      }
    }
  )
}

type Lean = Int where -50 <= it <= 50
data Sprout { parent: u8, x: Lean, y: Lean, allowance: u8, is_reversed: Bool }

// A point, and how far across and along the kite its leg has come. Every leg drops by 100 mm.
data Tip { x: Int, y: Int, z: Int, dx: Int, dy: Int, is_knot: Bool = false }

// Each sprout gives a point two more legs, which lean equally to either side of the cord that pulls
// on it, so every knot balances. The kite is all to one side, so no legs are mirror images.
test "a generated bridle gets each leg's span plus its two allowances" (
  first: Sprout,
  others: [Sprout?; 5],
) with scenarios {
  var tips: List<Tip> = [Tip { x: 5000, y: 0, z: 0, dx: 0, dy: 0 }]
  var text = "angle 90\nline p0\nallowance base 7\n", expected = List<Text>()
  for number, sprout in [first] + others.filter_map(other => other) {
    parent = Int(sprout.parent) % tips.size
    tips[parent].is_knot = true
    text += "allowance t{number} {sprout.allowance}\n"
    for side in [-1, 1] {
      from = tips[parent]
      (dx, dy) = (from.dx + side * sprout.x, from.dy + side * sprout.y)
      (near, far) = ("p{parent}:base", "p{tips.size}:t{number}")
      text += if sprout.is_reversed { "leg {far} {near}\n" } else { "leg {near} {far}\n" }
      tips.push(Tip { x: from.x + dx, y: from.y + dy, z: from.z - 100, dx, dy })
      span = F64(dx * dx + dy * dy + 100 * 100).sqrt()
      expected.push((span + 7.0 + F64(sprout.allowance)).to_fixed(1))
    }
  }

  for index, tip in tips {
    text += "{if tip.is_knot { "knot" } else { "attach" }} p{index} {tip.x} {tip.y} {tip.z}\n"
  }

  with_tool(() => {
    rows = run_command("-", input: text).stdout
      .lines()
      .filter(line => line.starts_with("p"))
      .map(line => "{line.words().list()[2]}")
    expect rows == expected
  })
}
