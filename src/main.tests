// These tests run the real main on a simulated machine.
import server/scenarios { CommandResult, run_command, start_command, write_file }

// Every triangle in it has sides of 3, 4 and 5.
const two_levels = """
  angle 90
  line tow
  allowance loop 40
  allowance bowline 75.5
  knot tow 0 0 1000
  knot fork 0 300 600
  attach tail 0 -400 700
  attach left -375 600 200
  attach right 375 600 200
  leg tow:loop fork:loop
  leg tow:loop tail:bowline
  leg fork:loop left:bowline
  leg right:bowline fork:loop
  """

const two_levels_list = """
  Cutting list for a flying angle of 90 degrees, in mm

  From   To      Cut   Span  First end      Second end      Pull
  tow    fork  580.0  500.0  +40.0 loop     +40.0 loop     80.0%
  tow    tail  615.5  500.0  +40.0 loop     +75.5 bowline  60.0%
  fork   left  740.5  625.0  +40.0 loop     +75.5 bowline  50.0%
  right  fork  740.5  625.0  +75.5 bowline  +40.0 loop     50.0%

  4 legs, 2676.5 mm of cord in all

  """

fn with_tool(scene: fn()) {
  scenarios.run(main, autostart: false, files: [("kite", two_levels)], scene)
}

fn refusal(exit_code: u8, messages: [Str]) -> CommandResult {
  CommandResult { exit_code, stderr: messages.map(message => "bridle: {message}\n").join("") }
}

test "a bridle that balances gets its cutting list" with scenarios {
  with_tool(() => {
    expect run_command("kite") == CommandResult { stdout: two_levels_list }
    expect run_command("-", input: two_levels) == CommandResult { stdout: two_levels_list }
  })
}

test "half a bridle with mirror gets the same lengths as the whole" with scenarios {
  half = two_levels.lines().filter(line => not line.contains("left")).join("\n")
  with_tool(() => {
    expect run_command("-", input: "{half}\nmirror").stdout.lines()[5..] == [
      "right   fork  740.5  625.0  +75.5 bowline  +40.0 loop     50.0%",
      "right'  fork  740.5  625.0  +75.5 bowline  +40.0 loop     50.0%",
      "",
      "4 legs, 2676.5 mm of cord in all",
    ]
  })
}

test "tensions that aren't unique are marked" with scenarios {
  with_tool(() => {
    input = "{two_levels}\nattach mid 0 0 0\nleg tow:loop mid:loop"
    output = run_command("-", input: input).stdout
    expect output.contains("\ntow    mid   1080.0  1000.0  +40.0 loop     +40.0 loop     ~75.0%\n")
    expect output.ends_with(
      "\n~ is one of many ways to share the pull. Small errors in length will change it.\n"
    )
  })
}

test "each failing knot is named with its reason, and there's no list" with scenarios {
  with_tool(() => {
    expect run_command(
      "-",
      input: two_levels.replace("angle 90", "angle 30").replace("left -375", "left 0"),
    )
      == refusal(1, [
        "knot tow fails: the pull is 6.9 degrees outside what its legs can hold, so it would move toward (0, 0.6, -0.8), and the leg to fork would go slack",
        "knot fork fails: its other legs take all the pull, so the leg to right would be slack",
      ])
    expect run_command("-", input: two_levels.replace(" 600 200", " 700 300")) == refusal(1, [
      "knot fork fails: the pull is 16.3 degrees outside what its legs can hold, so it would swing toward (0, 0.6, 0.8)",
    ])
    expect run_command("-", input: two_levels.replace("attach tail", "knot tail"))
      == refusal(1, ["knot tail fails: no leg leads on from it toward the kite"])
  })
}

test "several slack legs are listed together" with scenarios {
  with_tool(() => {
    input = "{two_levels}\nattach a 9 0 0\nattach b 99 0 0\nattach c 999 0 0\n"
      + "leg tow:loop a:loop\nleg tow:loop b:loop\nleg tow:loop c:loop"
    expect run_command("-", input: input) == refusal(1, [
      "knot tow fails: its other legs take all the pull, so the legs to a, b and c would be slack",
    ])
  })
}

test "input that can't be used exits with 2" with scenarios {
  with_tool(() => {
    expect run_command("nowhere") == refusal(2, ["\"nowhere\": no such file or folder"])
    expect run_command("-", input: "\nangle") == refusal(2, ["line 2: expected \"angle DEGREES\""])
    expect run_command("-", input: "")
      == refusal(2, ["the file doesn't give the flying angle, as in \"angle 75\""])
    write_file("picture", [u8(0xff), 0xd8])
    expect run_command("picture") == refusal(2, ["the file isn't UTF-8 text"])
    expect run_command("").exit_code == 2
  })
}

test "the help describes the file" with scenarios {
  with_tool(() => {
    expect run_command("--help").stdout.contains("leg POINT:TIE POINT:TIE")
  })
}

test "a list that can't be written exits with 3" with scenarios {
  with_tool(() => {
    process = start_command("kite")
    process.close_output()
    expect process.wait_for_exit(1m) == 3
  })
}

test "a file that's damaged at any byte gets a whole list or a reason" with scenarios {
  set_time_limit(120s)
  new_byte = each('9', '-', '#', ' ', '\n', u8(0xff))
  with_tool(
    () => for index in 0..two_levels.size {
      var input = copy two_levels.bytes
      input[index] = new_byte
      write_file("damaged", input)
      outcome = run_command("damaged")
      if outcome.exit_code == 0 {
        expect outcome.stdout.ends_with(" mm of cord in all\n") and outcome.stderr == ""
      } else {
        expect outcome.exit_code is 1 | 2 and outcome.stdout == ""
        expect outcome.stderr.starts_with("bridle: ")
      }
    }
  )
}
