// These tests run the real main on a simulated machine. They cover its input, output and exit
// codes, and those in command/ cover what it says about a bridle.
import server/scenarios { CommandResult, run_command, start_command, write_file }
import ./testing/samples { two_legs, two_levels, two_levels_list }

pub fn with_tool(scene: fn()) {
  scenarios.run(main, autostart: false, files: [("kite", two_levels)], scene)
}

pub fn refusal(exit_code: u8, messages: [Str]) -> CommandResult {
  CommandResult { exit_code, stderr: messages.map(message => "bridle: {message}\n").join("") }
}

const doubled_list = """
  Cutting list for a flying angle of 90 degrees, at scale 2, in mm

  From  To       Cut    Span  First end   Second end   Pull
  tow   nose  1100.0  1000.0  +50.0 loop  +50.0 loop  62.5%
  tail  tow   1100.0  1000.0  +50.0 loop  +50.0 loop  62.5%

  2 legs, 2200.0 mm of cord in all

  """

test "a bridle that balances gets its cutting list" with scenarios {
  with_tool(() => {
    expect run_command("kite") == CommandResult { stdout: two_levels_list }
    expect run_command("-", input: two_levels) == CommandResult { stdout: two_levels_list }
  })
}

test "the help describes the file" with scenarios {
  with_tool(() => {
    line = each(
      "leg POINT:TIE POINT:TIE",
      "place NAME LENGTH ",
      "place NAME LENGTH spine",
      "load POINT NUMBER",
      "scale FACTOR",
    )
    expect run_command("--help").stdout.contains(line)
  })
}

test "input that can't be used exits with 2" with scenarios {
  with_tool(() => {
    expect run_command("nowhere") == refusal(2, ["\"nowhere\": no such file or folder"])
    expect run_command("-", input: "\nangle") == refusal(2, ["line 2: expected \"angle DEGREES\""])
    expect run_command("-", input: "")
      == refusal(2, ["the file doesn't give the flying angle, as in \"angle 75\""])
    write_file("picture", [u8(0xff), 0xd8])
    expect run_command("picture") == refusal(2, ["the file isn't UTF-8 text"])
    expect run_command("").exit_code == 2
  })
}

test "a lone carriage return ends a comment" with scenarios {
  with_tool(() => {
    expect run_command("-", input: "{two_legs}\n# bigger\rscale 2\n")
      == CommandResult { stdout: doubled_list }
  })
}

test "each kind of line ending counts toward a mistake's line" with scenarios {
  input = "# one\r# two\u{85}# three\u{2028}# four\u{2029}angle 90\r\nangle 80\n"
  with_tool(() => {
    expect run_command("-", input: input)
      == refusal(2, ["line 6: the angle is already given on line 5"])
  })
}

test "a file that's damaged at any byte gets a whole list or a reason" with scenarios {
  set_time_limit(120s)
  new_byte = each('9', '-', '#', ' ', '\n', u8(0xff))
  with_tool(
    () => for index in 0..two_levels.size {
      var input = copy two_levels.bytes
      input[index] = new_byte
      write_file("damaged", input)
      outcome = run_command("damaged")
      if outcome.exit_code == 0 {
        expect outcome.stdout.ends_with(" mm of cord in all\n") and outcome.stderr == ""
      } else {
        expect outcome.exit_code is 1 | 2 and outcome.stdout == ""
        expect outcome.stderr.starts_with("bridle: ")
      }
    }
  )
}

test "a list that can't be written exits with 3" with scenarios {
  with_tool(() => {
    process = start_command("kite")
    process.close_output()
    expect process.wait_for_exit(1m) == 3
  })
}
