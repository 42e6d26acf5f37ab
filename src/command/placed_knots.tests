// Plans that have `place` lines.
import server/scenarios { CommandResult, run_command }
import /src/main { refusal, with_tool }
import /src/testing/samples { rokkaku, two_legs, yoke }

test "placed knots are given after the list" with scenarios {
  (input, list) = each(samples.placed_plans)
  with_tool(() => {
    expect run_command("-", input: input) == CommandResult { stdout: list }
  })
}

test "placed knots come after the note on tensions that aren't unique" with scenarios {
  input = "{yoke.replace("knot yoke 0 -200 300", "place yoke 200")}\nattach d 0 0 0\nleg tow:k d:k"
  with_tool(() => {
    expect run_command("-", input: input).stdout.ends_with(
      " will change it.\n\nknot yoke 0.000 -169.463 352.450\nknot tow 0.000 -100.000 540.000\n"
    )
  })
}

test "the knot lines give the same list as the place lines that they replace" with scenarios {
  (input, list) = each(samples.placed_plans)
  (cutting_list, some(knots)) = list.cut_text("\nknot ") else panic("it has placed knots")
  others = input.lines().filter(line => not line.starts_with("place ")).join("\n")
  with_tool(() => {
    expect run_command("-", input: "{others}\nknot {knots}")
      == CommandResult { stdout: cutting_list }
  })
}

test "if a knot fails, the placed knots aren't given either" with scenarios {
  with_tool(() => {
    outcome = run_command("-", input: rokkaku.replace("angle 80", "angle 50"))
    expect outcome.exit_code == 1 and outcome.stdout == ""
    expect outcome.stderr.starts_with("bridle: knot tow fails: ")
  })
}

test "a mistake in placing exits with 2" with scenarios {
  start = "angle 90\nline tow\nallowance k 10\nattach a 0 300 0\nattach b 0 -300 0\n"
    + "knot tow 0 0 1000\nleg tow:k fork:k\nleg fork:k a:k\nleg fork:k b:k\n"
  with_tool(() => {
    expect run_command("-", input: "{start}place fork 1000") == refusal(2, [
      "line 10: knot fork can't be placed: a length of 1000.000 mm reaches or passes its aim, which is 1000.0 mm from the knot before it",
    ])
    expect run_command("-", input: "{start}place fork 400\nmirror") == refusal(2, [
      "line 10: knot fork can't be placed: it has an image, so it has to land at x above 0, and not at 0.000. If it belongs on the spine, end this line with \"spine\"",
    ])
    expect run_command("-", input: "{start}place fork 400\nload fork 2")
      == refusal(2, ["line 11: fork can't take a load, since no \"attach\" line names it"])
  })
}

test "a placed knot's name can't move the cursor, in a list or in a message" with scenarios {
  input = two_legs.replace("knot tow 0 0", "place tow").replace("tow", "t\u{1b}w")
  with_tool(() => {
    expect run_command("-", input: input)
      == refusal(2, [`line 6: a placed knot's name can't have a control character in it: t\x1bw`])
  })
}
