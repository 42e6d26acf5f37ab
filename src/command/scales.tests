// Plans that are built at another size.
import server/scenarios { CommandResult, run_command }
import /src/main { with_tool }
import /src/testing/samples { rokkaku, rokkaku_list, two_legs, two_legs_list }

const large_delta = """
  scale 1.5
  angle 80
  line tow
  mirror
  allowance loop 45
  allowance bowline 82.5
  attach nose 0 600 0
  attach wing 450 100 -40
  attach tail 150 -400 0
  knot tow 0 300 1200
  knot fork 150 75 590
  leg tow:loop nose:bowline
  leg tow:loop fork:loop
  leg fork:loop wing:bowline
  leg fork:loop tail:bowline
  """

const large_delta_list = """
  Cutting list for a flying angle of 80 degrees, at scale 1.5, in mm

  From   To        Cut    Span  First end   Second end      Pull
  tow    nose   1982.9  1855.4  +45.0 loop  +82.5 bowline  31.6%
  tow    fork   1090.9  1000.9  +45.0 loop  +45.0 loop     37.1%
  tow    fork'  1090.9  1000.9  +45.0 loop  +45.0 loop     37.1%
  fork   wing   1174.8  1047.3  +45.0 loop  +82.5 bowline  19.4%
  fork'  wing'  1174.8  1047.3  +45.0 loop  +82.5 bowline  19.4%
  fork   tail   1263.7  1136.2  +45.0 loop  +82.5 bowline  21.1%
  fork'  tail'  1263.7  1136.2  +45.0 loop  +82.5 bowline  21.1%

  7 legs, 9041.7 mm of cord in all

  """

const tenfold_list = """
  Cutting list for a flying angle of 90 degrees, at scale 10, in mm

  From  To       Cut    Span  First end   Second end   Pull
  tow   nose  5100.0  5000.0  +50.0 loop  +50.0 loop  62.5%
  tail  tow   5100.0  5000.0  +50.0 loop  +50.0 loop  62.5%

  2 legs, 10200.0 mm of cord in all

  """

const halved_list = """
  Cutting list for a flying angle of 90 degrees, at scale 0.5, in mm

  From  To    Cut   Span  First end  Second end    Pull
  tow   a   520.1  500.1  +10.0 k    +10.0 k     100.0%

  1 leg, 520.1 mm of cord in all

  """

test "a scaled bridle is measured at its new size, with its allowances as written" with scenarios {
  halved = "angle 90\nline tow\nallowance k 10\nattach a 0 0 -0.001\nknot tow 0 0 1000.097\n"
    + "leg tow:k a:k\nscale 0.5"
  with_tool(() => {
    expect run_command("-", input: large_delta) == CommandResult { stdout: large_delta_list }
    expect run_command("-", input: "{two_legs}\nscale 10.00")
      == CommandResult { stdout: tenfold_list }
    expect run_command("-", input: halved) == CommandResult { stdout: halved_list }
  })
}

test "a scale of 1 changes nothing" with scenarios {
  (input, list) = each((two_legs, two_legs_list), (rokkaku, rokkaku_list))
  with_tool(() => {
    expect run_command("-", input: "scale 1.0\n{input}") == CommandResult { stdout: list }
  })
}

test "placed knots are scaled like any other point" with scenarios {
  input = "{rokkaku}\nscale 2"
  list = """
    Cutting list for a flying angle of 80 degrees, at scale 2, in mm

    From    To         Cut    Span  First end   Second end   Pull
    tow     top     2500.0  2400.0  +50.0 loop  +50.0 loop  58.8%
    tow     bottom  2700.0  2600.0  +50.0 loop  +50.0 loop  43.9%
    top     upper   1847.6  1747.6  +50.0 loop  +50.0 loop  32.1%
    top     upper'  1847.6  1747.6  +50.0 loop  +50.0 loop  32.1%
    bottom  lower   2057.7  1957.7  +50.0 loop  +50.0 loop  23.5%
    bottom  lower'  2057.7  1957.7  +50.0 loop  +50.0 loop  23.5%

    6 legs, 13010.6 mm of cord in all

    knot top 0.000 479.991 800.375
    knot bottom 0.000 -107.774 825.739

    """
  with_tool(() => {
    expect run_command("-", input: input) == CommandResult { stdout: list }
  })
}

test "a scaled bridle's knot lines are at the plan's size, and so give the same list"
    with scenarios {
  (plan, plan_list) = each(samples.placed_plans)
  (_, some(knots)) = plan_list.cut_text("\nknot ") else panic("it has placed knots")
  input = "{plan}\nscale {each("0.333", "2.5")}"
  others = input.lines().filter(line => not line.starts_with("place ")).join("\n")
  with_tool(() => {
    list = run_command("-", input: "{others}\nknot {knots}").stdout
    expect run_command("-", input: input) == CommandResult { stdout: "{list}\nknot {knots}" }
  })
}

// Rounding straightens the first leg, and leans the second too far.
test "a knot is judged at the new size, and not at the plan's" with scenarios {
  (knot, before, after) = each(("0.004 0.1", 1, 0), ("0.005 0.6", 0, 1))
  plan = "angle 90\nline tow\nallowance k 10\nattach a 0 0 0\nknot tow 0 {knot}\nleg tow:k a:k"
  with_tool(() => {
    expect run_command("-", input: plan).exit_code == before
    expect run_command("-", input: "{plan}\nscale 0.1").exit_code == after
  })
}
