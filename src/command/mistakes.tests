// Which mistake is reported, and whether it's put down to the scale.
import server/scenarios { CommandResult, run_command }
import /src/main { refusal, with_tool }
import /src/statements
import /src/testing/samples { two_legs }

const uneven = """
  angle 90
  line t
  allowance a 10
  knot t 0 0 12000
  attach l -500 0 0
  attach r 500 0 0
  leg t:a l:a
  leg t:a r:b
  allowance b 20
  """

const uneven_message = "this leg mirrors the one on line 8, so they have to be the same length,"
  + " but their allowances add up to 20.0 and 30.0 mm"

test "a mistake in scaling exits with 2" with scenarios {
  far = two_legs.replace("tow", "ring").replace("400", "10000.001")
  narrow = "angle 90\nline tow\nmirror\nallowance k 10\nattach nose 0.004 300 0\n"
    + "attach tail 0 -300 0\nknot tow 0 0 400\nleg tow:k nose:k\nleg tow:k tail:k"
  short = two_legs.replace("tail 0 -300 0", "tail 0 0 399.996")
  with_tool(() => {
    expect run_command("-", input: "{two_legs}\nscale 1.2345")
      == refusal(2, ["line 9: \"1.2345\" isn't a scale of 0.1 to 10, in steps of 0.001"])
    expect run_command("-", input: "scale 1\n{two_legs}\nscale 1")
      == refusal(2, ["line 10: the scale is already given on line 1"])
    expect run_command("-", input: "{far}\nscale 10") == refusal(2, [
      "line 6: at scale 10, ring is more than 100000 mm from the origin on one axis",
    ])
    expect run_command("-", input: "{narrow}\nscale 0.1")
      == refusal(2, ["line 5: at scale 0.1, nose shrinks to x = 0, where it would lose its image"])
    expect run_command("-", input: "{short}\nscale 0.1")
      == refusal(2, ["line 8: at scale 0.1, both ends of this leg are in the same place"])
  })
}

test "legs that only become mirror images at the new size are blamed on the scale" with scenarios {
  plan = uneven.replace("12000", "1200").replace("r 500", "r 500.001")
  with_tool(() => {
    expect run_command("-", input: plan).exit_code == 0
    expect run_command("-", input: "{plan}\nscale 0.1")
      == refusal(2, ["line 7: at scale 0.1, {uneven_message}"])
  })
}

test "a mistake in the plan comes before one that scaling makes" with scenarios {
  (extra_lines, message) = each(
    ("", "line 7: {uneven_message}"),
    (
      "knot u 0 1 9\nknot v 0 2 9\nleg t:a u:a\nleg t:a v:a\nleg u:a v:a",
      "line 14: this leg closes a loop, giving knot v a second way to the flying line",
    ),
    (
      "knot u 0 1 9\nleg u:a l:a",
      "line 11: this leg would hang slack, since no cord joins knot u to the flying line",
    ),
  )
  input = "{uneven}\n{extra_lines}\nscale {each("10", "2", "1", "0.1")}"
  with_tool(() => {
    expect run_command("-", input: input) == refusal(2, [message])
  })
}

test "a loop comes before a point that scaling puts too far away" with scenarios {
  input = """
    angle 90
    line tow
    allowance k 10
    knot tow 0 0 12000
    knot u 0 100 500
    knot v 0 -100 500
    attach a 0 0 0
    leg tow:k u:k
    leg tow:k v:k
    leg u:k v:k
    leg u:k a:k
    scale 10
    """
  with_tool(() => {
    expect run_command("-", input: input) == refusal(2, [
      "line 10: this leg closes a loop, giving knot v a second way to the flying line",
    ])
  })
}

// Lines that can be added to a sound plan. Some are mistakes in it, and some only once it's scaled.
table Addition  | lines: Str {
  loop_of_knots | "knot u 0 1 9\nknot v 0 2 9\nleg tow:k u:k\nleg tow:k v:k\nleg u:k v:k"
  unjoined_knot | "knot w 0 3 9\nleg w:k nose:k"
  uneven_images | "attach c 5 0 0\nattach d -5 0 0\nleg tow:k c:k\nleg tow:k d:long"
  unused_point  | "attach e 0 4 0"
  second_angle  | "angle 80"
  placed_knot   | "place f 100\nleg tow:k f:k\nleg f:k nose:k"
  mirror        | "mirror"
  near_images   | "attach g 7 0 0\nattach h -7.001 0 0\nleg tow:k g:k\nleg tow:k h:long"
  far_point     | "attach i 0 0 -99999\nleg tow:k i:k"
  short_leg     | "attach j 0 0 399.999\nleg tow:k j:k"
  near_spine    | "attach m 0.001 0 0\nleg tow:k m:k"
}

// This runs the whole command, so it doesn't matter which module finds the mistake.
test "a plan's mistake is the same at any scale, and any other mistake names the scale" (
  additions: Set<Addition>,
  drawn: statements.Scale,
) with scenarios {
  added = additions.map(addition => addition.lines).join("\n")
  plan = "{two_legs}\nallowance k 10\nallowance long 20\n{added}"
  with_tool(() => {
    unscaled = run_command("-", input: plan)
    for factor in ["0.1", "1", "10", drawn.text().without_trailing_zeros()] {
      scaled = run_command("-", input: "{plan}\nscale {factor}")
      if unscaled.exit_code == 2 {
        expect scaled == unscaled
      } else if scaled.exit_code == 2 {
        expect scaled.stderr.contains(": at scale {factor}, ")
      }
    }
  })
}
