import ./cutting
import ./layout

fn list_for(name: Str, tension: Tension) -> List<Text> {
  bridle = layout.parse(
    "angle 90\nline a\nallowance x 1.5\nknot a 0 0 9\nattach {name} 0 0 0\nleg a:x {name}:x"
  )
  cutting_list(bridle, cutting.cut_legs(bridle.legs), [tension]).lines().map(line => "{line}")
}

test "a taut leg's pull is never shown as zero" {
  expect list_for("b", Tension { share: 0.0004, is_unique: true })[3].ends_with("  <0.1%")
  expect list_for("b", Tension { share: 0.0, is_unique: false })[3].ends_with("  ~<0.1%")
  expect list_for("b", Tension { share: 0.001, is_unique: true })[3].ends_with("  0.1%")
}

test "the most that a leg may carry is the most that prints as 10000.0%" {
  (most, more) = (
    Tension { share: 100.0005, is_unique: true },
    Tension { share: 100.000500001, is_unique: true },
  )
  expect (percentage(most), percentage(more)) == ("10000.0%", "10000.1%")
  overload.check([], [most])
  expect overload.check([], [more]) fails overload.Overloaded { .. }
}

test "a name can't move the cursor over a length" {
  expect list_for("b\u{1b}[9D", Tension { share: 1.0, is_unique: true })[2..] == [
    "From  To      Cut  Span  First end  Second end    Pull",
    "a     b\u{fffd}[9D  12.0   9.0  +1.5 x     +1.5 x      100.0%",
    "",
    "1 leg, 12.0 mm of cord in all",
  ]
}

test "a placed knot's line has three decimals, and its name as the file gives it" {
  position = Point { x: 0, y: -1, z: 100_000_000 }
  expect knot_lines(Map.of_pairs([("é", position), ("a\u{200f}", position.mirrored())]))
    == "\nknot é 0.000 -0.001 100000.000\nknot a\u{200f} 0.000 -0.001 100000.000\n"
}
