import ./overload

fn list_for(name: Str, tension: Tension) -> List<Text> {
  bridle = Bridle.parse(
    "angle 90\nline a\nallowance x 1.5\nknot a 0 0 9\nattach {name} 0 0 0\nleg a:x {name}:x"
  )
  cutting_list(bridle, [tension]).lines().map(line => "{line}")
}

test "a taut leg's pull is never shown as zero" {
  expect list_for("b", Tension { share: 0.0004, is_unique: true })[3].ends_with("  <0.1%")
  expect list_for("b", Tension { share: 0.0, is_unique: false })[3].ends_with("  ~<0.1%")
  expect list_for("b", Tension { share: 0.001, is_unique: true })[3].ends_with("  0.1%")
}

test "the most that a leg may carry is the most that prints as 10000.0%" {
  (most, more) = (
    Tension { share: 100.0005, is_unique: true },
    Tension { share: 100.000500001, is_unique: true },
  )
  expect (percentage(most), percentage(more)) == ("10000.0%", "10000.1%")
  overload.check([], [most])
  expect overload.check([], [more]) fails pull.FailingKnots { .. }
}

test "a name can't move the cursor over a length" {
  expect list_for("b\u{1b}[9D", Tension { share: 1.0, is_unique: true })[2..] == [
    "From  To      Cut  Span  First end  Second end    Pull",
    "a     b\u{fffd}[9D  12.0   9.0  +1.5 x     +1.5 x      100.0%",
    "",
    "1 leg, 12.0 mm of cord in all",
  ]
}

test "a placed knot's line has three decimals, and its name as the file gives it" {
  position = Point { x: 0, y: -1, z: 100_000_000 }
  expect knot_lines(Map.of_pairs([("é", position), ("a\u{200f}", position.mirrored())]))
    == "\nknot é 0.000 -0.001 100000.000\nknot a\u{200f} 0.000 -0.001 100000.000\n"
}

// A part of a name, and what the table shows for it.
table Piece      | written: Str | shown: Str  | is_right_to_left: Bool {
  latin          | "é"          | "é"         | false
  digit          | "7"          | "7"         | false
  wide           | "\u{51e7}"   | "\u{51e7}"  | false
  no_break_space | "\u{a0}"     | "\u{a0}"    | false
  left_mark      | "\u{200e}"   | ""          | false
  right_mark     | "\u{200f}"   | ""          | false
  arabic_mark    | "\u{61c}"    | ""          | false
  reversal       | "\u{202e}"   | "\u{fffd}"  | false
  hebrew         | "\u{5d0}"    | "\u{5d0}"   | true
  vowel_point    | "\u{5b7}"    | "\u{5b7}"   | true
  adlam          | "\u{1e900}"  | "\u{1e900}" | true
}

data Name { written: Text, shown: Text, is_right_to_left: Bool }

// The letter keeps each name different from the others.
fn Name.new(pieces: [Piece?], letter: Str) -> Name {
  present = pieces.filter_map(piece => piece)
  Name {
    written: "{present.map(piece => piece.written).join("")}{letter}",
    shown: "{present.map(piece => piece.shown).join("")}{letter}",
    is_right_to_left: present.any(piece => piece.is_right_to_left),
  }
}

fn Name.marked(self, suffix: Str = "") -> Text {
  mark = if @is_right_to_left { "\u{200e}" } else { "" }
  "{mark}{@shown}{suffix}{mark}"
}

test "each right-to-left name in the table is between two marks, which take no width" (
  pieces: [[Piece?; 3]; 3],
) {
  (knot, tip, tie) = (Name(pieces[0], "k"), Name(pieces[1], "p"), Name(pieces[2], "t"))
  bridle = Bridle.parse(
    "angle 90\nmirror\nline {knot.written}\nallowance {tie.written} 1\nknot {knot.written} 0 0 4\n"
      + "attach {tip.written} 3 0 0\nleg {knot.written}:{tie.written} {tip.written}:{tie.written}"
  )
  tensions = List.filled(2, Tension { share: 0.625, is_unique: true })
  lines = cutting_list(bridle, tensions).lines().map(line => "{line}")
  for index, suffix in ["", "'"] {
    line = lines[3 + index]
    expect line.words().list().join(" ")
      == "{knot.marked()} {tip.marked(suffix)} 7.0 5.0 +1.0 {tie.marked()} +1.0 {tie.marked()} 62.5%"
    expect unicode.display_width(line.replace("\u{200e}", "")) == lines[2].size
  }
}

test "the right-to-left characters are just those in five ranges" {
  (first, last) =
    each((0x590, 0x8ff), (0xfb1d, 0xfdff), (0xfe70, 0xfefc), (0x10800, 0x10fff), (0x1e800, 0x1efff))
  code = each(first - 1, first, last, last + 1)
  name = "{Char.of(u32(code)) else panic("it's a character")}"
  line = list_for(name, Tension { share: 1.0, is_unique: true })[3]
  expect line.words().list()[1]
    == if first <= code <= last { "\u{200e}{name}\u{200e}" } else { name }
}
