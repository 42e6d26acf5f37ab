import unicode

fn complaint(line: Str) -> Text {
  _ = parse(line) catch e { return e.message }
  "accepted"
}

test "each kind of line is read, and comments and blank lines are counted" {
  text = "# A kite\r\nangle 72.5\n\nallowance loop 40.5 # doubled\n\tknot tow 0 -1.5 2e3\n"
    + "attach nose 1 2 3\nline tow\nleg tow:loop nose:bowline"
  expected: List<(Int, Statement)> = [
    (2, :angle(72.5)),
    (4, :tie(Tie { name: "loop", allowance: 40.5 })),
    (
      5,
      :point(NamedPoint {
        name: "tow",
        role: :knot,
        position: Point { x: 0, y: -1500, z: 2_000_000 },
      }),
    ),
    (
      6,
      :point(NamedPoint {
        name: "nose",
        role: :attachment,
        position: Point { x: 1000, y: 2000, z: 3000 },
      }),
    ),
    (7, :tow_knot("tow")),
    (8, :leg(NamedEnd { point: "tow", tie: "loop" }, NamedEnd { point: "nose", tie: "bowline" })),
  ]
  expect parse(text) == expected
}

test "coordinates are rounded alike on both sides of the kite" (whole: u16, fraction: u16) {
  word = "{whole}.{fraction}"
  expect parse_coordinate("-{word}") == -parse_coordinate(word)
}

expect parse_coordinate("1.0005") == 1001
expect parse_coordinate("-100000") == -100_000_000

test "a mistake has its line number" {
  expect parse("angle 70\n\nknot a 1 2") fails Mistake {
    line: some(3),
    message: "expected \"knot NAME X Y Z\"",
  }
}

test "a line with the wrong words is refused" {
  expect complaint("nose 1 2 3").starts_with("\"nose\" isn't one of: angle, allowance, attach, ")
  expect complaint("angle 70 80") == "expected \"angle DEGREES\""
  expect complaint("leg a:x") == "expected \"leg POINT:TIE POINT:TIE\""
  expect complaint("knot a:b 1 2 3") == "a point's name can't have a colon in it"
}

test "an end has to say how it's tied" {
  end = each("b", "b:", ":x")
  expect complaint("leg a:x {end}")
    == "\"{end}\" needs a point and how it's tied, as in nose:bowline"
}

test "an angle is checked" {
  word = each("0", "180", "-5", "nan", "steep")
  expect complaint("angle {word}")
    == "\"{word}\" isn't an angle of more than 0 and less than 180 degrees"
}

test "an allowance is checked" {
  word = each("-0.1", "100000.1", "3.17", "5mm")
  expect complaint("allowance loop {word}")
    == "\"{word}\" isn't an allowance of 0 to 100000 mm, with at most one decimal place"
}

test "a coordinate is checked" {
  word = each("100000.001", "-100000.001", "1e300", "inf", "1,5")
  expect complaint("knot a 0 {word} 0") == "\"{word}\" isn't a coordinate of -100000 to 100000 mm"
}

expect parse("load nose 1\nload tail 1000") == [(1, :load("nose", 1)), (2, :load("tail", 1000))]

test "a load is checked" {
  word = each("0", "1001", "-1", "1.5", "heavy", "99999999999999999999")
  expect complaint("load nose {word}")
    == "\"{word}\" isn't a load for nose: a whole number from 1 to 1000"
}

test "a length is rounded like a position, and then checked" {
  expect parse("place a 0.0005\nplace b 100000.0004 spine") == [
    (1, :placed_knot(PlacedKnot { name: "a", length: 1, says_spine: false })),
    (2, :placed_knot(PlacedKnot { name: "b", length: 100_000_000, says_spine: true })),
  ]
  word = each("0", "0.00049", "-5", "100000.0005", "1e300", "nan", "long")
  expect complaint("place fork {word}")
    == "\"{word}\" isn't a length for fork of 0.001 to 100000 mm"
}

expect complaint("place a:b 5") == "a point's name can't have a colon in it"
expect complaint("place a 5 side") == "expected \"place NAME LENGTH [spine]\""

test "a placed knot's name is refused just if the table would replace a character in it" {
  for first in [0, 0x600, 0x2000, 0x10fe00] {
    for code in first..first + 256 {
      name = "a{Char.of(u32(code)) else panic("it's a character")}b"
      if complaint("knot {name} 0 0 0") != "accepted" { continue }
      is_replaced = unicode.format_table([[name]], []).contains("\u{fffd}")
      expect complaint("place {name} 5")
        == if is_replaced {
          "a placed knot's name can't have a control character in it: {name}"
        } else {
          "accepted"
        }
    }
  }
}

test "other names can have a control character" {
  line = each("knot a\u{1b} 0 0 0", "attach a\u{1b} 0 0 0", "allowance a\u{1b} 5")
  expect complaint(line) == "accepted"
}

expect parse("scale 0.1\nscale 10\nscale 1.2340")
  == [(1, :scale(0.1)), (2, :scale(10)), (3, :scale(1.234))]

expect complaint("scale 1 2") == "expected \"scale FACTOR\""

test "a scale is checked, and never rounded" {
  word = each("0", "0.099", "10.001", "-2", "1.0001", "0.09999", "1e300", "nan", "150%", "3/2")
  expect complaint("scale {word}") == "\"{word}\" isn't a scale of 0.1 to 10, in steps of 0.001"
}

table Ending          | written: Str {
  lf                  | "\n"
  crlf                | "\r\n"
  cr                  | "\r"
  next_line           | "\u{85}"
  line_separator      | "\u{2028}"
  paragraph_separator | "\u{2029}"
}

// In UTF-8, Å and … each share some bytes with a line ending.
table Content | written: Str           | is_statement: Bool {
  blank       | ""                     | false
  comment     | "# Å…\u{b}\u{c}mirror" | false
  statement   | "mirror"               | true
  both        | "mirror # it"          | true
}

test "every line is read and counted, whatever mix of endings a file has" (
  lines: List<(Content, Ending)>,
  has_byte_order_mark: Bool,
) {
  var text = if has_byte_order_mark { "\u{feff}" } else { "" }
  var expected = List<(Int, Statement)>(), number = 1
  for (content, ending) in lines {
    text += content.written
    if content.is_statement { expected.push((number, :mirror)) }
    completes_crlf = ending == :lf and text.ends_with("\r")
    if not completes_crlf { number += 1 }
    text += ending.written
  }

  expect parse(text) == expected
  expect parse("{text}mirror") == expected + [(number, :mirror)]
}
