// Reads each line of a bridle file by itself. The bridle module checks how the lines fit together.
import ./geometry { Coordinate, Length, Millimetres, Point }

// Something wrong with the file. It has no line if it's about something that's missing.
pub data Mistake { line: Int?, message: Text }

// The angle in degrees between the flying line and the kite's spine, measured from the nose.
pub type Angle = F64 where 0.0 < it < 180.0

// The extra cord that one tied end uses up.
pub type Allowance = Millimetres where 0 <= it <= 100_000

// How much pull a point on the kite should take, relative to the others.
pub type Load = Int where 1 <= it <= 1000

// How many times as large as its plan the bridle is built.
pub type Scale = Thousandths where 0.1 <= it <= 10
pub type Thousandths = Decimal(3)

pub type Role = attachment | knot

// What an `attach` or a `knot` line gives. Legs can be tied to it.
pub data NamedPoint { name: Text, role: Role, position: Point }

// What a `place` line gives: a knot that the program finds a position for.
pub data PlacedKnot { name: Text, length: Length, says_spine: Bool }

// One way to tie the end of a leg, such as a bowline.
pub data Tie { name: Text, allowance: Allowance }

// The end of a leg as it's written, before its names are looked up.
pub data NamedEnd { point: Text, tie: Text }

pub type Statement =
  | angle(Angle)
  | tie(Tie)
  | point(NamedPoint)
  | placed_knot(PlacedKnot)
  | tow_knot(Text)
  | leg(NamedEnd, NamedEnd)
  | mirror
  | load(point: Text, Load)
  | scale(Scale)

table Keyword | usage: Str {
  angle       | "angle DEGREES"
  allowance   | "allowance TIE LENGTH"
  attach      | "attach NAME X Y Z"
  knot        | "knot NAME X Y Z"
  place       | "place NAME LENGTH [spine]"
  line        | "line KNOT"
  leg         | "leg POINT:TIE POINT:TIE"
  mirror      | "mirror"
  load        | "load POINT NUMBER"
  scale       | "scale FACTOR"
}

// What's wrong with a line, before its number is known.
type Unreadable { message: Text }

// Returns the file's statements, each with its line number.
pub fn parse(text: Str) -> List<(Int, Statement)> {
  var statements = List<(Int, Statement)>()
  plain = with_line_feeds(text)
  for index, line in plain.lines() {
    (content, _comment) = line.cut('#')
    words = content.words().list()
    if words.is_empty() { continue }
    statement = parse_statement(words[0], words[1..]) catch e {
      fail Mistake { line: index + 1, message: e.message }
    }

    statements.push((index + 1, statement))
  }

  statements
}

// Turns every line ending into LF. CRLF goes first, so that it stays one ending.
fn with_line_feeds(text: Str) -> Text {
  var plain = text.replace("\r\n", "\n")
  for ending in ["\r", "\u{85}", "\u{2028}", "\u{2029}"] { plain = plain.replace(ending, "\n") }

  plain
}

fn parse_statement(first_word: Str, operands: [Str]) -> Statement {
  keyword = Keyword.from_name(first_word) else {
    known = Keyword.all.map(each => each.name).join(", ")
    fail Unreadable { message: "\"{first_word}\" isn't one of: {known}" }
  }

  match (keyword, operands) {
    (:angle, [degrees]) => :angle(parse_angle(degrees))
    (:allowance, [name, length]) => :tie(Tie { name, allowance: parse_allowance(length) })
    (:attach, [name, x, y, z]) => :point(parse_point(:attachment, name, x, y, z))
    (:knot, [name, x, y, z]) => :point(parse_point(:knot, name, x, y, z))
    (:place, [name, length]) => :placed_knot(parse_placed_knot(name, length, false))
    (:place, [name, length, "spine"]) => :placed_knot(parse_placed_knot(name, length, true))
    (:line, [name]) => :tow_knot(name)
    (:leg, [first, second]) => :leg(parse_end(first), parse_end(second))
    (:mirror, []) => :mirror
    (:load, [point, number]) => :load(point, parse_load(point, number))
    (:scale, [factor]) => :scale(parse_scale(factor))
    else => fail Unreadable { message: "expected \"{keyword.usage}\"" }
  }
}

fn parse_angle(word: Str) -> Angle {
  if word.to_float() is some(degrees) and Angle.of(degrees) is some(angle) { return angle }
  fail Unreadable { message: "\"{word}\" isn't an angle of more than 0 and less than 180 degrees" }
}

fn parse_allowance(word: Str) -> Allowance {
  if Millimetres.read(word) is some(length) and Allowance.of(length) is some(allowance) {
    return allowance
  }

  fail Unreadable {
    message: "\"{word}\" isn't an allowance of 0 to 100000 mm, with at most one decimal place",
  }
}

fn parse_load(point: Str, word: Str) -> Load {
  if word.to_int() is some(number) and Load.of(number) is some(load) { return load }
  fail Unreadable { message: "\"{word}\" isn't a load for {point}: a whole number from 1 to 1000" }
}

fn parse_scale(word: Str) -> Scale {
  if Thousandths.read(word) is some(factor) and Scale.of(factor) is some(scale) { return scale }
  fail Unreadable { message: "\"{word}\" isn't a scale of 0.1 to 10, in steps of 0.001" }
}

fn parse_point(role: Role, name: Str, x: Str, y: Str, z: Str) -> NamedPoint {
  check_name(name)
  position = Point { x: parse_coordinate(x), y: parse_coordinate(y), z: parse_coordinate(z) }
  NamedPoint { name, role, position }
}

fn parse_placed_knot(name: Str, word: Str, says_spine: Bool) -> PlacedKnot {
  check_name(name)

  // The name is printed as it is in a `knot` line, where it mustn't move the cursor over a length.
  if name.chars.any(is_control) {
    fail Unreadable { message: "a placed knot's name can't have a control character in it: {name}" }
  }

  if to_micrometres(word) is some(number) and Length.of(number) is some(length) {
    return PlacedKnot { name, length, says_spine }
  }

  fail Unreadable { message: "\"{word}\" isn't a length for {name} of 0.001 to 100000 mm" }
}

fn check_name(name: Str) {
  if name.has(':') {
    fail Unreadable { message: "a point's name can't have a colon in it" }
  }
}

// Whether the table would replace this character. It doesn't replace the marks in Hebrew and
// Arabic.
fn is_control(char: Char) -> Bool {
  char.is_unsafe_to_print() and char is not '\u{61c}' | '\u{200e}' | '\u{200f}'
}

pub type ExactMillimetres = Decimal(3)  // Its units are micrometres.

// Drawing programs export many decimal places, so these are rounded. Ties go away from zero, which
// treats both sides of the kite alike.
fn to_micrometres(word: Str) -> Int? {
  ExactMillimetres.from_float(try word.to_float(), :half_up)?.units
}

fn parse_coordinate(word: Str) -> Coordinate {
  if to_micrometres(word) is some(number) and Coordinate.of(number) is some(coordinate) {
    return coordinate
  }

  fail Unreadable { message: "\"{word}\" isn't a coordinate of -100000 to 100000 mm" }
}

fn parse_end(word: Str) -> NamedEnd {
  (point, after_colon) = word.cut(':')
  if after_colon is some(tie) and not point.is_empty() and not tie.is_empty() {
    return NamedEnd { point, tie }
  }

  fail Unreadable { message: "\"{word}\" needs a point and how it's tied, as in nose:bowline" }
}
