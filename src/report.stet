// Words the cutting list, and the reasons for refusing one.
import unicode { Align }
import ./branching { Fork }
import ./bridle { Bridle }
import ./cutting { Cut }
import ./geometry { Point }
import ./layout { End, Leg }
import ./pull { Fault, Tension }
import ./scaling
import ./statements { ExactMillimetres, Mistake }

// Whether the cells give the leg's points, its two lengths, and each end's allowance and tie.
pub spec fn is_row_for(cells: [Text], leg: Leg, cut: Cut) -> Bool {
  cells.size == 7
    and cells[0] == leg.first.point.name
    and cells[1] == leg.second.point.name
    and cells[2] == cut.length.text()
    and cells[3] == cut.span.text()
    and cells[4] == "+{leg.first.tie.allowance} {leg.first.tie.name}"
    and cells[5] == "+{leg.second.tie.allowance} {leg.second.tie.name}"
}

// Whether the headings are followed by one row for each leg, in order.
pub spec fn is_table_for(rows: [List<Text>], legs: [Leg], cuts: [Cut]) -> Bool {
  cuts.size == legs.size
    and rows.size == legs.size + 1
    and rows[0] == ["From", "To", "Cut", "Span", "First end", "Second end", "Pull"]
    and every i in 0..legs.size { is_row_for(rows[i + 1], legs[i], cuts[i]) }
}

// `tensions` are in the same order as the bridle's legs.
pub fn cutting_list(bridle: Bridle, tensions: [Tension]) -> Text {
  require tensions.size == bridle.layout.legs.size
  claim any unicode.format_table(rows, _) returned formatted {
    is_table_for(rows, bridle.layout.legs, bridle.cuts)
      and result.bytes
        == title(bridle).bytes
          + with_direction_marks(formatted).bytes
          + summary(bridle.cuts, tensions).bytes
          + knot_lines(bridle.placed).bytes
  }

  alignments: List<Align> = [:left, :left, :right, :right, :left, :left, :right]
  var text = title(bridle)
  text += with_direction_marks(
    unicode.format_table(table_rows(bridle.layout.legs, bridle.cuts, tensions), alignments)
  )
  text += summary(bridle.cuts, tensions)
  text += knot_lines(bridle.placed)
  text
}

fn title(bridle: Bridle) -> Text {
  scale = if bridle.scale == 1 { "" } else { ", {scaling.at_scale(bridle.scale)}" }
  "Cutting list for a flying angle of {bridle.layout.angle} degrees{scale}, in mm\n\n"
}

// Puts a left-to-right mark on both sides of each right-to-left name, so that a viewer can't
// reverse the columns around it. `format_table` drops such marks, so they're added to the finished
// table, where each name is a word.
fn with_direction_marks(formatted: Str) -> Text {
  if formatted.is_ascii() { return formatted }
  var text = ""
  for line in formatted.lines() {
    words = line.split(' ').map(word => {
      if word.chars.any(is_right_to_left) { "\u{200e}{word}\u{200e}" } else { "{word}" }
    })

    text += "{words.join(" ")}\n"
  }

  text
}

fn is_right_to_left(char: Char) -> Bool {
  Int(char) is 0x590..=0x8ff | 0xfb1d..=0xfdff | 0xfe70..=0xfefc | 0x10800..=0x10fff
    | 0x1e800..=0x1efff
}

fn summary(cuts: [Cut], tensions: [Tension]) -> Text {
  var text =
    "\n{cuts.size.with_noun("leg", "legs")}, {cuts.sum(cut => cut.length)} mm of cord in all\n"
  if tensions.any(tension => not tension.is_unique) {
    text += "~ is one of many ways to share the pull. Small errors in length will change it.\n"
  }

  text
}

// Each of these lines can stand in the file, in place of its knot's `place` line. So they're at the
// plan's size, like the file's other positions.
pub fn knot_lines(placed: Map<Text, Point>) -> Text {
  if placed.is_empty() { return "" }
  var text = "\n"
  for name, position in placed {
    numbers = [position.x, position.y, position.z].map(n => ExactMillimetres.units(n).text())
    text += "knot {name} {numbers.join(" ")}\n"
  }

  text
}

fn table_rows(legs: [Leg], cuts: [Cut], tensions: [Tension]) -> List<List<Text>> {
  require cuts.size == legs.size and tensions.size == legs.size
  claim is_table_for(result, legs, cuts)

  var rows: List<List<Text>> = [["From", "To", "Cut", "Span", "First end", "Second end", "Pull"]]
  for index, leg in legs { rows.push(row(leg, cuts[index], tensions[index])) }

  rows
}

fn row(leg: Leg, cut: Cut, tension: Tension) -> List<Text> {
  claim is_row_for(result, leg, cut)

  [
    leg.first.point.name,
    leg.second.point.name,
    cut.length.text(),
    cut.span.text(),
    allowance(leg.first),
    allowance(leg.second),
    percentage(tension),
  ]
}

fn allowance(end: End) -> Text { "+{end.tie.allowance} {end.tie.name}" }

fn percentage(tension: Tension) -> Text {
  "{if tension.is_unique { "" } else { "~" }}{tenths(tension.percent())}%"
}

// Writes a positive number, which is never shown as zero.
fn tenths(number: F64) -> Text {
  if number < 0.1 { "<0.1" } else { number.to_fixed(1) }
}

pub fn mistake(found: Mistake) -> Text {
  if found.line is some(line) { "line {line}: {found.message}" } else { found.message }
}

pub fn fault(found: Fault) -> Text {
  why = match found.reason {
    :dead_end => "no leg leads on from it toward the kite"
    :idle_legs(idle) =>
      "its other legs take all the pull, so {legs_to(found.fork, idle)} would be slack"
    :stayed(stay) => "{legs_to(found.fork, [stay.leg])} pulls back against"
      + " {legs_to(found.fork, stay.opponents())}, so the line can't keep them all taut"
    :drifts(drift) => {
      effect = if drift.slack_legs.is_empty() {
        "swing toward {drift.heading()}"
      } else {
        "move toward {drift.heading()}, and {legs_to(found.fork, drift.slack_legs)} would go slack"
      }

      "the pull is {tenths(drift.degrees)} degrees outside what its legs can hold, so it would {effect}"
    }
    :overloaded(legs) =>
      "{legs_to(found.fork, legs)} would carry more than 100 times the flying line's pull"
  }

  "knot {found.fork.knot.name} fails: {why}"
}

fn legs_to(fork: Fork, branches: [Size]) -> Text {
  names = branches.map(index => fork.branches[index].far_end.name)
  last = names.last() else panic("a fault names at least one leg")
  if names.size == 1 { return "the leg to {last}" }
  "the legs to {names[..names.size - 1].join(", ")} and {last}"
}
