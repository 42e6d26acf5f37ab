import ./report

const legs_first = """
  leg tow:loop nose:bowline
  leg tail:loop tow:bowline
  angle 90
  line tow
  allowance loop 40
  allowance bowline 75.5
  attach nose 0 300 0
  attach tail 0 -300 0
  knot tow 0 0 400
  """

// Reads a file that has no `place` or `scale` line, without following its cords.
pub fn parse(text: Str) -> Layout { layout_of(statements.parse(text)) }

fn complaint(text: Str) -> Text {
  _ = parse(text) catch e { return report.mistake(e) }
  "accepted"
}

fn complaint_with(extra_lines: Str) -> Text { complaint("{legs_first}\n{extra_lines}") }

test "names are looked up, even if they're given further down" {
  layout = parse(legs_first)
  expect layout.angle == 90.0 and layout.tow_knot.position.z == 400_000
  expect layout.legs.map(
    leg => (leg.line, leg.first.point.position.y, leg.first.tie.allowance.text())
  ) == [(1, 0, "40.0"), (2, -300_000, "40.0")]
  expect layout.legs.map(leg => (leg.second.point.position.y, leg.second.tie.allowance.text()))
    == [(300_000, "75.5"), (0, "75.5")]
}

test "the angle and the flying line are required" {
  expect complaint("") == "the file doesn't give the flying angle, as in \"angle 75\""
  expect complaint("angle 75")
    == "the file doesn't give where the flying line is tied, as in \"line tow\""
  expect complaint(legs_first.replace("line tow", "line nose"))
    == "line 4: the flying line has to be tied to a knot, and nose is on the kite"
}

test "nothing can be given twice" {
  expect complaint_with("angle 90") == "line 10: the angle is already given on line 3"
  expect complaint_with("line tow") == "line 10: the flying line is already given on line 4"
  expect complaint_with("allowance loop 1")
    == "line 10: the allowance for loop is already given on line 5"
  expect complaint_with("knot nose 1 2 3")
    == "line 10: a point called nose is already given on line 7"
  expect complaint_with("leg tow:loop nose:loop")
    == "line 10: a leg between tow and nose is already given on line 1"
  expect complaint_with("leg nose:loop tow:loop")
    == "line 10: a leg between nose and tow is already given on line 1"
}

test "an unknown name is refused" {
  expect complaint_with("leg tow:loop tip:loop") == "line 10: there's no point called tip"
  expect complaint_with("leg tow:hitch nose:loop") == "line 10: there's no allowance for hitch"
  expect complaint(legs_first.replace("line tow", "line toe"))
    == "line 4: there's no point called toe"
}

test "a leg that can't be pulled is refused" {
  expect complaint_with("leg tow:loop tow:loop")
    == "line 10: both ends of this leg are in the same place"
  expect complaint_with("knot twin 0 0 400\nleg tow:loop twin:loop")
    == "line 11: both ends of this leg are in the same place"
  expect complaint_with("leg nose:loop tail:loop")
    == "line 10: both ends of this leg are on the kite, so the line can't pull it"
}

test "every point needs a leg, but an allowance can be unused" {
  expect complaint_with("attach tip 300 0 0") == "line 10: no leg is tied to tip"
  expect complaint_with("allowance hitch 30") == "accepted"
}

// The legs that `extra_lines` add to a mirrored layout, with the x of each end.
fn mirrored_legs(extra_lines: Str) -> List<Text> {
  parse("{legs_first}\nmirror\n{extra_lines}").legs[2..].map(leg => {
    [leg.first, leg.second]
      .map(end => "{end.point.name}:{end.tie.name} {end.point.position.x}")
      .join(" ")
  })
}

test "mirror adds the image of each leg that's off the spine" {
  expect mirrored_legs("") == []
  expect mirrored_legs("attach tip 3 0 0\nleg tow:loop tip:bowline")
    == ["tow:loop 0 tip:bowline 3000", "tow:loop 0 tip':bowline -3000"]
}

test "a leg can cross the spine to an image" {
  expect mirrored_legs("attach tip 3 0 0\nknot k 1 0 9\nleg k:loop tip':bowline")
    == ["k:loop 1000 tip':bowline -3000", "k':loop -1000 tip:bowline 3000"]
  expect mirrored_legs("knot k 1 0 9\nleg k:loop k':loop") == ["k:loop 1000 k':loop -1000"]
}

test "a leg that's written on the far side gets its image too" {
  expect mirrored_legs("attach tip' 3 0 0\nleg tip'':bowline tow:loop")
    == ["tip'':bowline -3000 tow:loop 0", "tip':bowline 3000 tow:loop 0"]
}

test "mirror never doubles anything" {
  expect complaint_with("mirror\nmirror") == "line 11: \"mirror\" is already given on line 10"
  expect complaint_with("mirror\nattach tip -3 0 0")
    == "line 11: with \"mirror\", give only the half of the bridle where x is 0 or more"
  expect complaint_with("mirror\nattach tip' 0 0 0\nattach tip 3 0 0")
    == "line 12: a point called tip' is already given on line 11"
  expect complaint_with("mirror\nattach tip 3 0 0\nleg tow:loop tip:loop\nleg tow:loop tip':loop")
    == "line 13: a leg between tow and tip' is already given on line 12"
  expect complaint("{legs_first.replace("tow 0", "tow 1")}\nmirror")
    == "line 4: with \"mirror\", the flying line has to be tied at x = 0"
}

test "no line can be left out or repeated without a complaint" {
  lines = legs_first.lines()
  at = each(0..lines.size)
  expect complaint("{lines[..at].join("\n")}\n{lines[at + 1..].join("\n")}") != "accepted"
  expect complaint_with(lines[at]).ends_with(" is already given on line {at + 1}")
}

test "no line can have a word too many or too few" {
  lines = "{legs_first}\nmirror".lines().map(line => "{line}")
  at = each(0..lines.size)
  var changed = copy lines
  changed[at] = if each(true, false) { "{lines[at]} 1" } else { lines[at].cut_last(' ').0 }
  if changed != lines {
    expect complaint(changed.join("\n")).starts_with("line {at + 1}: expected ")
  }
}

test "a point on the kite can have one load" {
  expect parse("load nose 3\n{legs_first}").loads.map((point, load) => "{point} {load.value}")
    == ["nose 3"]
  expect complaint_with("load nose 3\nload nose 3")
    == "line 11: the load for nose is already given on line 10"
}

test "a knot, an image or an unknown name can't have a load" {
  name = each("tow", "tip'", "toe")
  expect complaint_with("load {name} 2\nmirror\nattach tip 3 0 0\nleg tow:loop tip:loop")
    == "line 10: {name} can't take a load, since no \"attach\" line names it"
}
