import ./lookup

// The legs from the knot to `left` and `right` are mirror images, of 500 mm each.
fn cuts_of(legs: Str) -> List<Cut> {
  points = "knot tow 0 0 400\nattach left -300 0 0\nattach right 300 0 0"
  allowances = "allowance loop 40\nallowance bowline 75.5\nallowance sewn 0"
  cut_legs(lookup.parse("{legs}\n{points}\n{allowances}\nangle 90\nline tow").legs)
}

test "each end gets its own allowance, even where legs share a knot" {
  expect cuts_of("leg tow:loop left:bowline\nleg tow:loop right:bowline")
    == [Cut { span: 500.0, length: 615.5 }, Cut { span: 500.0, length: 615.5 }]
}

test "two ends that are tied the same way get an allowance each" {
  expect cuts_of("leg tow:loop left:loop\nleg right:loop tow:loop")[0].length == 580.0
}

test "mirror images can be tied differently if their allowances add up the same" {
  expect cuts_of("leg tow:loop left:sewn\nleg tow:sewn right:loop").all(cut => cut.length == 540.0)
}

test "mirror images that would come out different lengths are refused" {
  right_leg = each("leg tow:loop right:bowline", "leg right:bowline tow:loop")
  expect cuts_of("leg tow:loop left:loop\n{right_leg}") fails Mistake {
    line: some(1),
    message: "this leg mirrors the one on line 2, so they have to be the same length, but their allowances add up to 80.0 and 115.5 mm",
  }
}

test "legs that aren't mirror images can have any allowances" {
  legs = "leg tow:loop left:loop\nleg tow:loop right:loop\nleg tow:sewn nose:bowline"
  expect cuts_of("{legs}\nattach nose 0 300 0")[2] == Cut { span: 500.0, length: 575.5 }
}
