import ./lookup

// Each leg is two one-letter names. a to d are knots, with the line on a, and p to r are on the
// kite.
fn layout_of(legs: [Str]) -> Layout {
  var text = legs.map(leg => "leg {leg[..1]}:x {leg[1..]}:x\n").join("")
  for index, name in ["a", "b", "c", "d", "p", "q", "r"] {
    keyword = if index < 4 { "knot" } else { "attach" }
    if legs.any(leg => leg.contains(name)) { text += "{keyword} {name} 0 0 {index}\n" }
  }

  lookup.parse("{text}angle 90\nline a\nallowance x 0")
}

// Describes each fork as STEM>KNOT>BRANCHES.
fn forks_of(legs: [Str]) -> List<Text> {
  find_forks(layout_of(legs)).map(fork => {
    branches = fork.branches.map(branch => branch.far_end.name).join("")
    "{fork.stem?.far_end.name else "line"}>{fork.knot.name}>{branches}"
  })
}

test "forks run from the line to the kite, however the legs are written" {
  expect forks_of(["qc", "cb", "pa", "ba", "cr", "bq"]) == ["line>a>pb", "a>b>cq", "b>c>qr"]
}

expect forks_of(["ap", "ab"]) == ["line>a>pb", "a>b>"]

test "a loop of knots is refused" {
  expect forks_of(["ab", "ac", "bc", "bp", "cq"]) fails Mistake {
    line: some(3),
    message: "this leg closes a loop, giving knot c a second way to the flying line",
  }
}

test "the pull doesn't pass through the kite" {
  expect forks_of(["ap", "pb", "bq"]) fails Mistake {
    line: some(2),
    message: "this leg would hang slack, since no cord joins knot b to the flying line",
  }
}

test "in every small bridle that's accepted, each leg branches from exactly one knot" {
  possible = ["ab", "ca", "ad", "bc", "db", "cd", "bp", "qc", "dq"]
  var accepted = 0
  for choice in 0..(1 << possible.size) {
    var legs: List<Str> = ["ap"]
    for index, leg in possible {
      if ((choice >> index) & 1) == 1 { legs.push(leg) }
    }

    forks = find_forks(layout_of(legs)) catch _ { continue }
    accepted += 1
    branched = forks.flat_map(fork => fork.branches.map(branch => branch.leg))
    expect branched.sorted() == List.filled_by(legs.size, index => index)
    expect forks.map(fork => fork.knot.name).sorted().join("")
      == ["a", "b", "c", "d"].filter(knot => legs.any(leg => leg.contains(knot))).join("")
  }

  // There are n^(n-2) trees on n knots, and each knot but a may have a leg to the kite or not.
  expect accepted == 1 + 3 * 1 * 2 + 3 * 3 * 4 + 16 * 8
}

test "two knots in the same position each keep their own legs" {
  text =
    "angle 90\nline a\nallowance x 0\nknot a 0 0 9\nknot b 0 0 5\nknot c 0 0 5\nattach p 0 0 0\n"
      + "leg a:x b:x\nleg a:x c:x\nleg p:x c:x\nleg b:x p:x"
  expect find_forks(lookup.parse(text)).map(fork => fork.branches.map(branch => branch.leg))
    == [[0, 1], [3], [2]]
}
