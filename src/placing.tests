const ladder = """
  angle 90
  line tow
  allowance k 20
  attach a 0 400 0
  attach b 0 100 0
  attach c 0 -200 0
  attach d 0 -500 0
  load a 3
  place rear 350
  place mid 700
  place tow 1500
  leg tow:k a:k
  leg tow:k mid:k
  leg b:k mid:k
  leg mid:k rear:k
  leg rear:k c:k
  leg rear:k d:k
  """

// Returns each placed knot's name and position in micrometres, or else the mistake.
fn outcome(text: Str) -> Text {
  bridle = layout.parse(text) catch e { return "{e.line else 0}: {e.message}" }
  bridle.placed.map((name, at) => "{name} {at.x} {at.y} {at.z}").join(", ")
}

test "each knot is placed from the one before it" {
  expect outcome(ladder) == "rear 0 -162853 486896, mid 0 -37281 813594, tow 0 100000 1500000"
}

test "a fixed knot counts at its position, with the weight of all that's beyond it" {
  expect outcome(ladder.replace("place mid 700", "knot mid 60 -200 1000"))
    == "rear 39269 -251828 654480, tow 30000 100000 2000000"
}

test "a stand-in position never makes a leg of no length" {
  text = "angle 90\nline a\nallowance k 0\nplace a 9\nplace b 1\nattach p 0 0 0\n"
    + "attach q 0 0.001 0\nattach r 0 -0.001 0\nleg a:k b:k\nleg a:k p:k\nleg b:k q:k\nleg b:k r:k"
  expect outcome(text) == "a 0 0 9000, b 0 0 8000"
}

test "a length can't reach or pass the aim" {
  length = each("1529.706", "2000.000")
  expect outcome(ladder.replace("mid 700", "mid {length}"))
    == "10: knot mid can't be placed: a length of {length} mm reaches or passes its aim, which is 1529.7 mm from the knot before it"
  expect outcome(ladder.replace("mid 700", "mid 1529.705").replace("rear 350", "rear 1"))
    .starts_with("rear ")
}

test "a placed knot has to lead to the kite" {
  beyond = each("", "knot end 1 2 3\nleg stub:k end:k", "place end 5\nleg stub:k end:k")
  expect outcome("{ladder}\nplace stub 5\nleg mid:k stub:k\n{beyond}")
    == "18: knot stub can't be placed: it leads to no point on the kite"
}

test "a leg to a dead end weighs nothing" {
  expect outcome("{ladder}\nknot end 1 2 3\nleg mid:k end:k") == outcome(ladder)
}

test "a placed knot has to land within the limit on positions" {
  expect outcome(ladder.replace("tow 1500", "tow 100000").replace("a 0 400 0", "a 0 400 1"))
    == "11: knot tow can't be placed: it lands more than 100000 mm from the origin on one axis"
}

test "the old mistakes are the same for a placed knot as for a fixed one" {
  extra = each(
    "",
    "knot new 4 5 6",
    "place new 9",
    "attach new 4 5 6",
    "leg new:k new:k",
    "leg new:k a:k",
    "leg new:k nowhere:k",
    "leg new:k tow:hitch",
    "leg new:k tow:k\nleg tow:k new:k",
    "leg new:k tow:k\nleg new:k rear:k",
    "leg new:k tow:k\nleg new:k a:k\nload new 2",
  )
  complaint = outcome("{ladder}\nplace new 5\n{extra}")
  expect complaint.contains(": ") and complaint == outcome("{ladder}\nknot new 1 2 3\n{extra}")
}

test "a knot that lands on a point that it's tied to makes a leg of no length" {
  text = "angle 90\nline a\nallowance k 0\nplace a 5\nattach p 0 0 10\nattach q 0 0 0\n"
    + "leg a:k p:k\nleg a:k q:k"
  expect outcome(text) == "7: both ends of this leg are in the same place"
}
