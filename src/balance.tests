import ./geometry { Vector, toward }

const outward: Offset = Vector { x: 0, y: 0, z: 1000 }

fn verdict(pull: Offset, legs: [Offset]) -> Text {
  match judge(pull, legs) {
    :taut(tensions) => {
      shares = tensions.shares.map(share => share.to_fixed(4)).join(" ")
      if tensions.is_unique { shares } else { "{shares}, or others" }
    }
    :idle_legs(idle) => "idle {idle}"
    :stayed(stay) => "{stay.leg} against {stay.opponents()}"
    :unheld => "unheld"
  }
}

test "one, two and three legs have one answer" {
  expect verdict(outward, [toward(0, 0, -5)]) == "1.0000"
  expect verdict(outward, [toward(0, 3, -4), toward(0, -4, -3)]) == "0.8000 0.6000"
  expect verdict(outward, [toward(0, 4, -3), toward(1, -2, -2), toward(-1, -2, -2)])
    == "0.7143 0.4286 0.4286"
}

test "four legs, or three in a plane, share the pull in many ways" {
  pyramid = [toward(3, 0, -4), toward(-3, 0, -4), toward(0, 3, -4), toward(0, -3, -4)]
  expect verdict(outward, pyramid) == "0.3125 0.3125 0.3125 0.3125, or others"
  expect verdict(outward, [toward(0, 3, -4), toward(0, 0, -4), toward(0, -3, -4)])
    == "0.1563 0.7500 0.1563, or others"
}

test "a fan of legs that rounding has bent is still flat" {
  bend = each(-1, 0, 1)
  fan = [toward(0, 3000, -4000), toward(bend, 0, -4000), toward(each(-1, 0, 1), -3000, -4000)]
  expect judge(toward(each(-5, 0, 5), each(-200, 0, 1), 1000), fan) is :taut(_)
}

test "a leg with nothing to do is idle" {
  expect verdict(outward, [toward(0, 0, -4), toward(0, 3, -4)]) == "idle [1]"
  expect verdict(outward, [toward(3, 0, -4), toward(0, 3, -4), toward(-3, 0, -4), toward(1, 1, -4)])
    == "idle [1, 3]"
}

test "a leg has to take a thousandth of the pull" {
  legs = [toward(0, 0, -1), toward(0, -1, 0)]
  expect verdict(toward(0, 999, 1_000_000), legs) == "idle [1]"
  expect verdict(toward(0, 1001, 1_000_000), legs) == "1.0000 0.0010"
}

test "legs that could only pull against each other are idle" {
  expect verdict(outward, [toward(0, 0, -1), toward(1, 0, 0), toward(-1, 0, 0)]) == "idle [1, 2]"
}

test "a stay is refused even if it could help to hold the pull" {
  spar = [toward(3, 0, -4), toward(-3, 0, -4)]
  expect verdict(outward, spar + [toward(9, 0, 0), toward(-9, 0, 0)]) == "2 against [3]"
  expect verdict(outward, spar + [toward(9, 0, 2), toward(-9, 0, 2)]) == "2 against [0, 3]"
}

test "a leg may lean toward the pull if the others can't balance it" {
  expect verdict(outward, [toward(-3, 0, -4), toward(4, 0, 3)]) == "2.8571 2.1429"
}

test "a shallow tripod isn't taken for a flat knot with a stay" {
  tripod = [toward(0, 2000, -1), toward(2000, -1000, -1), toward(-2000, -1000, -1)]
  expect judge(toward(0, 1, 1), tripod) is :taut(_)
}

test "a pull that the legs can't reach is unheld" {
  expect verdict(outward, []) == "unheld"
  expect verdict(outward, [toward(0, 1, -4), toward(0, 3, -4)]) == "unheld"
  expect verdict(outward, [toward(0, 1, 0), toward(0, -1, 0)]) == "unheld"
}

// A model that looks at movements and not at forces. A knot is loose if it can move so that some
// cord goes slack or the flying line gains ground, while no cord stretches and the line loses none.
// The cords have components of at most 1, so the movements that matter have components of at
// most 2.
fn is_loose(cords: [Offset]) -> Bool {
  for x in -2..=2 {
    for y in -2..=2 {
      for z in -2..=2 {
        gains = cords.map(cord => cord.x * x + cord.y * y + cord.z * z)
        if gains.all(gain => gain >= 0) and gains.any(gain => gain > 0) { return true }
      }
    }
  }

  false
}

test "every small knot is accepted just if it isn't loose" {
  pull = toward(each(-1..=1), each(-1..=1), each(0..=1))
  if pull.is_zero() { return }
  for choice in 1..(1 << 9) {
    var legs = List<Offset>()
    for cell in 0..9 {
      if ((choice >> cell) & 1) == 1 { legs.push(toward(cell % 3 - 1, cell / 3 - 1, -1)) }
    }

    expect (judge(pull, legs) is :taut(_)) == not is_loose(legs + [pull])
  }
}

type Across = Int where -1000 <= it <= 1000
type Depth = Int where 100 <= it <= 1000
type Weight = Int where 1 <= it <= 3
data Pulling { x: Across, y: Across, depth: Depth, weight: Weight }

test "a knot that's built to balance is accepted, with tensions that cancel the pull" (
  first: Pulling,
  others: [Pulling?; 6],
) {
  pulling = [first] + others.filter_map(other => other)
  legs = pulling.map(leg => toward(leg.x, leg.y, -leg.depth))
  pull = toward(
    -pulling.sum(leg => leg.weight * leg.x),
    -pulling.sum(leg => leg.weight * leg.y),
    pulling.sum(leg => leg.weight * leg.depth),
  )

  :taut(tensions) = judge(pull, legs) else panic("the knot was refused")
  var net = pull.to_floats().normalize_or_zero()
  for index, share in tensions.shares {
    expect share > 0.0
    net = net + legs[index].to_floats().normalize_or_zero().scale(share)
  }

  expect net.length() <= 0.01
}

type Unit = Int where -1 <= it <= 1
data Cord { x: Unit, y: Unit, z: Unit }

// Whether one movement would slacken every leg, so that none can be pulling against the others.
fn all_lean_one_way(legs: [Offset]) -> Bool {
  for x in -5..=5 {
    for y in -5..=5 {
      for z in -5..=5 {
        if legs.all(leg => leg.x * x + leg.y * y + leg.z * z > 0) { return true }
      }
    }
  }

  false
}

test "with legs on any side, a knot is refused just if it's loose or has stays" (
  line: Cord,
  cords: [Cord; 6],
) {
  pull = toward(line.x, line.y, line.z)
  if pull.is_zero() { return }
  legs = cords.map(cord => toward(cord.x, cord.y, cord.z)).filter(leg => not leg.is_zero())
  for count in 1..=legs.size {
    some_legs = legs[..count]
    expect (judge(pull, some_legs) is :taut(_))
      == (not is_loose(some_legs + [pull]) and all_lean_one_way(some_legs))
  }
}

type Step = Int where -9 <= it <= 9
data Spoke { y: Step, z: Step, bend: Unit }

// A cord of a metre or more, which rounding may have moved out of the plane where x is 0.
fn Spoke.offset(self) -> Offset { toward(@bend, @y * 1_000_000, @z * 1_000_000) }

// The bends can make all the legs lean to one side, but the line doesn't pull that way.
test "legs that surround a flat knot are refused, however rounding has bent them" (
  line: Spoke,
  first: Spoke,
  second: Spoke,
  bend: Unit,
  others: [Spoke?; 3],
) {
  if first.y * second.z == first.z * second.y or (line.y == 0 and line.z == 0) { return }
  (a, b) = (first.offset(), second.offset())
  legs = others
    .filter_map(other => other)
    .filter(other => other.y != 0 or other.z != 0)
    .map(other => other.offset())
  expect judge(line.offset(), legs + [a, b, toward(bend, -a.y - b.y, -a.z - b.z)]) is not :taut(_)
}

type Stray = Int where -70 <= it <= 70
type Reach = Int where 1 <= it <= 1000
data Strand { x: Stray, y: Stray, z: Unit, reach: Reach }

// Each leg strays by less than 100 for every 10,000 or more that it goes away from the pull.
test "legs that are in line with the pull share it equally, wherever they stray" (
  line: Cord,
  pair: [Strand; 2],
  others: [Strand?; 4],
) {
  pull = toward(line.x * 10_000, line.y * 10_000, line.z * 10_000)
  if pull.is_zero() { return }
  legs = ([pair[0], pair[1]] + others.filter_map(other => other)).map(leg => {
    toward((leg.x - pull.x) * leg.reach, (leg.y - pull.y) * leg.reach, (leg.z - pull.z) * leg.reach)
  })

  share = (1.0 / F64(legs.size)).to_fixed(4)
  expect verdict(pull, legs) == "{List.filled(legs.size, share).join(" ")}, or others"
}

test "legs are in line only if each leads away from the pull, to within 1 in 100" {
  straight = toward(0, 0, -1)
  expect verdict(outward, [straight, toward(0, 10_000, -999_950)]) == "0.5000 0.5000, or others"
  expect verdict(outward, [straight, toward(0, 10_000, -999_949)]) == "idle [1]"
  expect verdict(outward, [straight, toward(0, 0, 1)]) == "idle [1]"
}

test "a lone leg that's in line takes just the part of the pull that lies along it" {
  :taut(tensions) = judge(outward, [toward(0, 1, -100)]) else panic("the knot was refused")
  expect tensions.is_unique and tensions.shares[0].to_fixed(5) == "0.99995"
}
