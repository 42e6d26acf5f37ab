import ./statements { Load }

fn point(x: Coordinate, y: Coordinate, z: Coordinate) -> Point { Point { x, y, z } }

const origin = Point { x: 0, y: 0, z: 0 }

fn midway(a: Point, b: Point) -> Aim { Aim.at(a, 1).plus(Aim.at(b, 1)) }

test "a knot goes straight toward the weighted average" {
  aim = Aim.at(point(0, 4000, 0), 3).plus(Aim.at(point(0, 0, -16_000), 1))
  expect aim.approach(origin, 500) == point(0, 300, -400)
  expect aim.approach(origin, 501) == point(0, 301, -401)
  expect aim.approach(origin, 1) == point(0, 1, -1)
}

test "a knot can't reach or pass its aim" {
  aim = Aim.at(point(0, 3000, 4000), 7)
  expect aim.approach(origin, 4999) == point(0, 2999, 3999)
  expect aim.approach(origin, each(5000, 5001)) is none
  expect Aim.at(origin, 1).approach(origin, 1) is none
}

test "an aim isn't rounded" {
  expect midway(point(0, 0, 10), point(0, 0, 11)).approach(origin, 10) == point(0, 0, 10)
  expect midway(point(0, 0, 10), point(0, 0, 11)).approach(origin, 11) is none
  expect midway(point(0, 0, 1049), point(0, 0, 1050)).distance_from(origin) == 1.0
  expect midway(point(0, 0, 1049), point(0, 0, 1051)).distance_from(origin) == 1.1
}

test "a position that's a hundred-millionth from a half is rounded the right way" {
  expect Aim.at(point(0, -21_460_000, 0), 1)
      .plus(Aim.at(origin, 84))
      .up_the_line(105.0, 3_000_003)?.y
    == -1_028_928
  expect Aim.at(point(0, 0, 2_300_000), 1).approach(point(0, 1_500_008, 4_898_090), 1)
    == point(0, 1_500_007, 4_898_089)
}

test "the flying line's knot leans toward the nose at less than 90 degrees" {
  aim = Aim.at(point(5, 6, 7), 2)
  expect aim.up_the_line(90.0, 1000) == point(5, 6, 1007)
  expect aim.up_the_line(135.0, 1000) == point(5, -701, 714)
  expect aim.up_the_line(80.0, 100_000_000) == point(5, 17_364_824, 98_480_782)
}

test "halves are rounded away from zero" {
  expect midway(origin, point(1, -1, -5)).up_the_line(90.0, 1) == point(1, -1, -2)
  expect midway(origin, point(-1, -1, 1)).up_the_line(90.0, 100_000_000 - 1)
    == point(-1, -1, 100_000_000)
  expect Aim.at(origin, 1).up_the_line(120.0, 1001) == point(0, -501, 867)
  expect Aim.at(point(0, -2000, 0), 1).up_the_line(60.0, 1001) == point(0, -1500, 867)
  expect Aim.at(origin, 1).up_the_line(each(30.0, 150.0), 1001)?.z == 501
}

test "the flying line's knot can land on the limit, but not beyond it" {
  expect Aim.at(origin, 1).up_the_line(90.0, 100_000_000) == point(0, 0, 100_000_000)
  expect midway(origin, point(0, 0, 1)).up_the_line(90.0, 100_000_000) is none
  expect Aim.at(point(0, -100_000_000, 0), 1).up_the_line(179.0, 1) is none
}

test "a knot is its length from the one before it, and the same in the mirror" (
  start: Point,
  ends: [(Point, Load); 3],
  length: Length,
) {
  var aim = Aim {}, image = Aim {}
  for (end, load) in ends {
    aim = aim.plus(Aim.at(end, load))
    image = image.plus(Aim.at(end.mirrored(), load))
  }

  knot = aim.approach(start, length)
  expect image.approach(start.mirrored(), length) == knot?.mirrored()
  if knot is some(position) {
    expect (start.offset_to(position).to_floats().length() - F64(length)).abs() < 0.87
  } else {
    expect aim.distance_from(start).units * 100 - 50 <= length
  }
}
