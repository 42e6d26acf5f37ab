pub fn toward(x: Int, y: Int, z: Int) -> Offset { Vector { x, y, z } }

const origin = Point { x: 0, y: 0, z: 0 }

test "a distance is rounded to the nearest tenth of a millimetre" {
  expect origin.distance_to(Point { x: 200_000, y: -300_000, z: 600_000 }) == 700.0
  expect origin.distance_to(Point { x: 1000, y: 1000, z: 0 }) == 1.4
  expect origin.distance_to(Point { x: 0, y: 0, z: 1049 }) == 1.0
  expect origin.distance_to(Point { x: 0, y: 0, z: 1050 }) == 1.1
  expect origin.distance_to(origin) == 0.0
}

test "the longest distance fits" {
  corner = Point { x: max_coordinate, y: max_coordinate, z: max_coordinate }
  opposite = Point { x: -max_coordinate, y: -max_coordinate, z: -max_coordinate }
  expect corner.distance_to(opposite) == 346_410.2
}

test "a distance is the same from either end, and in the mirror" (a: Point, b: Point) {
  expect a.distance_to(b) == b.distance_to(a)
  expect a.distance_to(b) == a.mirrored().distance_to(b.mirrored())
}

test "the line leans toward the nose at less than 90 degrees" {
  expect line_direction(60.0) == Vector { x: 0, y: 50_000_000, z: 86_602_540 }
  expect line_direction(90.0) == Vector { x: 0, y: 0, z: 100_000_000 }
  expect line_direction(135.0) == Vector { x: 0, y: -70_710_678, z: 70_710_678 }
}

// The proofs take sine and cosine on trust, so this goes back from the direction to the angle.
test "the line's direction has the angle that was asked for" {
  for tenths in 1..1800 {
    degrees = F64(tenths) / 10.0
    direction = line_direction(degrees)
    expect (F64(direction.z).atan2(F64(direction.y)).to_degrees() - degrees).abs() < 1e-6
  }
}

test "the line has a direction at the very ends of the angle's range" {
  expect line_direction(1e-300) == Vector { x: 0, y: 100_000_000, z: 0 }
  expect line_direction(179.99999999999997) == Vector { x: 0, y: -100_000_000, z: 0 }
}
