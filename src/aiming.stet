// Works out where one placed knot goes, given its aim. The arithmetic is exact until the position
// is rounded, so the order in which legs are added up can't change it.
part proofs/aiming

import big { Integer }
import ./geometry { Coordinate, Length, Millimetres, Point }
import ./statements { Angle }

// A weighted average of points. It's kept as the sums of weight times position, and never divided.
pub data Aim { weight: Int = 0, x: i128 = 0, y: i128 = 0, z: i128 = 0 }

// The way from a point to an aim, times the aim's weight.
spec data Way { x: Int, y: Int, z: Int }

spec fn way_to(aim: Aim, start: Point) -> Way {
  Way {
    x: aim.x - aim.weight * start.x,
    y: aim.y - aim.weight * start.y,
    z: aim.z - aim.weight * start.z,
  }
}

spec fn squared(way: Way) -> Int { way.x * way.x + way.y * way.y + way.z * way.z }

pub spec fn reaches(length: Int, aim: Aim, start: Point) -> Bool {
  (length * aim.weight) * (length * aim.weight) >= squared(way_to(aim, start))
}

// Whether `position` is less than half a micrometre, on each axis, from the point that's `length`
// from `start` toward the aim.
pub spec fn is_toward(position: Point, aim: Aim, start: Point, length: Int) -> Bool {
  way = way_to(aim, start)
  is_nearest(position.x - start.x, length * way.x, squared(way))
    and is_nearest(position.y - start.y, length * way.y, squared(way))
    and is_nearest(position.z - start.z, length * way.z, squared(way))
}

// Whether `n` is less than a half from a / sqrt(b).
spec fn is_nearest(n: Int, a: Int, b: Int) -> Bool {
  size = if a < 0 { -n } else { n }
  size >= 0
    and (size == 0 or (2 * size - 1) * (2 * size - 1) * b < 4 * a * a)
    and 4 * a * a < (2 * size + 1) * (2 * size + 1) * b
}

// Whether `position` is `length` from the aim along the flying line, with halves rounded away from
// zero.
pub spec fn is_up_the_line(position: Point, aim: Aim, degrees: F64, length: Int) -> Bool {
  cosine = (degrees.to_radians().cos() * 1e15).round().to_int() else return false
  sine = (degrees.to_radians().sin() * 1e15).round().to_int() else return false
  is_shifted(position.x, aim.x, aim.weight, 0)
    and is_shifted(position.y, aim.y, aim.weight, length * cosine)
    and is_shifted(position.z, aim.z, aim.weight, length * sine)
}

// Whether `n` is sum / weight + shift / 10^15, rounded.
spec fn is_shifted(n: Int, sum: Int, weight: Int, shift: Int) -> Bool {
  scale = 1_000_000_000_000_000
  big.is_rounded_quotient(n, sum * scale + shift * weight, weight * scale, :half_up)
}

pub fn Aim.at(point: Point, weight: Int) -> Aim {
  Aim { weight, x: i128(weight) * point.x, y: i128(weight) * point.y, z: i128(weight) * point.z }
}

pub fn Aim.plus(self, other: Aim) -> Aim {
  Aim { weight: @weight + other.weight, x: @x + other.x, y: @y + other.y, z: @z + other.z }
}

// Returns the point that's `length` from `start`, straight toward the aim, or none if that would
// reach or pass it.
pub fn Aim.approach(self, start: Point, length: Length) -> Point? {
  require @weight > 0
  claim (result is none) == reaches(length, self, start)
  claim if result is some(position) { is_toward(position, self, start, length) }

  way = @seen_from(start)
  way_squared = way.squared_size()
  if square(i128(length) * @weight).compare(way_squared) >= 0 { return none }
  x = part_of(length, way.x, way_squared)
  y = part_of(length, way.y, way_squared)
  z = part_of(length, way.z, way_squared)
  proof never_half(x.abs(), length, way.x, way.y, way.z)
  proof never_half(y.abs(), length, way.y, way.x, way.z)
  proof never_half(z.abs(), length, way.z, way.x, way.y)
  Point { x: start.x + x, y: start.y + y, z: start.z + z }
}

pub fn Aim.distance_from(self, start: Point) -> Millimetres {
  require @weight > 0

  micrometres = root_of_ratio(@seen_from(start).squared_size(), square(@weight))
  Millimetres.units((micrometres + 50) / 100)
}

// Returns the point that's `length` from the aim along the flying line, or none if it's beyond the
// limit on positions.
pub fn Aim.up_the_line(self, angle: Angle, length: Length) -> Point? {
  require @weight > 0
  claim if result is some(position) { is_up_the_line(position, self, angle, length) }

  Point {
    x: try shifted(@x, @weight, length, 0),
    y: try shifted(@y, @weight, length, to_parts(angle.to_radians().cos())),
    z: try shifted(@z, @weight, length, to_parts(angle.to_radians().sin())),
  }
}

// Returns the same aim, with `start` as the origin.
fn Aim.seen_from(self, start: Point) -> Aim {
  origin = Aim.at(start, @weight)
  Aim { weight: @weight, x: @x - origin.x, y: @y - origin.y, z: @z - origin.z }
}

fn Aim.squared_size(self) -> Integer {
  claim result.value() == @x * @x + @y * @y + @z * @z

  square(@x).add(square(@y)).add(square(@z))
}

fn square(n: i128) -> Integer { Integer.from_i128(n).mul(Integer.from_i128(n)) }

// Returns length * component / sqrt(way_squared), to the nearest whole number. It's never half way
// between two, since in lowest terms a whole vector's length is odd if it's whole at all. So
// rounding this rounds the position too.
fn part_of(length: Length, component: i128, way_squared: Integer) -> Int {
  proved require way_squared.value() > 0
  claim if not is_half_under(result.abs(), length * component, way_squared.value()) {
    is_nearest(result, length * component, way_squared.value())
  }

  halves = root_of_ratio(square(component).mul_int(4 * length * length), way_squared)
  size = (halves + 1) / 2
  spec b = way_squared.value()
  prove if size > 0 { (2 * size - 1) * (2 * size - 1) * b <= halves * halves * b }
  prove (halves + 1) * (halves + 1) * b <= (2 * size + 1) * (2 * size + 1) * b
  if component < 0 { -size } else { size }
}

// Returns the square root of a / b, rounded down.
fn root_of_ratio(a: Integer, b: Integer) -> Int {
  claim if b.value() > 0 {
    result >= 0
      and result * result * b.value() <= a.value() < (result + 1) * (result + 1) * b.value()
  }

  ratio = a.div_rem_floor(b)?.quotient.to_int() else panic("a squared length fits in an Int")
  ratio.isqrt()
}

// A sine or cosine is taken to 15 places. That drops a float's error from those that are exactly 0,
// 1/2 or 1, which are the only ones that can put a knot half way between two positions.
const parts = 1_000_000_000_000_000

fn to_parts(fraction: F64) -> Int {
  (fraction * F64(parts)).round().to_int() else panic("a sine or cosine is between -1 and 1")
}

// Returns sum / weight + length * slope / parts, with halves rounded away from zero.
fn shifted(sum: i128, weight: Int, length: Length, slope: Int) -> Coordinate? {
  claim if weight > 0 and result is some(n) { is_shifted(n, sum, weight, length * slope) }

  shift = Integer.from_int(slope).mul_int(length).mul_int(weight)
  exact = Integer.from_i128(sum).mul_int(parts).add(shift)
  rounded = exact.div_rounded(Integer.from_int(weight).mul_int(parts), :half_up)
    else panic("an aim has some weight")
  Coordinate.of(try rounded.to_int())
}
