// Works out where one placed knot goes, given its aim. The arithmetic is exact until the position
// is rounded, so the order in which legs are added up can't change it.
import big { Integer }
import ./geometry { Coordinate, Length, Millimetres, Point }
import ./statements { Angle }

// A weighted average of points. It's kept as the sums of weight times position, and never divided.
pub data Aim { weight: Int = 0, x: i128 = 0, y: i128 = 0, z: i128 = 0 }

pub fn Aim.at(point: Point, weight: Int) -> Aim {
  Aim { weight, x: i128(weight) * point.x, y: i128(weight) * point.y, z: i128(weight) * point.z }
}

pub fn Aim.plus(self, other: Aim) -> Aim {
  Aim { weight: @weight + other.weight, x: @x + other.x, y: @y + other.y, z: @z + other.z }
}

// Returns the point that's `length` from `start`, straight toward the aim, or none if that would
// reach or pass it.
pub fn Aim.approach(self, start: Point, length: Length) -> Point? {
  require @weight > 0

  way = @seen_from(start)
  way_squared = way.squared_size()
  if square(i128(length) * @weight).compare(way_squared) >= 0 { return none }
  Point {
    x: start.x + part_of(length, way.x, way_squared),
    y: start.y + part_of(length, way.y, way_squared),
    z: start.z + part_of(length, way.z, way_squared),
  }
}

pub fn Aim.distance_from(self, start: Point) -> Millimetres {
  require @weight > 0

  micrometres = root_of_ratio(@seen_from(start).squared_size(), square(@weight))
  Millimetres.units((micrometres + 50) / 100)
}

// Returns the point that's `length` from the aim along the flying line, or none if it's beyond the
// limit on positions.
pub fn Aim.up_the_line(self, angle: Angle, length: Length) -> Point? {
  require @weight > 0

  Point {
    x: try shifted(@x, @weight, length, 0),
    y: try shifted(@y, @weight, length, to_parts(angle.to_radians().cos())),
    z: try shifted(@z, @weight, length, to_parts(angle.to_radians().sin())),
  }
}

// Returns the same aim, with `start` as the origin.
fn Aim.seen_from(self, start: Point) -> Aim {
  origin = Aim.at(start, @weight)
  Aim { weight: @weight, x: @x - origin.x, y: @y - origin.y, z: @z - origin.z }
}

fn Aim.squared_size(self) -> Integer { square(@x).add(square(@y)).add(square(@z)) }

fn square(n: i128) -> Integer { Integer.from_i128(n).mul(Integer.from_i128(n)) }

// Returns length * component / sqrt(way_squared), to the nearest whole number. It's never half way
// between two, since in lowest terms a whole vector's length is odd if it's whole at all. So
// rounding this rounds the position too.
fn part_of(length: Length, component: i128, way_squared: Integer) -> Int {
  halves = root_of_ratio(square(component).mul_int(4 * length * length), way_squared)
  size = (halves + 1) / 2
  if component < 0 { -size } else { size }
}

// Returns the square root of a / b, rounded down.
fn root_of_ratio(a: Integer, b: Integer) -> Int {
  ratio = a.div_rem_floor(b)?.quotient.to_int() else panic("a squared length fits in an Int")
  ratio.isqrt()
}

// A sine or cosine is taken to 15 places. That drops a float's error from those that are exactly 0,
// 1/2 or 1, which are the only ones that can put a knot half way between two positions.
const parts = 1_000_000_000_000_000

fn to_parts(fraction: F64) -> Int {
  (fraction * F64(parts)).round().to_int() else panic("a sine or cosine is between -1 and 1")
}

// Returns sum / weight + length * slope / parts, with halves rounded away from zero.
fn shifted(sum: i128, weight: Int, length: Length, slope: Int) -> Coordinate? {
  shift = Integer.from_int(slope).mul_int(length).mul_int(weight)
  exact = Integer.from_i128(sum).mul_int(parts).add(shift)
  rounded = exact.div_rounded(Integer.from_int(weight).mul_int(parts), :half_up)
    else panic("an aim has some weight")
  Coordinate.of(try rounded.to_int())
}
