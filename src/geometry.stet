// Positions and directions, in whole micrometres. Whole numbers make every test of a sign exact, so
// rounding can't favor one side of a bridle over the other.
//
// x runs across the kite, y along its spine toward the nose, and z out toward the flyer.
import vectors { Vec3 }

pub const micrometres_per_mm = 1000

// A point can be up to 100 m from the origin on each axis, so that the products below fit.
pub const max_coordinate = 100_000_000
const max_offset = 2 * max_coordinate
const max_component = 2 * max_offset * max_offset

pub type Coordinate = Int where -max_coordinate <= it <= max_coordinate
pub data Point { x: Coordinate, y: Coordinate, z: Coordinate }

// How far a placed knot goes, in micrometres.
pub type Length = Int where 1 <= it <= max_coordinate

// A length of cord in millimetres, to a tenth.
pub type Millimetres = Decimal(1)

type Component = Int where -max_component <= it <= max_component
pub data Vector { x: Component, y: Component, z: Component }

// A vector that's small enough to run from one point to another.
pub type Offset = Vector
  where -max_offset <= it.x <= max_offset
    and -max_offset <= it.y <= max_offset
    and -max_offset <= it.z <= max_offset

pub spec fn are_opposite(a: Point, b: Point) -> Bool { a.x == -b.x and a.y == b.y and a.z == b.z }

// Returns the point's mirror image, on the other side of the spine.
pub fn Point.mirrored(self) -> Point { Point { ..self, x: -@x } }

pub fn Point.offset_to(self, other: Point) -> Offset {
  Vector { x: other.x - @x, y: other.y - @y, z: other.z - @z }
}

pub spec fn squared_distance(a: Point, b: Point) -> Int {
  (a.x - b.x) * (a.x - b.x) + (a.y - b.y) * (a.y - b.y) + (a.z - b.z) * (a.z - b.z)
}

// Whether `length` is the distance from `a` to `b`, to the nearest tenth of a millimetre.
pub spec fn is_distance(length: Millimetres, a: Point, b: Point) -> Bool {
  low = max(length.units * 100 - 50, 0)
  high = length.units * 100 + 50
  length.units >= 0 and low * low <= squared_distance(a, b) < high * high
}

pub fn Point.distance_to(self, other: Point) -> Millimetres {
  claim is_distance(result, self, other)

  offset = @offset_to(other)
  micrometres = Int(dot(offset, offset)).isqrt()
  Millimetres.units((micrometres + 50) / 100)
}

pub fn dot(a: Vector, b: Vector) -> i128 { i128(a.x) * b.x + i128(a.y) * b.y + i128(a.z) * b.z }

pub fn cross(a: Offset, b: Offset) -> Vector {
  Vector { x: a.y * b.z - a.z * b.y, y: a.z * b.x - a.x * b.z, z: a.x * b.y - a.y * b.x }
}

// The signed volume that three offsets span, which is 0 if they lie in one plane.
pub fn volume(a: Offset, b: Offset, c: Offset) -> i128 { dot(a, cross(b, c)) }

pub fn Vector.is_zero(self) -> Bool { @x == 0 and @y == 0 and @z == 0 }

pub fn Vector.to_floats(self) -> Vec3<F64> { vectors.vec3(F64(@x), F64(@y), F64(@z)) }

// Whether `direction` is turned `degrees` from the nose toward the flyer, to eight decimal places.
pub spec fn is_line_direction(direction: Vector, degrees: F64) -> Bool {
  direction.x == 0
    and (degrees.to_radians().cos() * 1e8).round().to_int() == direction.y
    and (degrees.to_radians().sin() * 1e8).round().to_int() == direction.z
}

// Returns the direction from the tow knot to the flyer, for an angle from the nose in degrees.
pub fn line_direction(degrees: F64) -> Offset {
  require 0.0 < degrees < 180.0
  claim is_line_direction(result, degrees)

  radians = degrees.to_radians()
  Vector { x: 0, y: to_coordinate(radians.cos()), z: to_coordinate(radians.sin()) }
}

fn to_coordinate(fraction: F64) -> Coordinate {
  (fraction * F64(max_coordinate)).round().to_int(-max_coordinate, max_coordinate)
    else panic("a sine or cosine is between -1 and 1")
}
