// Builds a plan at another size, by multiplying the positions in its file as its maker would.
import ./geometry { Coordinate, Point, are_opposite }
import ./reading { is_multiple }
import ./statements { Mistake, NamedPoint, Scale, Statement }

// Returns 1 if the file has no `scale` line. The lookup module refuses a second one.
pub fn scale_of(file: [(Int, Statement)]) -> Scale {
  claim reading.is_scale_of(result, file)

  for (_, statement) in file {
    if statement is :scale(scale) { return scale }
  }

  1
}

// Multiplies the position on each `attach` and `knot` line.
pub fn scale_points(take file: List<(Int, Statement)>, scale: Scale) -> List<(Int, Statement)> {
  claim if succeeds { reading.has_points_scaled(result, old file, scale) }

  is_mirrored = file.any(entry => entry.1 is :mirror)
  for edit entry in file {
    :point(point) = entry.1 else continue
    position = scale_position(point.position, scale) else {
      message = "{point.name} is more than 100000 mm from the origin on one axis"
      fail Mistake { line: entry.0, message }
    }

    if is_mirrored and point.position.x != 0 and position.x == 0 {
      message = "{point.name} shrinks to x = 0, where it would lose its image"
      fail Mistake { line: entry.0, message }
    }

    entry.1 = :point(NamedPoint { ..point, position })
  }

  file
}

// Returns none if the point ends up beyond the limit on positions.
fn scale_position(point: Point, scale: Scale) -> Point? {
  claim every scaled: Point { (result == scaled) == is_multiple(scaled, point, scale) }

  Point {
    x: try scale_coordinate(point.x, scale),
    y: try scale_coordinate(point.y, scale),
    z: try scale_coordinate(point.z, scale),
  }
}

// Halves go away from zero, which treats both sides of the kite alike.
fn scale_coordinate(coordinate: Coordinate, scale: Scale) -> Coordinate? {
  Coordinate.of(try coordinate.mul_div(scale.units, 1000, :half_up))
}

// Rounding never makes a kite lopsided.
pub proof fn images_stay_opposite(a: Point, b: Point, scale: Scale) {
  require are_opposite(a, b)
  claim if scale_position(a, scale) is some(scaled) {
    scale_position(b, scale) is some(image) and are_opposite(scaled, image)
  }
}

// Names the scale, in the title or a message.
pub fn at_scale(scale: Scale) -> Text { "at scale {scale.text().without_trailing_zeros()}" }
