// Describes what would happen to a knot whose legs can't hold the pull. The balance module has
// already decided, so this only words the explanation. Its products are still worked out in whole
// numbers, since for cords that are in line or in one plane, a float's would be just rounding
// error.
import vectors { Vec3 }
import ./geometry { Offset, Vector, cross, dot }
import ./support { tolerance }

type Direction = Vec3<F64>

pub data Drift {
  degrees: F64,            // from the pull to the nearest one that the legs could hold
  movement: Vec3<F64>,     // the direction that the knot would start to move in
  slack_legs: List<Size>,  // none if it would only swing on them
}

// How far the pull is from what one or two legs could hold, and which way the rest of it points.
data Miss { radians: F64, movement: Direction }

// As the pull is outside what the legs can hold, the nearest that they can is along one leg or
// between two.
pub fn predict(pull: Offset, legs: [Offset]) -> Drift {
  require legs.size > 0

  var nearest = miss_by_one(pull, legs[0])
  for index, leg in legs {
    nearest = nearer(nearest, miss_by_one(pull, leg))
    for other in legs[..index] {
      if miss_by_two(pull, leg, other) is some(miss) { nearest = nearer(nearest, miss) }
    }
  }

  var slack_legs = List<Size>()
  for index, leg in legs {
    if direction(leg).dot(nearest.movement) > 1.0 / F64(tolerance) { slack_legs.push(index) }
  }

  Drift { degrees: nearest.radians.to_degrees(), movement: nearest.movement, slack_legs }
}

fn direction(vector: Vector) -> Direction {
  vector.to_floats().normalize() else panic("only a vector with some length has a direction")
}

fn nearer(a: Miss, b: Miss) -> Miss {
  if b.radians < a.radians { b } else { a }
}

fn miss_by_one(pull: Offset, leg: Offset) -> Miss {
  (along, axis) = (-dot(pull, leg), cross(leg, pull).to_floats())
  movement = if along > 0 {
    axis.cross(leg.to_floats()).normalize()
      else panic("a leg that's in line with the pull holds it")
  } else {
    direction(pull)
  }

  Miss { radians: axis.length().atan2(F64(along)), movement }
}

// Returns none unless the two legs can hold the part of the pull that's in their plane.
fn miss_by_two(pull: Offset, a: Offset, b: Offset) -> Miss? {
  normal = cross(a, b)
  if dot(cross(pull, b), normal) >= 0 or dot(cross(a, pull), normal) >= 0 { return none }
  across = F64(dot(pull, normal))
  within = pull.to_floats().cross(normal.to_floats()).length()
  movement = direction(normal).scale(if across < 0.0 { -1.0 } else { 1.0 })
  Miss { radians: across.abs().atan2(within), movement }
}

// Writes the direction as in (0, 0.6, -0.8).
pub fn Drift.heading(self) -> Text {
  parts = [@movement.x, @movement.y, @movement.z].map(part => {
    rounded = (part * 100.0).round() / 100.0
    if rounded == 0.0 { "0" } else { "{rounded}" }
  })

  "({parts.join(", ")})"
}
