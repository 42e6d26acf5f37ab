// Describes what would happen to a knot whose legs can't hold the pull. This only words the
// explanation, and the balance module has already decided, so floats are good enough.
import vectors { Vec3 }
import extra/space
import ./geometry { Offset }
import ./support { tolerance }

type Direction = Vec3<F64>

pub data Drift {
  degrees: F64,            // from the pull to the nearest one that the legs could hold
  movement: Vec3<F64>,     // the direction that the knot would start to move in
  slack_legs: List<Size>,  // none if it would only swing on them
}

pub fn predict(pull: Offset, legs: [Offset]) -> Drift {
  require legs.size > 0

  needed = direction(pull).scale(-1.0)
  directions = legs.map(direction)
  nearest = nearest_between(directions, needed)
  taken_up = nearest.scale(max(nearest.dot(needed), 0.0))
  movement = (taken_up - needed).normalize_or_zero()

  var slack_legs = List<Size>()
  for index, leg in directions {
    if leg.dot(movement) > 1.0 / F64(tolerance) { slack_legs.push(index) }
  }

  Drift { degrees: space.angle_between(needed, nearest).to_degrees(), movement, slack_legs }
}

fn direction(offset: Offset) -> Direction {
  offset.to_floats().normalize() else panic("a cord's ends are in different places")
}

// Returns the direction nearest to `needed` that the legs can pull in. As `needed` is outside their
// spread, that's along one leg or between two.
fn nearest_between(legs: [Direction], needed: Direction) -> Direction {
  var nearest = legs[0]
  for index, leg in legs {
    nearest = nearer(nearest, leg, needed)
    for other in legs[..index] {
      if between(leg, other, needed) is some(found) { nearest = nearer(nearest, found, needed) }
    }
  }

  nearest
}

fn nearer(a: Direction, b: Direction, needed: Direction) -> Direction {
  if (b - needed).length_squared() < (a - needed).length_squared() { b } else { a }
}

// Returns the direction of `needed` within the plane of `a` and `b`, if that lies between them.
fn between(a: Direction, b: Direction, needed: Direction) -> Direction? {
  normal = a.cross(b)
  a_weight = needed.cross(b).dot(normal)
  b_weight = a.cross(needed).dot(normal)
  if a_weight <= 0.0 or b_weight <= 0.0 { return none }
  (a.scale(a_weight) + b.scale(b_weight)).normalize()
}

// Writes the direction as in (0, 0.6, -0.8).
pub fn Drift.heading(self) -> Text {
  parts = [@movement.x, @movement.y, @movement.z].map(part => {
    rounded = (part * 100.0).round() / 100.0
    if rounded == 0.0 { "0" } else { "{rounded}" }
  })

  "({parts.join(", ")})"
}
