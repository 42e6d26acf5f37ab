// Turns a file's text into the bridle that's to be built, or finds its first mistake. This module
// alone decides what's checked, at which size and in what order.
import ./branching { Fork, are_forks_of }
import ./cutting { Cut, is_cutting_list }
import ./geometry { Point }
import ./layout { Layout }
import ./lookup
import ./placing_spec
import ./placing
import ./reading { is_reading_once_scaled }
import ./scaling
import ./statements { Mistake, Scale, Statement }

// A bridle whose file has no mistakes. Its knots have yet to be judged.
pub type Bridle {
  pub readonly layout: Layout,
  pub readonly forks: List<Fork>,
  pub readonly cuts: List<Cut>,
  pub readonly scale: Scale,

  // Where each `place` line's knot went, in their order. Only these stay at the plan's size.
  pub readonly placed: Map<Text, Point>,
}
  claim are_forks_of(@forks, @layout)
  claim is_cutting_list(@cuts, @layout.legs)

// Looks for mistakes in this order:
// 1. In each line by itself.
// 2. In placing the knots, if there are `place` lines. Placing has to look up the names and follow
//    the cords, so it meets those mistakes before any in where a knot lands.
// 3. In the plan at its own size, by all the checks of `assemble`.
// 4. In scaling the points, and then by those same checks at the new size.
pub fn Bridle.parse(text: Str) -> Bridle {
  claim if succeeds {
    statements.parse(text) returns file
      and is_reading_once_scaled(result.layout, file, result.placed, result.scale)
      and placing_spec.is_placement_for(result.placed, file)
  }

  file = statements.parse(text)
  placed = placing.place_knots(file)
  scale = scaling.scale_of(file)
  plan = placing.fix_knots(file, placed)
  (layout, forks, cuts) = if scale == 1 { assemble(plan) } else { assemble_scaled(plan, scale) }
  Bridle { layout, forks, cuts, scale, placed }
}

// Runs every check that a bridle has to pass at both sizes, so a new one belongs here.
fn assemble(take file: List<(Int, Statement)>) -> (Layout, List<Fork>, List<Cut>) {
  // Nothing is missing, repeated or unused, and each leg can be pulled.
  layout = lookup.layout_of(file)
  forks = branching.find_forks(layout)  // The cords reach every knot, and make no loop.
  cuts = cutting.cut_legs(layout.legs)  // Mirror images come out the same length.
  (layout, forks, cuts)
}

// The plan is checked at its own size first. So shrinking can't hide a mistake in it, and any
// that's found after that is due to the scale.
fn assemble_scaled(
  take plan: List<(Int, Statement)>,
  scale: Scale,
) -> (Layout, List<Fork>, List<Cut>) {
  _ = assemble(plan)
  assemble(scaling.scale_points(plan, scale)) catch mistake {
    fail Mistake { ..mistake, message: "{scaling.at_scale(scale)}, {mistake.message}" }
  }
}
