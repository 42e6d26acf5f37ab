// Generates the legs of a bridle in which every knot balances.

pub type Lean = Int where -50 <= it <= 50

// Gives a point two more legs, which lean equally to either side of the cord that pulls on it.
pub data Sprout { parent: u8, x: Lean, y: Lean, allowance: u8, is_reversed: Bool }

// A point, and how far across and along the kite its leg has come. Every leg drops by 100 mm.
pub data Tip { x: Int, y: Int, z: Int, dx: Int, dy: Int, is_knot: Bool = false }

pub data Tree {
  text: Text,        // the file's lines for its points, legs and allowances
  cuts: List<Text>,  // each leg's span plus its two allowances
}

// The root is called p0.
pub fn grow(root: Tip, sprouts: [Sprout]) -> Tree {
  var tips: List<Tip> = [root]
  var text = "allowance base 7\n", cuts = List<Text>()
  for number, sprout in sprouts {
    parent = Int(sprout.parent) % tips.size
    tips[parent].is_knot = true
    text += "allowance t{number} {sprout.allowance}\n"
    for side in [-1, 1] {
      from = tips[parent]
      (dx, dy) = (from.dx + side * sprout.x, from.dy + side * sprout.y)
      (near, far) = ("p{parent}:base", "p{tips.size}:t{number}")
      text += if sprout.is_reversed { "leg {far} {near}\n" } else { "leg {near} {far}\n" }
      tips.push(Tip { x: from.x + dx, y: from.y + dy, z: from.z - 100, dx, dy })
      span = F64(dx * dx + dy * dy + 100 * 100).sqrt()
      cuts.push((span + 7.0 + F64(sprout.allowance)).to_fixed(1))
    }
  }

  for index, tip in tips {
    text += "{if tip.is_knot { "knot" } else { "attach" }} p{index} {tip.x} {tip.y} {tip.z}\n"
  }

  Tree { text, cuts }
}
