// Why a step toward an aim never ends half way between two positions.
part of aiming

// Whether the size of a / sqrt(b) is just a half under `n`.
spec fn is_half_under(n: Int, a: Int, b: Int) -> Bool { (2 * n - 1) * (2 * n - 1) * b == 4 * a * a }

// Three squares add up to a multiple of 4 only if all are even, and then the vector can be halved.
proof fn never_half(n: Int, length: Int, x: Int, y: Int, z: Int) {
  require x * x + y * y + z * z > 0
  claim not is_half_under(n, length * x, x * x + y * y + z * z)
  decreases x * x + y * y + z * z

  (a, b, c) = (x.floor_div(2), y.floor_div(2), z.floor_div(2))
  (i, j, k) = (x - 2 * a, y - 2 * b, z - 2 * c)

  // A square is a multiple of 4, plus 1 if it's odd.
  fours = a * a + a * i + b * b + b * j + c * c + c * k
  prove x * x == 4 * (a * a + a * i) + i by { cases i == 0 }  // That holds for x.
  prove y * y == 4 * (b * b + b * j) + j by { cases j == 0 }  // The same goes for y and z.
  prove z * z == 4 * (c * c + c * k) + k by { cases k == 0 }  // So `sum` is 4 * fours + i + j + k.
  sum = x * x + y * y + z * z
  if i + j + k == 0 {
    never_half(n, length, a, b, c)
  } else {
    // This leaves 1, 2 or 3 over a multiple of 4.
    prove (2 * n - 1) * (2 * n - 1) * sum == 4 * ((n * n - n) * sum + fours) + i + j + k
  }
}
