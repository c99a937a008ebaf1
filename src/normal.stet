// Which way a triangle faces, however thin, large or small it is.
import math
import vectors { vec3 }
import ./mesh { Point }

// Returns the unit normal by the right-hand rule, or 0 0 0 if the corners are exactly in line.
pub fn of(corners: [Point; 3]) -> Point {
  [a, b, c] = rescaled(corners)
  area = vec3(
    twice_area([a.y, b.y, c.y], [a.z, b.z, c.z]),
    twice_area([a.z, b.z, c.z], [a.x, b.x, c.x]),
    twice_area([a.x, b.x, c.x], [a.y, b.y, c.y]),
  )

  // Dividing first keeps the squares from overflowing, or from vanishing.
  largest = area.max_abs_component()
  if largest == 0.0 { Point.zero() } else { (area / largest).normalize_or_zero() }
}

// Scaling by a power of two changes no digits. Near 2^500, products are as large as they can safely
// be, which leaves the most room for small ones.
fn rescaled(corners: [Point; 3]) -> [Point; 3] {
  [a, b, c] = corners
  (_, exponent) = a.abs().max(b.abs()).max(c.abs()).max_abs_component().frexp()
  power = 500 - exponent
  [a.map(x => x.ldexp(power)), b.map(x => x.ldexp(power)), c.map(x => x.ldexp(power))]
}

// The signed area of a flat triangle, doubled. It's rounded just once, since a sliver's area can be
// smaller than the error in a plain cross product.
fn twice_area(u: [F64; 3], v: [F64; 3]) -> F64 {
  math.exact_dot([u[0], u[1], u[2], -u[1], -u[2], -u[0]], [v[1], v[2], v[0], v[0], v[1], v[2]])
}
