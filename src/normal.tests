test "a normal follows the right-hand rule, in any units" {
  size = each(5e-324, 1e-200, 1.0, 1e200, F64.max_value())
  (x, y, z) = (vec3(size, 0.0, 0.0), vec3(0.0, size, 0.0), vec3(0.0, 0.0, size))
  expect of([Point.zero(), x, y]) == vec3(0.0, 0.0, 1.0)
  expect of([Point.zero(), y, x]) == vec3(0.0, 0.0, -1.0)
  expect of([-y, y, z]) == vec3(1.0, 0.0, 0.0)
  expect of([z, x, -x]) == vec3(0.0, 1.0, 0.0)
}

type Place = Int where -3 <= it <= 3

// These small whole numbers have an exact cross product, and moving them far away changes nothing.
test "a normal is the cross product, scaled to a length of 1" (places: [[Place; 3]; 3]) {
  [a, b, c] = places.map(([x, y, z]) => vec3(F64(x), F64(y), F64(z))) else panic("there are three")
  expected = (b - a).cross(c - a).normalize_or_zero()
  far = vec3(1e15, -3e15, 7e14) * each(0.0, 1.0)
  expect (of([a + far, b + far, c + far]) - expected).length() < 1e-15
}

test "corners that are in line have no normal, even if their differences would round" {
  along = vec3(1.0, 3.0, 5.0)
  expect of([along * 2.0.powi(-53), along, along * 7.0]) == Point.zero()
  expect of([along, along, vec3(0.1, 0.2, 0.7)]) == Point.zero()
  expect of([Point.zero(); 3]) == Point.zero()
}

test "a sliver has a normal, even if a plain cross product loses it" {
  [a, b, c] = [vec3(1e-30, 0.0, 0.0), vec3(1.0, 1.0, 0.0), vec3(2.0, 2.0, 0.0)]
  expect (b - a).cross(c - a) == Point.zero()
  expect of([a, b, c]) == vec3(0.0, 0.0, -1.0)
}
