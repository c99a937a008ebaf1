import vectors { vec3 }

// Checks the rules in plain arithmetic, and not by the program's own check.
fn expect_round_trip(mesh: Mesh, tolerance: Tolerance) {
  decoded = decode(encode(mesh, tolerance))
  expect decoded.triangles == mesh.triangles
  expect decoded.vertices.size == mesh.vertices.size

  var decoded_at = Map<Text, Point>()
  for i, was in mesh.vertices {
    now = decoded.vertices[i]
    expect (now.x - was.x).hypot(now.y - was.y).hypot(now.z - was.z) <= tolerance
    expect decoded_at.get_or_insert("{was.x} {was.y} {was.z}", now) == now
  }
}

// With so few places, vertices are often copies, and triangles often collapse or overlap.
type Place = Int where -2 <= it <= 2
type Corner = u32 where it < 10

test "any tangle of triangles comes back" (
  places: [(Place, Place, Place); 10],
  corners: List<[Corner; 3]>,
) {
  mesh = Mesh {
    vertices: places.map(((x, y, z)) => vec3(F64(x), F64(y), F64(z))),
    triangles: corners.map(([a, b, c]) => [u32(a), u32(b), u32(c)]),
  }

  expect_round_trip(mesh, each(1e-9, 0.01, 3.0))
}

test "any vertex and tolerance either work or are refused" (x: F64, y: F64, tolerance: Tolerance) {
  mesh = Mesh { vertices: [vec3(x, y, 0.0), vec3(y, 0.0, x)], triangles: [[0, 1, 1]] }
  is_refused = {
    _ = encode(mesh, tolerance)
    false
  } catch _ {
    true
  }

  if not is_refused { expect_round_trip(mesh, tolerance) }

  is_reasonable = [x, y].all(n => n.abs() / tolerance <= 1e12) and 1e-280 < tolerance < 1e280
  if is_reasonable { expect not is_refused }
}

test "a tolerance that floats can't meet is refused" {
  mesh = Mesh { vertices: [vec3(1000.0, 0.0, 0.0)], triangles: [[0, 0, 0]] }
  expect encode(mesh, 1e-12) fails OutOfReach { .. }
}
