import vectors { vec3 }

const original = Mesh {
  vertices: [vec3(0.0, 0.0, 0.0), vec3(9.0, 0.0, 0.0), vec3(0.0, 9.0, 0.0)],
  triangles: [[0, 1, 2]],
}

fn with_last_vertex_moved(by: Point) -> Mesh {
  var moved = copy original
  moved.vertices[2] += by
  moved
}

test "the tolerance is a straight-line distance" {
  expect is_faithful(original, with_last_vertex_moved(vec3(0.0, 0.0, 0.5)), 0.5)
  expect not is_faithful(original, with_last_vertex_moved(vec3(0.3, 0.3, 0.3)), 0.5)
  expect not is_faithful(original, with_last_vertex_moved(vec3(F64.nan(), 0.0, 0.0)), 0.5)
  expect not is_faithful(original, with_last_vertex_moved(vec3(1e-200, 0.0, 0.0)), 1e-201)
}

test "a changed triangle or a lost vertex isn't faithful" {
  expect not is_faithful(original, Mesh { ..original, triangles: [[1, 2, 0]] }, 0.5)
  expect not is_faithful(original, Mesh { ..original, triangles: [] }, 0.5)
  expect not is_faithful(original, Mesh { ..original, vertices: original.vertices[..2] }, 0.5)
}
