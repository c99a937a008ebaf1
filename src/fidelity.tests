import vectors { vec3 }
import ./names { Names }

const original = Mesh {
  vertices: [vec3(0.0, 0.0, 0.0), vec3(9.0, 0.0, 0.0), vec3(0.0, 9.0, 0.0)],
  triangles: [[0, 1, 2]],
}

fn with_last_vertex_moved(by: Point) -> Mesh {
  var moved = copy original
  moved.vertices[2] += by
  moved
}

test "the tolerance is a straight-line distance" {
  expect is_faithful(original, with_last_vertex_moved(vec3(0.0, 0.0, 0.5)), 0.5)
  expect not is_faithful(original, with_last_vertex_moved(vec3(0.3, 0.3, 0.3)), 0.5)
  expect not is_faithful(original, with_last_vertex_moved(vec3(F64.nan(), 0.0, 0.0)), 0.5)
  expect not is_faithful(original, with_last_vertex_moved(vec3(1e-200, 0.0, 0.0)), 1e-201)
}

test "a changed triangle or a lost vertex isn't faithful" {
  expect not is_faithful(original, Mesh { ..original, triangles: [[1, 2, 0]] }, 0.5)
  expect not is_faithful(original, Mesh { ..original, triangles: [] }, 0.5)
  expect not is_faithful(original, Mesh { ..original, vertices: original.vertices[..2] }, 0.5)
}

test "a lost or changed name isn't faithful" {
  named = Mesh { ..original, names: Names { spellings: [[], ['a']], labels: [[1, 0, 0]] } }
  var changed = copy named
  changed.names.labels[0] = [0, 1, 0]
  expect is_faithful(named, named, 0.5)
  expect not is_faithful(named, original, 0.5) and not is_faithful(named, changed, 0.5)
}

test "copies of a vertex that come apart aren't faithful, though each is within tolerance" {
  copy_of_first = vec3(each(0.0, -0.0), 0.0, 0.0)
  seamed = Mesh { ..original, vertices: original.vertices + [copy_of_first] }
  var moved = copy seamed
  moved.vertices[3].z = 0.001
  expect not is_faithful(seamed, moved, 0.5)
  moved.vertices[0].z = 0.001
  expect is_faithful(seamed, moved, 0.5)
}

type Place = Int where -1 <= it <= 1

test "cracks are found as by comparing every pair" (moves: List<(Place, Place, Place)>) {
  was = moves.map(((x, y, _)) => vec3(F64(x), F64(y), 0.0))
  now = moves.map(((x, _, z)) => vec3(F64(x), 0.0, F64(z.abs())))
  is_cracked = any i in 0..was.size {
    any j in 0..i { was[i] == was[j] and now[i] != now[j] }
  }

  expect has_no_cracks(was, now) == not is_cracked
}
