import vectors { vec3 }
import ./names { Names }

const original = Mesh {
  vertices: [vec3(0.0, 0.0, 0.0), vec3(9.0, 0.0, 0.0), vec3(0.0, 9.0, 0.0)],
  triangles: [[0, 1, 2]],
}

fn with_last_vertex_moved(by: Point) -> Mesh {
  var moved = copy original
  moved.vertices[2] += by
  moved
}

test "the tolerance is a straight-line distance" {
  expect is_faithful(original, with_last_vertex_moved(vec3(0.0, 0.0, 0.5)), 0.5)
  expect not is_faithful(original, with_last_vertex_moved(vec3(0.3, 0.3, 0.3)), 0.5)
  expect not is_faithful(original, with_last_vertex_moved(vec3(F64.nan(), 0.0, 0.0)), 0.5)
  expect not is_faithful(original, with_last_vertex_moved(vec3(1e-200, 0.0, 0.0)), 1e-201)
}

fn lone(x: F64) -> Mesh {
  Mesh { vertices: [vec3(x, 0.0, 0.0)], triangles: [[0, 0, 0]] }
}

// Near 100,000, a binary STL has only multiples of 1/128.
test "a vertex has to be within tolerance in a binary STL too, if it suits one" {
  expect suits_binary_stl(1.0, vec3(100_000.001_9, 0.0, 0.0))
  expect is_faithful(lone(100_000.999), lone(100_000.001_9), 1.0)
  expect not is_faithful(lone(100_001.001), lone(100_000.001_9), 1.0)

  expect not suits_binary_stl(1.0, vec3(100_000.002_1, 0.0, 0.0))
  expect is_faithful(lone(100_001.001), lone(100_000.002_1), 1.0)
}

test "a vertex that's too large or too small for 32-bit floats doesn't suit a binary STL" {
  size = each(1e-320, 1e-50, 1e39, 1e308)
  expect not suits_binary_stl(size, vec3(0.0, size, 0.0))
}

test "a changed triangle or a lost vertex isn't faithful" {
  expect not is_faithful(original, Mesh { ..original, triangles: [[1, 2, 0]] }, 0.5)
  expect not is_faithful(original, Mesh { ..original, triangles: [] }, 0.5)
  expect not is_faithful(original, Mesh { ..original, vertices: original.vertices[..2] }, 0.5)
}

test "a lost or changed name isn't faithful" {
  named = Mesh { ..original, names: Names { spellings: [[], ['a']], labels: [[1, 0, 0]] } }
  var changed = copy named
  changed.names.labels[0] = [0, 1, 0]
  expect is_faithful(named, named, 0.5)
  expect not is_faithful(named, original, 0.5) and not is_faithful(named, changed, 0.5)
}

test "copies of a vertex that come apart aren't faithful, though each is within tolerance" {
  copy_of_first = vec3(each(0.0, -0.0), 0.0, 0.0)
  seamed = Mesh { ..original, vertices: original.vertices + [copy_of_first] }
  var moved = copy seamed
  moved.vertices[3].z = 0.001
  expect not is_faithful(seamed, moved, 0.5)
  moved.vertices[0].z = 0.001
  expect is_faithful(seamed, moved, 0.5)
}

type Place = Int where -1 <= it <= 1

test "cracks are found as by comparing every pair" (moves: List<(Place, Place, Place)>) {
  was = moves.map(((x, y, _)) => vec3(F64(x), F64(y), 0.0))
  now = moves.map(((x, _, z)) => vec3(F64(x), 0.0, F64(z.abs())))
  is_cracked = any i in 0..was.size {
    any j in 0..i { was[i] == was[j] and now[i] != now[j] }
  }

  expect has_no_cracks(was, now) == not is_cracked
}
