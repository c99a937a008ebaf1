import vectors { vec3 }

const three_vertices = "v 0 0 0\nv 1 0 0\nv 0 1.5 -2e1\n"

test "reads vertices and faces, and passes over the rest" {
  mesh = parse(
    "# a part\r\nmtllib a.mtl\no part\nv 0 0 0 1\n\n  v\t1 0 0\r\nv 0 1.5 -2e1 # top\nvn 0 0 1\n"
      + "f 1/1/1 2//1 3\nf -1 -2 -3"
  )
  expect mesh.vertices == [vec3(0.0, 0.0, 0.0), vec3(1.0, 0.0, 0.0), vec3(0.0, 1.5, -20.0)]
  expect mesh.triangles == [[0, 1, 2], [2, 1, 0]]
}

fn problem_with(line: Str) -> Problem? {
  _ = parse(three_vertices + line) catch e {
    return if e.line == 4 { e.problem } else { none }
  }

  none
}

test problem_with {
  "v 1 2"                      => :bad_vertex
  "v 1 2 nan"                  => :bad_vertex
  "v 1 2 1e999"                => :bad_vertex
  "f 1 2"                      => :not_a_triangle
  "f 1 2 3 1"                  => :not_a_triangle
  "f 0 1 2"                    => :bad_corner
  "f 1 2 4"                    => :bad_corner
  "f 1 2 -4"                   => :bad_corner
  "f 1 2 -9223372036854775808" => :bad_corner
  "surf 0 1 0 1 1 2 3"         => :unknown_line
}

test "what's written reads back exactly" (x: F64, y: F64, z: F64) {
  vertex = vec3(x, y, z)
  if not vertex.is_finite() { return }
  mesh = Mesh { vertices: [vertex, vertex / 3.0], triangles: [[1, 0, 1]] }
  expect parse(format(mesh)) == mesh
}
