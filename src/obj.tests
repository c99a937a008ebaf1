import vectors { vec3 }
import ./names { Names }

const three_vertices = "v 0 0 0\nv 1 0 0\nv 0 1.5 -2e1\n"

test "reads vertices and faces, and passes over the rest" {
  mesh = parse(
    "# a part\r\nmtllib a.mtl\no part\nv 0 0 0 1\n\n  v\t1 0 0\r\nv 0 1.5 -2e1 # top\nvn 0 0 1\n"
      + "f 1/1/1 2//1 3\nf -1 -2 -3"
  )
  expect mesh.vertices == [vec3(0.0, 0.0, 0.0), vec3(1.0, 0.0, 0.0), vec3(0.0, 1.5, -20.0)]
  expect mesh.triangles == [[0, 1, 2], [2, 1, 0]]
}

fn problem_with(line: Str) -> Problem? {
  _ = parse(three_vertices + line) catch e {
    return if e.line == 4 { e.problem } else { none }
  }

  none
}

test problem_with {
  "v 1 2"                      => :bad_vertex
  "v 1 2 nan"                  => :bad_vertex
  "v 1 2 1e999"                => :bad_vertex
  "f 1 2"                      => :not_a_triangle
  "f 1 2 3 1"                  => :not_a_triangle
  "f 0 1 2"                    => :bad_corner
  "f 1 2 4"                    => :bad_corner
  "f 1 2 -4"                   => :bad_corner
  "f 1 2 -9223372036854775808" => :bad_corner
  "surf 0 1 0 1 1 2 3"         => :unknown_line
}

test "what's written reads back exactly" (x: F64, y: F64, z: F64) {
  vertex = vec3(x, y, z)
  if not vertex.is_finite() { return }
  mesh = Mesh { vertices: [vertex, vertex / 3.0], triangles: [[1, 0, 1]] }
  expect parse(format(mesh)) == mesh
}

// The lines that are written for these statements, apart from the vertices.
fn rewritten(statements: [u8]) -> List<u8> {
  format(parse(concat(["v 0 0 0\n", statements]))).replace("v 0 0 0\n", "")
}

test "no kind of name resets another, and only those that differ are written" {
  expect rewritten("usemtl m\ng g\no a\nf 1 1 1\no b\ng g\nf 1 1 1\nusemtl\no\nf 1 1 1\nf 1 1 1")
    == "o a\ng g\nusemtl m\nf 1 1 1\no b\nf 1 1 1\no\nusemtl\nf 1 1 1\nf 1 1 1\n"
}

test "a name is the rest of its line, byte for byte" {
  expect rewritten(" \to \t Stud  #2 \t\r\ng#a b\rf 1 1 1") == "o Stud  #2\ng #a b\nf 1 1 1\n"
  odd = concat(["usemtl ", [11, 0xff, 0, 12, 0xc3, 0xa0, '\\'], "\nf 1 1 1\n"])
  expect rewritten(odd) == odd
}

test "each distinct library is written first, in order" {
  mesh = parse("v 0 0 0\no a\nf 1 1 1\nmtllib b  c\nmtllib\nmtllib a\nmtllib  b  c \n")
  expect format(mesh) == "mtllib b  c\nmtllib a\nv 0 0 0\no a\nf 1 1 1\n"
  expect mesh.names.spellings.size == 3
}

test "names that no triangle has are dropped" {
  expect parse("v 0 0 0\no a\ng b\no\ng \nf 1 1 1\nusemtl c\n").names == Names {}
}
