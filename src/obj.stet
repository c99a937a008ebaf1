// Reads and writes Wavefront OBJ files. Only the vertices and the faces are kept.
import ./mesh {
  Mesh, Point, Problem, Triangle, Unreadable, corners_exist, each_line, max_count, parse_point,
}

// These statements don't affect the shape of the triangles.
const ignored: List<Text> = ["vn", "vt", "vp", "g", "o", "s", "l", "p", "usemtl", "mtllib"]

pub fn parse(input: [u8]) -> Mesh fails Unreadable {
  claim if succeeds { result.is_valid() }

  var vertices = List<Point>(), triangles = List<Triangle>()
  each_line(input, line => parse_line(line, edit vertices, edit triangles))
  Mesh { vertices, triangles }
}

fn parse_line(line: [u8], edit vertices: List<Point>, edit triangles: List<Triangle>) {
  proved require vertices.size <= max_count and triangles.size <= max_count
  proved require corners_exist(triangles, vertices.size)
  claim vertices.size <= max_count and triangles.size <= max_count
  claim corners_exist(triangles, vertices.size)

  var words = line.cut('#').0.words()
  keyword = words.next() else return
  if keyword == "v" {
    if vertices.size >= max_count { fail Problem.too_large }

    // A weight or a color may follow the coordinates.
    vertices.push(parse_point(words.next(), words.next(), words.next()))
  } else if keyword == "f" {
    if triangles.size >= max_count { fail Problem.too_large }
    var triangle = [u32(0); 3]
    for k in 0..3 { triangle[k] = corner(words.next(), vertices.size) }
    if words.next() is not none { fail Problem.not_a_triangle }
    triangles.push(triangle)
  } else if not ignored.any(word => word.bytes == keyword) {
    fail Problem.unknown_line
  }
}

// Reads a corner such as 7, 7/2/5 or -1. A negative number counts back from the latest vertex.
fn corner(word: [u8]?, vertex_count: Size) -> u32 {
  text = word else fail Problem.not_a_triangle
  number = text.cut('/').0.to_int() else fail Problem.bad_corner
  if number == 0 or not -vertex_count <= number <= vertex_count { fail Problem.bad_corner }
  u32(if number > 0 { number - 1 } else { vertex_count + number })
}

// Each coordinate has enough digits to be read back exactly, so printing adds no error.
pub fn format(mesh: Mesh) -> Text {
  proved require mesh.is_valid()
  claim never panics

  var text = ""
  for vertex in mesh.vertices { text.add("v {vertex.x} {vertex.y} {vertex.z}\n") }
  for [a, b, c] in mesh.triangles { text.add("f {a + 1} {b + 1} {c + 1}\n") }
  text
}
