// Reads and writes Wavefront OBJ files. Only the vertices, the faces and their names are kept.
import ./mesh {
  Mesh, Point, Problem, Triangle, Unreadable, corners_exist, each_line, max_count, parse_point,
}
import ./names { Kind, Name, Namer, unnamed }

// These statements don't affect the shape of the triangles.
const ignored: List<Text> = ["vn", "vt", "vp", "s", "l", "p"]

table keyword_of(kind: Kind) -> Str {
  :object   => "o"
  :group    => "g"
  :material => "usemtl"
}

pub fn parse(input: [u8]) -> Mesh fails Unreadable {
  claim if succeeds { result.is_valid() }

  var vertices = List<Point>(), triangles = List<Triangle>(), namer = Namer()
  each_line(input, line => parse_line(line, edit vertices, edit triangles, edit namer))
  Mesh { vertices, triangles, names: namer.finish() }
}

fn parse_line(
  line: [u8],
  edit vertices: List<Point>,
  edit triangles: List<Triangle>,
  edit namer: Namer,
) {
  proved require vertices.size <= max_count and triangles.size <= max_count
  proved require corners_exist(triangles, vertices.size) and namer.labels.size == triangles.size
  claim vertices.size <= max_count and triangles.size <= max_count
  claim corners_exist(triangles, vertices.size) and namer.labels.size == triangles.size

  var words = line.cut('#').0.words()
  keyword = words.next() else return
  if keyword == "v" {
    if vertices.size >= max_count { fail Problem.too_large }

    // A weight or a color may follow the coordinates.
    vertices.push(parse_point(words.next(), words.next(), words.next()))
  } else if keyword == "f" {
    if triangles.size >= max_count { fail Problem.too_large }
    var triangle = [u32(0); 3]
    for k in 0..3 { triangle[k] = corner(words.next(), vertices.size) }
    if words.next() is not none { fail Problem.not_a_triangle }
    triangles.push(triangle)
    namer.add_triangle()
  } else if Kind.all.first_where(kind => keyword_of(kind).bytes == keyword) is some(kind) {
    namer.set(kind, name_after(keyword, line))
  } else if keyword == "mtllib" {
    namer.add_library(name_after(keyword, line))
  } else if not ignored.any(word => word.bytes == keyword) {
    fail Problem.unknown_line
  }
}

// A # doesn't start a comment here.
fn name_after(keyword: [u8], line: [u8]) -> Name { copy line.trim_start()[keyword.size..].trim() }

// Reads a corner such as 7, 7/2/5 or -1. A negative number counts back from the latest vertex.
fn corner(word: [u8]?, vertex_count: Size) -> u32 {
  text = word else fail Problem.not_a_triangle
  number = text.cut('/').0.to_int() else fail Problem.bad_corner
  if number == 0 or not -vertex_count <= number <= vertex_count { fail Problem.bad_corner }
  u32(if number > 0 { number - 1 } else { vertex_count + number })
}

// Each coordinate has enough digits to be read back exactly, so printing adds no error.
pub fn format(mesh: Mesh) -> List<u8> {
  proved require mesh.is_valid()
  claim never panics

  names = mesh.names
  var text = List<u8>(), previous = unnamed
  for library in names.libraries { add_name(edit text, "mtllib", names.spellings[library]) }
  for vertex in mesh.vertices { text.extend("v {vertex.x} {vertex.y} {vertex.z}\n") }
  for at, [a, b, c] in mesh.triangles {
    label = names.label(at)
    for kind in Kind.all {
      number = label[Int(kind)]
      if number != previous[Int(kind)] {
        add_name(edit text, keyword_of(kind), names.spellings[number])
      }
    }

    previous = label
    text.extend("f {a + 1} {b + 1} {c + 1}\n")
  }

  text
}

fn add_name(edit text: List<u8>, keyword: Str, name: Name) {
  // Whatever is in a name, it stays on its keyword's line, so it can't add a vertex or a face.
  spec start = old text.size + keyword.size
  claim text.size > start and text[..start] == old text + keyword.bytes
  claim text[text.size - 1] == '\n'
  claim every byte in text[start..text.size - 1] { byte != '\n' and byte != '\r' }

  text.extend(keyword)
  if not name.is_empty() { text.push(' ') }
  text.extend(name)
  text.push('\n')
}
