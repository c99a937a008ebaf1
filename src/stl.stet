// Reads and writes binary and text STL files. Corners that are read in the same place become one
// vertex.
import vectors { vec3 }
import ./mesh {
  Mesh, Point, Problem, Triangle, Unreadable, corners_exist, each_line, max_count, parse_point,
}
import ./names { Name, Namer, Names }
import ./normal
import ./weld { Welder }

const header_size = 84
const facet_size = 50  // A normal and three corners of 12 bytes each, and two spare bytes.

// A binary file has no signature, and may even begin with "solid" as a text one does.
pub fn is_binary(input: [u8]) -> Bool {
  input.le32(header_size - 4) is some(count) and input.size == header_size + facet_size * Int(count)
}

pub fn parse_binary(input: [u8]) -> Mesh fails Unreadable {
  claim if succeeds { result.is_valid() }

  var builder = Builder {}
  for facet in header_size..input.size by facet_size {
    for at in facet + 12..facet + 48 by 12 {
      corner = vec3(float_at(input, at), float_at(input, at + 4), float_at(input, at + 8))
      builder.add_corner(corner) catch problem { fail Unreadable { line: none, problem } }
    }

    builder.end_facet() catch problem { fail Unreadable { line: none, problem } }
  }

  builder.finish()
}

fn float_at(input: [u8], at: Int) -> F64 { F32.from_bits(input.load_le32(at)) }

pub fn parse_text(input: [u8]) -> Mesh fails Unreadable {
  claim if succeeds { result.is_valid() }

  var builder = Builder {}, is_complete = false, solid_count = 0
  each_line(input, line => {
    var words = line.words(), is_first = true
    while words.next() is some(word) {
      keyword = word.lower_ascii()
      is_complete = keyword == "endsolid"
      match keyword[..] {
        "solid" => {
          skip_name(edit words)
          builder.namer.set(:object, solid_name(line))
          solid_count += 1
        }
        "endsolid" => {
          skip_name(edit words)
          builder.namer.set(:object, [])
        }
        "vertex" => builder.add_corner(parse_point(words.next(), words.next(), words.next()))
        "endfacet" => builder.end_facet()
        "facet" | "outer" | "endloop" => {}

        // Normals aren't kept, so it doesn't matter how they're written.
        else => if is_first { fail Problem.unknown_line }
      }

      is_first = false
    }
  })

  if not is_complete or not builder.corners.is_empty() {
    fail Unreadable { line: none, problem: :cut_short }
  }

  // A lone solid's name tells no parts apart.
  var mesh = builder.finish()
  if solid_count < 2 { mesh.names = Names {} }
  mesh
}

// Other statements may come before the solid's on its line.
fn solid_name(line: [u8]) -> Name {
  at = line.words().list().find_where(word => word.equals_no_case_ascii("solid"))
    else panic("the line starts a solid")
  if line.words_n(at + 2).get(at + 1) is some(rest) { copy rest.trim() } else { [] }
}

// A name is the rest of its line. If it takes in only part of a facet, that's short of corners.
fn skip_name(edit words: ByteWordParts) {
  while words.next() is some(word) {
    if word.equals_no_case_ascii("endfacet") { fail Problem.facet_in_name }
  }
}

type Builder {
  welder: Welder = Welder(),
  namer: Namer = Namer(),
  triangles: List<Triangle> = [],
  corners: List<u32> = [],  // Those of the facet that's being read.
}
  claim @welder.points.size <= max_count and @triangles.size <= max_count
  claim corners_exist(@triangles, @welder.points.size) and @namer.labels.size == @triangles.size
  claim every corner in @corners { corner < @welder.points.size }

fn Builder.add_corner(edit self, corner: Point) {
  if not corner.is_finite() { fail Problem.bad_vertex }
  if @welder.points.size >= max_count { fail Problem.too_large }
  @corners.push(@welder.number(corner))
}

fn Builder.end_facet(edit self) {
  [a, b, c] = @corners else fail Problem.not_a_triangle
  if @triangles.size >= max_count { fail Problem.too_large }
  @triangles.push([a, b, c])
  @namer.add_triangle()
  @corners.clear()
}

fn Builder.finish(take self) -> Mesh {
  Mesh { vertices: @welder.points, triangles: @triangles, names: @namer.finish() }
}

// Where a binary file puts a vertex, as it has only 32-bit floats.
pub fn rounded(vertex: Point) -> Point {
  claim identical(result, vec3(F64(F32(vertex.x)), F64(F32(vertex.y)), F64(F32(vertex.z))))

  vertex.to_f32().to_f64()
}

spec fn has_point(bytes: [u8], at: Int, point: Point) -> Bool {
  bytes.le32(at) == F32(point.x).bits()
    and bytes.le32(at + 4) == F32(point.y).bits()
    and bytes.le32(at + 8) == F32(point.z).bits()
}

// The facet that starts here has these corners after its normal, and its spare bytes are 0.
spec fn has_facet(bytes: [u8], at: Int, corners: [Point; 3]) -> Bool {
  has_point(bytes, at + 12, corners[0])
    and has_point(bytes, at + 24, corners[1])
    and has_point(bytes, at + 36, corners[2])
    and bytes.le16(at + 48) == 0
}

pub fn format_binary(mesh: Mesh) -> List<u8> {
  proved require mesh.is_valid()
  claim result.size == 84 + 50 * mesh.triangles.size and is_binary(result)
  claim every byte in result[..80] { byte == 0 }
  claim every at, triangle in mesh.triangles {
    [a, b, c] = triangle
    has_facet(result, 84 + 50 * at, [mesh.vertices[a], mesh.vertices[b], mesh.vertices[c]])
  }

  var bytes = List.filled(header_size - 4, u8(0))
  bytes.reserve(4 + facet_size * mesh.triangles.size)
  bytes.put_le32(u32(mesh.triangles.size))
  for triangle in mesh.triangles { put_facet(edit bytes, mesh.corners_of(triangle)) }

  bytes
}

fn put_facet(edit bytes: List<u8>, corners: [Point; 3]) {
  claim bytes.size == old bytes.size + 50 and bytes[..old bytes.size] == old bytes
  claim has_facet(bytes, old bytes.size, corners)

  [a, b, c] = corners
  put_point(edit bytes, normal.of([rounded(a), rounded(b), rounded(c)]))
  for corner in corners { put_point(edit bytes, corner) }
  bytes.put_le16(0)
}

fn put_point(edit bytes: List<u8>, point: Point) {
  for axis in 0..3 { bytes.put_le32(F32(point.component(axis)).bits()) }
}

// Each coordinate has enough digits to be read back exactly, so printing adds no error.
pub fn format_text(mesh: Mesh) -> List<u8> {
  proved require mesh.is_valid()

  // Some readers need the space, even with no name after it.
  var text = copy "solid \n".bytes
  for triangle in mesh.triangles {
    corners = mesh.corners_of(triangle)
    facing = normal.of(corners)
    text.extend("facet normal {facing.x} {facing.y} {facing.z}\nouter loop\n")
    for corner in corners { text.extend("vertex {corner.x} {corner.y} {corner.z}\n") }
    text.extend("endloop\nendfacet\n")
  }

  text.extend("endsolid \n")
  text
}
