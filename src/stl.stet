// Reads binary and text STL files. Corners that are in the same place become one vertex.
import vectors { vec3 }
import ./mesh {
  Mesh, Point, Problem, Triangle, Unreadable, corners_exist, each_line, max_count, parse_point,
}
import ./names { Name, Namer, Names }
import ./weld { Welder }

const header_size = 84
const facet_size = 50  // A normal and three corners of 12 bytes each, and two spare bytes.

// A binary file has no signature, and may even begin with "solid" as a text one does.
pub fn is_binary(input: [u8]) -> Bool {
  input.le32(header_size - 4) is some(count) and input.size == header_size + facet_size * Int(count)
}

pub fn parse_binary(input: [u8]) -> Mesh fails Unreadable {
  claim if succeeds { result.is_valid() }

  var builder = Builder {}
  for facet in header_size..input.size by facet_size {
    for at in facet + 12..facet + 48 by 12 {
      corner = vec3(float_at(input, at), float_at(input, at + 4), float_at(input, at + 8))
      builder.add_corner(corner) catch problem { fail Unreadable { line: none, problem } }
    }

    builder.end_facet() catch problem { fail Unreadable { line: none, problem } }
  }

  builder.finish()
}

fn float_at(input: [u8], at: Int) -> F64 { F32.from_bits(input.load_le32(at)) }

pub fn parse_text(input: [u8]) -> Mesh fails Unreadable {
  claim if succeeds { result.is_valid() }

  var builder = Builder {}, is_complete = false, solid_count = 0
  each_line(input, line => {
    var words = line.words(), is_first = true
    while words.next() is some(word) {
      keyword = word.lower_ascii()
      is_complete = keyword == "endsolid"
      match keyword[..] {
        "solid" => {
          skip_name(edit words)
          builder.namer.set(:object, solid_name(line))
          solid_count += 1
        }
        "endsolid" => {
          skip_name(edit words)
          builder.namer.set(:object, [])
        }
        "vertex" => builder.add_corner(parse_point(words.next(), words.next(), words.next()))
        "endfacet" => builder.end_facet()
        "facet" | "outer" | "endloop" => {}

        // Normals aren't kept, so it doesn't matter how they're written.
        else => if is_first { fail Problem.unknown_line }
      }

      is_first = false
    }
  })

  if not is_complete or not builder.corners.is_empty() {
    fail Unreadable { line: none, problem: :cut_short }
  }

  // A lone solid's name tells no parts apart.
  var mesh = builder.finish()
  if solid_count < 2 { mesh.names = Names {} }
  mesh
}

// Other statements may come before the solid's on its line.
fn solid_name(line: [u8]) -> Name {
  at = line.words().list().find_where(word => word.equals_no_case_ascii("solid"))
    else panic("the line starts a solid")
  if line.words_n(at + 2).get(at + 1) is some(rest) { copy rest.trim() } else { [] }
}

// A name is the rest of its line. If it takes in only part of a facet, that's short of corners.
fn skip_name(edit words: ByteWordParts) {
  while words.next() is some(word) {
    if word.equals_no_case_ascii("endfacet") { fail Problem.facet_in_name }
  }
}

type Builder {
  welder: Welder = Welder(),
  namer: Namer = Namer(),
  triangles: List<Triangle> = [],
  corners: List<u32> = [],  // Those of the facet that's being read.
}
  claim @welder.points.size <= max_count and @triangles.size <= max_count
  claim corners_exist(@triangles, @welder.points.size) and @namer.labels.size == @triangles.size
  claim every corner in @corners { corner < @welder.points.size }

fn Builder.add_corner(edit self, corner: Point) {
  if not corner.is_finite() { fail Problem.bad_vertex }
  if @welder.points.size >= max_count { fail Problem.too_large }
  @corners.push(@welder.number(corner))
}

fn Builder.end_facet(edit self) {
  [a, b, c] = @corners else fail Problem.not_a_triangle
  if @triangles.size >= max_count { fail Problem.too_large }
  @triangles.push([a, b, c])
  @namer.add_triangle()
  @corners.clear()
}

fn Builder.finish(take self) -> Mesh {
  Mesh { vertices: @welder.points, triangles: @triangles, names: @namer.finish() }
}
