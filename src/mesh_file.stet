// Reads a mesh in whichever format it has, going by its contents, and writes one as OBJ or STL.
import ./codec { Decoded }
import ./fidelity { is_faithful, is_within, suits_binary_stl }
import ./mesh { Mesh, Unreadable }
import ./obj
import ./stl

const byte_order_mark: [u8] = [0xef, 0xbb, 0xbf]

pub fn parse(input: [u8]) -> Mesh fails Unreadable {
  claim if succeeds { result.is_valid() }

  text = input.strip_prefix(byte_order_mark) else input
  mesh = if stl.is_binary(input) {
    stl.parse_binary(input)
  } else if text.trim_start().first_items(5).equals_no_case_ascii("solid") {
    stl.parse_text(text)
  } else {
    obj.parse(text)
  }

  if mesh.triangles.is_empty() { fail Unreadable { line: none, problem: :no_triangles } }
  mesh
}

pub type Format = obj | binary_stl | text_stl

pub fn format_for(file_name: Str, whole: Decoded) -> Format {
  proved require whole.mesh.is_valid()
  claim never panics

  is_stl = file_name.bytes.last_items(4).equals_no_case_ascii(".stl")
  if is_stl { stl_format_for(whole) } else { :obj }
}

// Binary is much smaller, but only text can keep every tolerance. The whole mesh decides, even if
// just a part is written, or else parts that were taken out separately might not meet.
fn stl_format_for(whole: Decoded) -> Format {
  proved require whole.mesh.is_valid()
  claim never panics

  // If a mesh passed the encoder's check, no corner of its binary STL is out of tolerance.
  claim every original: Mesh {
    if result is :binary_stl and is_faithful(original, whole.mesh, whole.tolerance) {
      every triangle in whole.mesh.triangles {
        every at in triangle {
          is_within(whole.tolerance, original.vertices[at], stl.rounded(whole.mesh.vertices[at]))
        }
      }
    }
  }

  // `suits_binary_stl` counts on each vertex having room for a slight rounding. An ordinary cell
  // always has, whichever encoder chose it, but a cell on an unchecked surface may not.
  if whole.has_unchecked_surfaces { return :text_stl }

  suits_binary = whole.mesh.triangles.all(triangle => {
    triangle.all(corner => suits_binary_stl(whole.tolerance, whole.mesh.vertices[corner]))
  })

  if suits_binary { :binary_stl } else { :text_stl }
}

pub fn format(mesh: Mesh, kind: Format = :obj) -> List<u8> {
  proved require mesh.is_valid()
  claim never panics
  claim stl.is_binary(result) == (kind is :binary_stl)

  var text = match kind {
    :obj => obj.format(mesh)
    :text_stl => stl.format_text(mesh)
    :binary_stl => return stl.format_binary(mesh)
  }

  // A name can put any bytes where a binary STL has its count of facets. If that count suits the
  // file's size, the text would be read as facets, so a blank line is added to change the size.
  if stl.is_binary(text) { text.push('\n') }
  text
}
