// Reads a mesh in whichever format it has, going by its contents, and writes one as OBJ.
import ./mesh { Mesh, Unreadable }
import ./obj
import ./stl

const byte_order_mark: [u8] = [0xef, 0xbb, 0xbf]

pub fn parse(input: [u8]) -> Mesh fails Unreadable {
  claim if succeeds { result.is_valid() }

  text = input.strip_prefix(byte_order_mark) else input
  mesh = if stl.is_binary(input) {
    stl.parse_binary(input)
  } else if text.trim_start().first_items(5).equals_no_case_ascii("solid") {
    stl.parse_text(text)
  } else {
    obj.parse(text)
  }

  if mesh.triangles.is_empty() { fail Unreadable { line: none, problem: :no_triangles } }
  mesh
}

// A name can put any bytes where a binary STL has its count of facets. If that count suits the
// file's size, the names would be read as facets, so a blank line is added to change the size.
pub fn format(mesh: Mesh) -> List<u8> {
  proved require mesh.is_valid()
  claim never panics
  claim not stl.is_binary(result)

  var text = obj.format(mesh)
  if stl.is_binary(text) { text.push('\n') }
  text
}
