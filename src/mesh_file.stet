// Reads a mesh in whichever format it has, going by its contents.
import ./mesh { Mesh, Unreadable }
import ./obj
import ./stl

const byte_order_mark: [u8] = [0xef, 0xbb, 0xbf]

pub fn parse(input: [u8]) -> Mesh fails Unreadable {
  claim if succeeds { result.is_valid() }

  text = input.strip_prefix(byte_order_mark) else input
  mesh = if stl.is_binary(input) {
    stl.parse_binary(input)
  } else if text.trim_start().first_items(5).equals_no_case_ascii("solid") {
    stl.parse_text(text)
  } else {
    obj.parse(text)
  }

  if mesh.triangles.is_empty() { fail Unreadable { line: none, problem: :no_triangles } }
  mesh
}
