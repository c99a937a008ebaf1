import ./mesh_file

// It has names, an unused vertex, a collapsed triangle and a repeated one.
const wedge = Mesh {
  vertices: [vec3(7.0, 7.0, 7.0), vec3(0.0, 0.0, 0.0), vec3(0.1, 0.0, 0.0), vec3(0.0, -2.5, 0.0)],
  triangles: [[1, 2, 3], [3, 3, 2], [1, 2, 3]],
  names: Names {
    spellings: [[], ['a']],
    libraries: [1],
    labels: [[1, 0, 0], [0, 1, 0], [0, 0, 1]],
  },
}

fn binary_facet(numbers: [F32; 12]) -> List<u8> {
  var bytes = List<u8>()
  for number in numbers { bytes.put_le32(number.bits()) }
  bytes + [0, 0]
}

test "a binary file has a facet for each triangle, and nothing else" {
  whole = binary_facet([0.0, 0.0, -1.0, 0.0, 0.0, 0.0, 0.1, 0.0, 0.0, 0.0, -2.5, 0.0])
  collapsed = binary_facet([0.0, 0.0, 0.0, 0.0, -2.5, 0.0, 0.0, -2.5, 0.0, 0.1, 0.0, 0.0])
  expect format_binary(wedge) == List.filled(80, u8(0)) + [3, 0, 0, 0] + whole + collapsed + whole
}

test "a text file has a facet for each triangle, and nothing else" {
  whole = "facet normal 0 0 -1\nouter loop\nvertex 0 0 0\nvertex 0.1 0 0\nvertex 0 -2.5 0\n"
    + "endloop\nendfacet\n"
  collapsed = "facet normal 0 0 0\nouter loop\nvertex 0 -2.5 0\nvertex 0 -2.5 0\nvertex 0.1 0 0\n"
    + "endloop\nendfacet\n"
  expect format_text(wedge) == "solid \n{whole}{collapsed}{whole}endsolid \n"
}

fn first_normal(binary: [u8]) -> [F64; 3] {
  [float_at(binary, 84), float_at(binary, 88), float_at(binary, 92)]
}

fn sliver(apex: Point) -> Mesh {
  Mesh { vertices: [Point.zero(), vec3(3.0, 1.0, 0.0), apex], triangles: [[0, 1, 2]] }
}

test "a normal follows the corners as they're written, and not as they were" {
  flattened = sliver(vec3(6.0, 2.000_000_001, 0.0))
  turned_over = sliver(vec3(1.0, 0.333_333_33, 0.0))
  expect format_text(flattened).contains("normal 0 0 1\n")
  expect first_normal(format_binary(flattened)) == [0.0, 0.0, 0.0]
  expect format_text(turned_over).contains("normal 0 0 -1\n")
  expect first_normal(format_binary(turned_over)) == [0.0, 0.0, 1.0]
}

fn all_corners(mesh: Mesh) -> List<Point> {
  mesh.triangles.flat_map(triangle => triangle.map(corner => mesh.vertices[corner]))
}

type Corner = u32 where it < 4

fn mesh_of(places: [(F64, F64, F64)], corners: [[Corner; 3]]) -> Mesh {
  Mesh {
    vertices: places.map(((x, y, z)) => vec3(x, y, z)),
    triangles: corners.map(([a, b, c]) => [u32(a), u32(b), u32(c)]),
  }
}

test "a text file reads back exactly" (places: [(F64, F64, F64); 4], corners: [[Corner; 3]; 3]) {
  mesh = mesh_of(places, corners)
  if not all_corners(mesh).all(corner => corner.is_finite()) { return }
  expect all_corners(mesh_file.parse(format_text(mesh))) == all_corners(mesh)
}

test "a binary file reads back as the nearest 32-bit floats" (
  places: [(F64, F64, F64); 4],
  corners: [[Corner; 3]; 3],
) {
  mesh = mesh_of(places, corners)
  expected = all_corners(mesh).map(corner => corner.map(x => F64(F32(x))))
  if not expected.all(corner => corner.is_finite()) { return }
  expect all_corners(mesh_file.parse(format_binary(mesh))) == expected
}
