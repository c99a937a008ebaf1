import vectors { vec3 }
import ./names { Label, Name, Names }

const square = Mesh {
  vertices: [vec3(0.0, 0.0, 0.0), vec3(1.0, 0.0, 0.0), vec3(1.0, 2.5, 0.0), vec3(0.0, 2.5, 0.0)],
  triangles: [[0, 1, 2], [0, 2, 3]],
}

fn named_square(names: [Str], labels: [Label]) -> Mesh {
  var spellings: List<Name> = [[]]
  for name in names { spellings.push(copy name.bytes) }
  Mesh { ..square, names: Names { spellings, labels } }
}

fn facet(corners: [Str]) -> Text {
  lines = corners.map(corner => "  vertex {corner}\n").join("")
  "facet normal 0 0 1\n outer loop\n{lines} endloop\nendfacet\n"
}

fn text_square() -> Text {
  first = facet(["0 0 0", "1 0 0", "1 2.5 0"])
  second = facet(["-0 0 0", "1e0 2.50 0", "0 2.5 0"])
  "solid square\n{first}{second}endsolid square\n"
}

fn binary_square() -> List<u8> {
  var bytes = copy "solid, but binary".pad_end(80).bytes
  bytes.put_le32(2)
  for triangle in square.triangles {
    bytes.grow_by(12, 0)
    for corner in triangle {
      for axis in 0..3 {
        bytes.put_le32(F32(square.vertices[corner].component(axis)).bits())
      }
    }

    bytes.grow_by(2, 0)
  }

  bytes
}

test "every format gives the same mesh, with shared corners joined" {
  expect parse(binary_square()) == square
  expect parse(text_square()) == square
  expect parse(text_square().upper_ascii().replace("\n", "\r\n")) == square
  expect parse(concat([byte_order_mark, obj.format(square)])) == square
}

test "a facet that's written on one line isn't lost" {
  first = facet(["0 0 0", "1 0 0", "1 2.5 0"])
  second = facet(["0 0 0", "1 2.5 0", "0 2.5 0"]).replace("\n", " ")
  expect parse("solid a\n{first}endsolid a\nsolid b\n{second}\nendsolid b\n")
    == named_square(["a", "b"], [[1, 0, 0], [2, 0, 0]])
}

test "a face on a line that ends with a lone CR isn't lost" {
  corners = "v 0 0 0\nv 1 0 0\nv 1 2.5 0\nv 0 2.5 0\n"
  expect parse(corners + "f 1 2 3\ng lid\rf 1 3 4\r")
    == named_square(["lid"], [[0, 0, 0], [0, 1, 0]])
}

table Gap | text: Str {
  lf      | "\n"
  cr_lf   | "\r\n"
  cr      | "\r"
  space   | " "
}

// Puts the gaps after the statements, and LFs when they run out.
fn laid_out(statements: Str, gaps: [Gap]) -> Text {
  var text = ""
  for at, statement in statements.lines() { text.add(statement + (gaps.get(at) else Gap.lf).text) }
  text
}

test "an OBJ file gives all of its mesh, however its lines end" (gaps: [Gap; 12]) {
  statements = "# a square\n" + obj.format(square).utf8_lossy().replace("f ", "g side\nf ")
  expect parse(laid_out(statements, gaps.filter(gap => gap is not :space)))
    == named_square(["side"], [[0, 1, 0], [0, 1, 0]])
}

test "an STL file gives all of its mesh, however it's split into lines" (gaps: [Gap; 18]) {
  first = facet(["0 0 0", "1 0 0", "1 2.5 0"])
  second = facet(["0 0 0", "1 2.5 0", "0 2.5 0"])
  text = laid_out("solid vertex\n{first}endsolid vertex\nsolid b\n{second}endsolid b", gaps)

  // A solid's name is the rest of its line, so a file that goes on there may be refused.
  has_clear_names = [0, 8, 9].all(at => gaps[at] is not :space)
  mesh = parse(text) catch _ {
    expect not has_clear_names
    return
  }

  expect mesh.vertices == square.vertices and mesh.triangles == square.triangles
  if has_clear_names {
    expect mesh == named_square(["vertex", "b"], [[1, 0, 0], [2, 0, 0]])
  }
}

test "solids name objects if there are two or more, counting empty ones" {
  first = facet(["0 0 0", "1 0 0", "1 2.5 0"])
  second = facet(["0 0 0", "1 2.5 0", "0 2.5 0"])
  expect parse(text_square() + "solid spare\nendsolid")
    == named_square(["square"], [[1, 0, 0], [1, 0, 0]])
  expect parse("solid\n{first}endsolid a\nsolid\n{second}endsolid b") == square

  // A facet between solids is in neither.
  expect parse("solid a\n{first}endsolid\n{second}solid b\nendsolid")
    == named_square(["a"], [[1, 0, 0], [0, 0, 0]])

  expect parse("solid\n{first.trim()} SOLID \t A solid  #2 \r{second}endsolid")
    == named_square(["A solid  #2"], [[0, 0, 0], [1, 0, 0]])
}

test "an STL file that's cut short is refused" {
  binary = binary_square()
  for size in 0..binary.size { expect parse(binary[..size]) fails Unreadable { .. } }
  text = text_square()
  for size in 0..text.size - " square\n".size { expect parse(text[..size]) fails Unreadable { .. } }
}

test "a facet needs three finite corners" {
  two_corners = facet(["0 0 0", "1 0 0"])
  expect parse("solid\n{two_corners}endsolid") fails Unreadable {
    line: 7,
    problem: :not_a_triangle,
  }

  var binary = binary_square()
  binary.store_le32(96, F32.infinity().bits())
  expect parse(binary) fails Unreadable { line: none, problem: :bad_vertex }
}

test "a facet isn't taken for part of a name" {
  on_one_line = facet(["0 0 0", "1 0 0", "0 1 0"]).replace("\n", " ")
  expect parse("{text_square()}solid b {on_one_line}\rendsolid b") fails Unreadable {
    line: 17,
    problem: :facet_in_name,
  }
}

test "a file with no triangles is refused" {
  expect parse(each("", "v 1 2 3", "solid\nendsolid")) fails Unreadable {
    problem: :no_triangles,
    ..,
  }
}

test "a name can't make an OBJ file pass for a binary STL" {
  var mesh = named_square(["a"], [[0, 0, 0], [0, 0, 0]])
  mesh.names.libraries = [1]
  expect format(mesh) == obj.format(mesh)

  var name = List.filled(84 + 3 * 50 - obj.format(mesh).size + 1, u8('a'))
  name.store_le32(80 - "mtllib ".size, 3)
  mesh.names.spellings[1] = name
  expect parse(obj.format(mesh)).triangles.size == 3
  expect parse(format(mesh)) == mesh
}
