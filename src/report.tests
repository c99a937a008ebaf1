import vectors { vec3 }
import ./codec
import ./names { Names, unnamed }
import ./samples { bush, casting }

fn report_on(mesh: Mesh) -> Text { text(mesh, 9999, 0.001, codec.encode(mesh, 0.001)) }

test "a bush's report has its real dimensions, and says which surfaces paid" {
  lines = report_on(bush(64)).lines().map(line => line.words().list().join(" "))
  expected = [
    ("cylinder yes 128 128", "radius 8, axis (0, 0, 1) through (0, 0, 0)"),
    ("cylinder yes 128 128", "radius 30, axis (0, 0, 1) through (0, 0, 0)"),
    (
      "cone yes 128 128",
      "radius 18 at (0, 0, 6), narrowing along (0, 0, 1), half angle 11.31 degrees",
    ),
    ("plane no 128 0", "normal (0, 0, 1), offset 0"),
    ("plane no 128 0", "normal (0, 0, 1), offset 6"),
    ("plane no 128 0", "normal (0, 0, 1), offset 31"),
  ]

  for (start, end) in expected {
    expect lines.count(line => line.starts_with(start) and line.ends_with(end)) == 1
  }

  expect lines[8..11] == [
    "mesh: 780 vertices, 768 triangles, 9999 bytes",
    "surfaces: 6 found, 3 paid",
    "vertices: 384 stored on surfaces, 0 ordinary",
  ]
}

test "with no surfaces, there's only the summary" {
  report = report_on(casting(3, 1))
  expect report.starts_with("mesh:") and report.contains("saved:     0 bytes")
}

test decimal {
  2.5, 3      => "2.5"
  100.0, 0    => "100"
  -0.00001, 3 => "0"
}

test "the triangles' bytes include their padding" {
  var mesh = casting(1, 1)
  mesh.triangles = List.filled(50_000, mesh.triangles[0])
  expect report_on(mesh).contains("of which 49 are triangles")
}

test "each near copy is counted, even if it repeats another, and -0 is exactly 0" {
  var mesh = casting(1, 1)
  mesh.vertices.extend([0.0, -0.0, 1e-9, 1e-9].map(x => vec3(x, 5.0, 5.0)))
  expect report_on(mesh).contains("\njoined:    2 of 8 vertices, as near copies\n")
}

test "a library alone counts as names, and names don't change what the surfaces saved" {
  plain = bush(64)
  labels = List.filled(plain.triangles.size, unnamed)
  names = Names { spellings: [[], List.filled(200, u8('a'))], libraries: [1], labels }
  named = Mesh { ..plain, names }
  added = codec.encode(named, 0.001).model.size - codec.encode(plain, 0.001).model.size

  (was, now) = (report_on(plain), report_on(named))
  expect now.lines()[..11] == was.lines()[..11]
  expect now.lines()[12..] == ["names:     1 parts, {added} bytes", was.lines()[12]]
}
