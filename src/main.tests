// These tests run the real main on a simulated machine.
import server/scenarios {
  CommandResult, check_all_or_nothing, check_concurrent, read_file, read_file_bytes, run_command,
  start_command, write_file,
}

import vectors { vec3 }
import ./container { with_new_checksum }
import ./kept_models { bore_v1, bore_v3, bore_v4, hub_v2, mixed_v1 }
import ./mesh { Point }
import ./samples {
  bar, boss, casting, distance, flatted_circle, on_circle, posed, taper, tube, turned,
}
import ./stl

const corner = "v 0 0 0\nv 23 0 0\nv 0 23.1 0\nv 0 0 22.9\nf 1 3 2\nf 1 2 4\nf 2 3 4\nf 3 1 4\n"

fn with_tool(scene: fn()) {
  scenarios.run(main, autostart: false, files: [("corner.obj", corner)], scene)
}

fn failure(exit_code: u8, message: Str) -> CommandResult {
  CommandResult { exit_code, stderr: "partcoder: {message}\n" }
}

test "a mesh comes back rounded, with the same faces" with scenarios {
  with_tool(() => {
    encoding = run_command("encode corner.obj corner.mpc --tolerance 1")
    model = read_file_bytes("corner.mpc") else panic("the model wasn't saved")
    expect encoding.exit_code == 0 and encoding.stdout.contains("model:     {model.size} bytes")
    expect run_command("decode corner.mpc back.obj") == CommandResult {}
    expect read_file("back.obj") == corner.replace("23.1", "23").replace("22.9", "23")
  })
}

test "--quiet saves the same model, and prints no report" with scenarios {
  with_tool(() => {
    expect run_command("encode corner.obj loud.mpc -t 1").exit_code == 0
    expect run_command("encode corner.obj quiet.mpc -t 1 --quiet") == CommandResult {}
    expect read_file_bytes("quiet.mpc") == read_file_bytes("loud.mpc")
  })
}

// Two triangles share an edge, but its copies are on either side of a cell's boundary at 0.01.
const seam = "v 0 0 0\nv 5.755749 0 0\nv 5.755749 5 0\n"
  + "v 5.755751 0 0\nv 9 0 4\nv 5.755751 5 0\nf 1 2 3\nf 4 5 6\n"

fn decoded_lines(model: Str, options: Str = "") -> List<Text> {
  expect run_command("decode {model} back.obj {options}") == CommandResult {}
  (read_file("back.obj") else panic("the mesh was just saved")).lines().map(line => "{line}")
}

test "a seam whose copies differ in their last digit stays closed" with scenarios {
  with_tool(() => {
    write_file("seam.obj", seam)
    expect run_command("encode seam.obj seam.mpc --tolerance 0.01").exit_code == 0
    lines = decoded_lines("seam.mpc")
    expect lines[6..] == ["f 1 2 3", "f 4 5 6"]
    expect lines[3] == lines[1] and lines[5] == lines[2]
  })
}

fn report_of(command: Str) -> Text {
  result = run_command(command)
  expect result.exit_code == 0 and result.stderr == ""
  result.stdout
}

test "the report counts near copies, and has no such line if there are none" with scenarios {
  with_tool(() => {
    write_file("seam.obj", seam)
    expect report_of("encode seam.obj seam.mpc --tolerance 0.01") == """
      mesh:      6 vertices, 2 triangles, 92 bytes
      joined:    2 of 6 vertices, as near copies
      surfaces:  0 found, 0 paid
      vertices:  0 stored on surfaces, 4 ordinary
      model:     38 bytes, of which 3 are triangles
      saved:     0 bytes against ordinary coordinates alone

      """
    expect report_of("encode seam.obj seam.mpc --tolerance 0.0005") == """
      mesh:      6 vertices, 2 triangles, 92 bytes
      surfaces:  0 found, 0 paid
      vertices:  0 stored on surfaces, 6 ordinary
      model:     49 bytes, of which 3 are triangles
      saved:     0 bytes against ordinary coordinates alone

      """
  })
}

test "a copy's distance is a straight line" with scenarios {
  with_tool(() => {
    mesh = "v 0 0 0\nv 5 0 0\nv 5 5 0\nv 5.00001 0.00001 0.00001\nv 9 0 4\nv 5.000015 5.000015 0\n"
      + "f 1 2 3\nf 4 5 6\n"
    write_file("slant.obj", mesh)
    expect report_of("encode slant.obj slant.mpc --tolerance 0.01") == """
      mesh:      6 vertices, 2 triangles, 96 bytes
      joined:    1 of 6 vertices, as near copies
      surfaces:  0 found, 0 paid
      vertices:  0 stored on surfaces, 5 ordinary
      model:     44 bytes, of which 3 are triangles
      saved:     0 bytes against ordinary coordinates alone

      """
  })
}

test "a chain of copies isn't joined from end to end" with scenarios {
  with_tool(() => {
    mesh = "v 0.574 0 0\nv 20 0 0\nv 0 20 0\nv 0.5755 0 0\nv 0 0 20\nv 0 -20 0\nv 0.577 0 0\n"
      + "v -20 0 0\nv 0 9 -20\nv 0.5757 0 0\nv 9 9 9\nv 9 -9 -9\nf 1 2 3\nf 4 5 6\nf 7 8 9\n"
      + "f 10 11 12\n"
    write_file("chain.obj", mesh)
    expect report_of("encode chain.obj chain.mpc --tolerance 1") == """
      mesh:      12 vertices, 4 triangles, 160 bytes
      joined:    2 of 12 vertices, as near copies
      surfaces:  0 found, 0 paid
      vertices:  0 stored on surfaces, 10 ordinary
      model:     54 bytes, of which 5 are triangles
      saved:     0 bytes against ordinary coordinates alone

      """

    lines = decoded_lines("chain.mpc")
    expect lines[3] == lines[0] and lines[9] == lines[0] and lines[6] != lines[0]
  })
}

test "an STL's near copies have numbers of their own" with scenarios {
  with_tool(() => {
    mesh = "solid wrap\nfacet normal 0 0 0\nouter loop\nvertex 10 0 0\nvertex 10 0 8\n"
      + "vertex 7 7 0\nendloop\nendfacet\nfacet normal 0 0 0\nouter loop\n"
      + "vertex 10 -2.449e-15 8\nvertex 10 -2.449e-15 0\nvertex 7 -7 0\nendloop\nendfacet\n"
      + "facet normal 0 0 0\nouter loop\nvertex 10 -2.449e-15 0\nvertex 0 0 -6\nvertex 7 -7 0\n"
      + "endloop\nendfacet\nendsolid wrap\n"
    write_file("wrap.stl", mesh)
    expect report_of("encode wrap.stl wrap.mpc --tolerance 0.01") == """
      mesh:      7 vertices, 3 triangles, 318 bytes
      joined:    2 of 7 vertices, as near copies
      surfaces:  0 found, 0 paid
      vertices:  0 stored on surfaces, 5 ordinary
      model:     48 bytes, of which 5 are triangles
      saved:     0 bytes against ordinary coordinates alone

      """

    lines = decoded_lines("wrap.mpc")
    expect lines[3] == lines[1] and lines[4] == lines[0]
    expect lines[7..] == ["f 1 2 3", "f 4 5 6", "f 5 7 6"]
  })
}

test "a triangle whose corners are joined stays, and exact copies aren't counted" with scenarios {
  with_tool(() => {
    mesh = "v 1 2 3\nv 1.000001 2 3\nv 1 2.000001 3\nv 1 2 3\nf 1 2 3\nf 4 3 2\n"
    write_file("speck.obj", mesh)
    expect report_of("encode speck.obj speck.mpc --tolerance 0.01") == """
      mesh:      4 vertices, 2 triangles, 62 bytes
      joined:    2 of 4 vertices, as near copies
      surfaces:  0 found, 0 paid
      vertices:  0 stored on surfaces, 1 ordinary
      model:     30 bytes, of which 3 are triangles
      saved:     0 bytes against ordinary coordinates alone

      """

    lines = decoded_lines("speck.mpc")
    expect lines[1..] == [lines[0], lines[0], lines[0], "f 1 2 3", "f 4 3 2"]
  })
}

const hub = "mtllib shop.mtl\nv 0 0 0\nv 9 0 0\nv 0 9 0\nv 0 0 9\nv 9 9 9\nv 5 -4 2\nv 7 7 7\n"
  + "f 1 2 3\ng Shim\nf 1 2 4\no Spare\no Stud #2\nusemtl zinc\nf 2 5 4\no Hub\ng bore\n"
  + "usemtl cast iron\nf 1 3 4\nf 3 5 4\nf 2 3 5\nmtllib shop.mtl\no   Stud #2  \ng\nf 6 5 2\n"

fn with_hub(scene: fn()) {
  with_tool(() => {
    write_file("hub.obj", hub)
    expect run_command("encode hub.obj hub.mpc --tolerance 0.01 --quiet") == CommandResult {}
    scene()
  })
}

fn saved_bytes(path: Str) -> List<u8> { read_file_bytes(path) else panic("it was just saved") }

test "an assembly comes back with its names" with scenarios {
  with_hub(() => {
    lines = decoded_lines("hub.mpc")
    expect lines[0] == "mtllib shop.mtl" and lines[1..8].all(line => line.starts_with("v "))
    expect lines[8..] == [
      "f 1 2 3", "g Shim", "f 1 2 4", "o Stud #2", "usemtl zinc", "f 2 5 4", "o Hub", "g bore",
      "usemtl cast iron", "f 1 3 4", "f 3 5 4", "f 2 3 5", "o Stud #2", "g", "f 6 5 2",
    ]

    expect not saved_bytes("hub.mpc").contains("Spare")
    expect saved_bytes("hub.mpc").find_all_bytes("Stud #2").size == 1
  })
}

test "list shows the parts in the order of their first triangles" with scenarios {
  with_hub(() => {
    expect report_of("list hub.mpc") == "1\t\n1\tShim\n2\tStud #2\n3\tHub\n"
    expect run_command("encode corner.obj corner.mpc -t 1").exit_code == 0
    expect report_of("list corner.mpc") == "4\t\n"
  })
}

fn solid(name: Str, corners: [Str]) -> Text {
  vertices = corners.map(place => "vertex {place}\n").join("")
  "solid{name}\nfacet normal 0 0 0\nouter loop\n{vertices}endloop\nendfacet\nendsolid{name}\n"
}

fn with_caliper(scene: fn()) {
  caliper = solid(" Gehäuse", ["0 0 0", "9 0 0", "0 9 0"])
    + solid(` pad\left`, ["9 0 0", "0 0 9", "0 9 0"])
    + "solid Spare\nendsolid Spare\n"
    + solid("", ["0 0 9", "9 9 9", "0 9 0"])
    + solid(" Gehäuse", ["0 0 0", "0 9 0", "0 0 9"])
  with_tool(() => {
    write_file("caliper.stl", caliper)
    expect run_command("encode caliper.stl caliper.mpc --tolerance 0.01 --quiet")
      == CommandResult {}
    scene()
  })
}

test "an STL's solids are listed as parts" with scenarios {
  with_caliper(() => {
    expect report_of("list caliper.mpc") == "2\tGehäuse\n1\tpad\\x5cleft\n1\t\n"
  })
}

test "a part comes out with its names, and its vertices are the whole's" with scenarios {
  with_hub(() => {
    whole = decoded_lines("hub.mpc")
    stud = decoded_lines("hub.mpc", "--part 'Stud #2'")
    expect stud[..5] == ["mtllib shop.mtl", whole[2], whole[4], whole[5], whole[6]]
    expect stud[5..]
      == ["o Stud #2", "g Shim", "usemtl zinc", "f 1 3 2", "g", "usemtl cast iron", "f 4 3 1"]

    // The last vertex is in no triangle.
    expect decoded_lines("hub.mpc", "--part Hub --part 'Stud #2' --part Shim --part Hub --part=")
      == whole[..7] + whole[8..]
  })
}

test "parts are named as list shows them, and keep the model's order" with scenarios {
  with_caliper(() => {
    whole = decoded_lines("caliper.mpc")
    pads = decoded_lines("caliper.mpc", `--part '' --part 'pad\x5cleft'`)
    expect pads[..4] == whole[1..5]
    expect pads[4..] == [`o pad\left`, "f 1 3 2", "o", "f 3 4 2"]
    expect run_command(`decode caliper.mpc out --part 'pad\left' --part 'Geh\xc3\xa4use'`)
      == failure(1, `there's no part named "pad\left" or "Geh\xc3\xa4use"`)
  })
}

test "a name that isn't a part exits with 1, and nothing is written" with scenarios {
  with_hub(() => {
    expect run_command("decode hub.mpc none.obj --part Hub --part bore")
      == failure(1, `there's no part named "bore"`)
    expect run_command("decode hub.mpc none.stl --part Hub --part bore")
      == failure(1, `there's no part named "bore"`)
    expect read_file_bytes("none.obj") is none and read_file_bytes("none.stl") is none
  })
}

test "a part's name may look like an option, or like a file name's escaped byte" with scenarios {
  with_tool(() => {
    for name in ["-x", "--help", "--", "\u{10feff}"] {
      write_file("odd.obj", corner + "o {name}\nf 1 2 3\n")
      expect run_command("encode odd.obj odd.mpc -t 1").exit_code == 0
      argument = system.decode_file_name(name)  // This is the form that a real one arrives in.
      expect decoded_lines("odd.mpc", "--part {argument}")[3..] == ["o {name}", "f 1 2 3"]
    }
  })
}

fn forged(model: [u8], from: [u8], to: [u8]) -> List<u8> {
  with_new_checksum(model.replace(from, to))
}

test "list and decode refuse the same models" with scenarios {
  with_hub(() => {
    model = saved_bytes("hub.mpc")
    write_file("renamed.mpc", forged(model, "cast iron", "a v 1 2 3"))
    expect run_command("list renamed.mpc") == run_command("list hub.mpc")

    damaged = failure(1, "the model is damaged or incomplete")
    for bytes in [
      model.replace("Shim", "Slim"),
      forged(model, "cast iron", "a\nv 1 2 3"),
      forged(model, "cast iron", "a\rf 1 2 3"),
      forged(model, model[model.size - 14..model.size - 4], []),  // The vertices are cut short.
    ] {
      write_file("bad.mpc", bytes)
      expect run_command("list bad.mpc") == damaged and run_command("decode bad.mpc out") == damaged
      expect run_command("decode bad.mpc out.stl") == damaged and read_file_bytes("out.stl") is none
    }

    expect run_command("list hub.obj") == run_command("decode hub.obj out")
    expect run_command("list x") == failure(2, "\"x\": no such file or folder")
    expect read_file_bytes("out") is none
  })
}

test "a model from the second version still decodes" with scenarios {
  with_hub(() => {
    write_file("kept.mpc", hub_v2)
    expect decoded_lines("kept.mpc") == decoded_lines("hub.mpc")
  })
}

test "the report says what the names added" with scenarios {
  with_hub(() => {
    size = saved_bytes("hub.mpc").size
    expect report_of("encode hub.obj hub.mpc --tolerance 0.01") == """
      mesh:      7 vertices, 7 triangles, 228 bytes
      surfaces:  0 found, 0 paid
      vertices:  0 stored on surfaces, 7 ordinary
      model:     {size} bytes, of which 11 are triangles
      names:     4 parts, {size - 59} bytes
      saved:     0 bytes against ordinary coordinates alone

      """
  })
}

test "--no-names gives the model of a mesh that has none" with scenarios {
  with_hub(() => {
    expect report_of("encode hub.obj plain.mpc --tolerance 0.01 --no-names") == """
      mesh:      7 vertices, 7 triangles, 228 bytes
      surfaces:  0 found, 0 paid
      vertices:  0 stored on surfaces, 7 ordinary
      model:     59 bytes, of which 11 are triangles
      saved:     0 bytes against ordinary coordinates alone

      """

    bare = hub.lines().filter(line => line.starts_with("v ") or line.starts_with("f "))
    write_file("bare.obj", bare.join("\n"))
    expect run_command("encode bare.obj bare.mpc -t 0.01").exit_code == 0
    expect saved_bytes("plain.mpc") == saved_bytes("bare.mpc")
  })
}

// Decodes to this file, and returns each triangle's corners as `encode` would read them.
fn decoded_corners(model: Str, output: Str, options: Str = "") -> List<Point> {
  expect run_command("decode {model} {output} {options}") == CommandResult {}
  decoded = mesh_file.parse(saved_bytes(output))
  decoded.triangles.flat_map(triangle => triangle.map(at => decoded.vertices[at]))
}

fn in_32_bits(points: [Point]) -> List<Point> { points.map(point => point.map(x => F64(F32(x)))) }

fn normal_in(binary: [u8], facet: Int) -> List<F32> {
  [0, 4, 8].map(at => F32.from_bits(binary.load_le32(84 + 50 * facet + at)))
}

const studded_hub = "mtllib shop.mtl\nv 0 0 0\nv 9 0 0\nv 0 9 0\nv 0 0 9\nv 9 9 9\nv 5 -4 2\n"
  + "v 7 7 7\no Hub\nusemtl cast iron\nf 1 3 2\nf 1 2 4\no Stud #2\nusemtl zinc\nf 2 5 4\no Hub\n"
  + "f 1 4 3\nf 3 3 5\no Stud #2\nf 6 5 2\n"

test "a model or a part of it is decoded to a binary STL, which encode reads" with scenarios {
  with_tool(() => {
    write_file("hub.obj", studded_hub)
    expect run_command("encode hub.obj hub.mpc --tolerance 0.01 --quiet") == CommandResult {}
    whole = decoded_corners("hub.mpc", "hub.stl")
    expect whole == in_32_bits(decoded_corners("hub.mpc", "back.obj"))
    binary = saved_bytes("hub.stl")
    expect normal_in(binary, 0) == [0.0, 0.0, -1.0] and normal_in(binary, 4) == [0.0, 0.0, 0.0]
    expect report_of("encode hub.stl again.mpc --tolerance 0.01") == """
      mesh:      6 vertices, 6 triangles, 384 bytes
      surfaces:  0 found, 0 paid
      vertices:  0 stored on surfaces, 6 ordinary
      model:     52 bytes, of which 10 are triangles
      saved:     0 bytes against ordinary coordinates alone

      """

    expect decoded_corners("hub.mpc", "STUD.STL", "--part 'Stud #2'") == whole[6..9] + whole[15..]
    expect report_of("encode STUD.STL stud.mpc --tolerance 0.01") == """
      mesh:      4 vertices, 2 triangles, 184 bytes
      surfaces:  0 found, 0 paid
      vertices:  0 stored on surfaces, 4 ordinary
      model:     42 bytes, of which 3 are triangles
      saved:     0 bytes against ordinary coordinates alone

      """
  })
}

// Its coordinates have only four places.
fn plain_bore() -> Mesh {
  tube(1, 24, (row, side) => {
    on_circle(12.0, F64(side) / 24.0, 30.0 * F64(row)).map(x => (x * 1e4).round() / 1e4)
  })
}

test "a model with a surface is decoded to a binary STL too" with scenarios {
  with_tool(() => {
    write_file("bore.obj", mesh_file.format(plain_bore()))
    expect run_command("encode bore.obj bore.mpc --tolerance 0.01 --quiet") == CommandResult {}
    expect run_command("decode bore.mpc bore.stl") == CommandResult {}
    expect report_of("encode bore.stl again.mpc --tolerance 0.1") == """
      surface   paid  triangles  vertices  description  positions  ordinary  saved  dimensions
      cylinder  yes          48        48           50        148       406    208  radius 12, axis (0, 0, 1) through (0, 0, 0)

      mesh:      48 vertices, 48 triangles, 2484 bytes
      surfaces:  1 found, 1 paid
      vertices:  48 stored on surfaces, 0 ordinary
      model:     67 bytes, of which 23 are triangles
      saved:     27 bytes against ordinary coordinates alone

      """
  })
}

// Encodes the mesh at a tolerance of 0.01, and returns the rows of the report's table in
// alphabetical order, without their bills.
fn rows_for(mesh: Mesh) -> List<Text> {
  write_file("part.obj", mesh_file.format(mesh))
  table_text = report_of("encode part.obj part.mpc --tolerance 0.01").cut_text("mesh:").0
  rows = table_text.lines().map(line => line.words().list())
  surfaces = rows.filter(words => words.size > 0 and words[0] != "surface")
  surfaces.map(words => (words[..3] + words[8..]).join(" ")).sorted()
}

test "a fine taper is one cone, which pays" with scenarios {
  with_tool(() => {
    expect rows_for(taper(20.0, 35.0, 100.0, 256, 2)) == [
      "cone yes 1024 radius 35 at (0, 0, 100), narrowing along (0, 0, -1), half angle 8.53 degrees",
    ]
  })
}

test "a bore through a rough casting pays, whether it comes first or last" with scenarios {
  with_tool(() => {
    last = boss(10.0, 32, 0.0, at => 0.1 * F64(at * at).sin())
    first = Mesh { ..last, triangles: last.triangles[512..] + last.triangles[..512] }
    for mesh in [first, last] {
      expect rows_for(mesh) == ["cylinder yes 64 radius 10, axis (0, 0, 1) through (0, 0, 0)"]
    }
  })
}

test "a shaft's flat has its own row" with scenarios {
  with_tool(() => {
    expect rows_for(bar(flatted_circle(5.0, 3.0, 32), 30.0)) == [
      "cylinder yes 64 radius 5, axis (0, 0, 1) through (0, 0, 0)",
      "plane no 2 normal (1, 0, 0), offset 3",
    ]
  })
}

test "so has each of a wedge's, whether its ends come first or last" with scenarios {
  with_tool(() => {
    corners = "v 0 0 0\nv 40 0 0\nv 0 30 0\nv 0 0 20\nv 40 0 20\nv 0 30 20\n"
    ends = "f 1 3 2\nf 4 5 6\n"
    sides = "f 1 2 5\nf 1 5 4\nf 2 3 6\nf 2 6 5\nf 3 1 4\nf 3 4 6\n"
    for faces in [sides + ends, ends + sides] {
      expect rows_for(mesh_file.parse(corners + faces)) == [
        "plane no 2 normal (0, 1, 0), offset 0",
        "plane no 2 normal (0.6, 0.8, 0), offset 24",
        "plane no 2 normal (1, 0, 0), offset 0",
      ]
    }
  })
}

test "only a name that ends in .stl gets an STL" with scenarios {
  with_hub(() => {
    for name in ["a.obj", "a.stl", "a.StL", ".stl", "ä.stl", "a.stl.obj", "astl", "stl", "a.stlä"] {
      expect run_command("decode hub.mpc {name}") == CommandResult {}
    }

    expect stl.is_binary(saved_bytes("a.stl")) and saved_bytes("a.obj").starts_with("mtllib")
    for name in ["a.StL", ".stl", "ä.stl"] { expect saved_bytes(name) == saved_bytes("a.stl") }
    for name in ["a.stl.obj", "astl", "stl", "a.stlä"] {
      expect saved_bytes(name) == saved_bytes("a.obj")
    }
  })
}

// The first has a tolerance of 0.0001, which is too fine for a binary STL.
test "a model from either version is decoded to STL" with scenarios {
  with_tool(() => {
    write_file("first.mpc", mixed_v1)
    write_file("second.mpc", hub_v2)
    expect decoded_corners("first.mpc", "a.stl") == decoded_corners("first.mpc", "a.obj")
    expect decoded_corners("second.mpc", "b.stl")
      == in_32_bits(decoded_corners("second.mpc", "b.obj"))
  })
}

// One vertex is at the very edge of a tolerance of 0.01 from its cell on the cylinder.
fn dented_bore() -> Mesh {
  var mesh = tube(2, 24, (row, side) => {
    vec3(280.0, 0.0, 0.0) + on_circle(12.0007, F64(side) / 24.0, 11.5 * F64(row))
  })

  mesh.vertices[39] = vec3(271.513_651, -8.492_599, 11.494_26)
  mesh
}

fn expect_stl_of_dented_bore(model: Str) {
  mesh = dented_bore()
  corners = mesh.triangles.flat_map(triangle => mesh.corners_of(triangle))
  written = decoded_corners(model, "bore.stl")
  expect written.size == corners.size
  for at, now in written { expect distance(corners[at], now) <= 0.01 }
}

test "a published model's STL is within tolerance, though its surface left no room" with scenarios {
  with_tool(() => {
    write_file("published.mpc", bore_v1)
    expect_stl_of_dented_bore("published.mpc")
  })
}

test "a new model of that mesh gets a binary STL, and is no larger for it" with scenarios {
  with_tool(() => {
    write_file("bore.obj", mesh_file.format(dented_bore()))
    expect run_command("encode bore.obj bore.mpc --tolerance 0.01 --quiet") == CommandResult {}
    expect_stl_of_dented_bore("bore.mpc")
    expect saved_bytes("bore.mpc").size == 91 and saved_bytes("bore.stl").size == 4884
  })
}

test "a model from the third or fourth version still decodes, to a binary STL" with scenarios {
  with_tool(() => {
    for (model, listing) in [(bore_v3, "96\t\n"), (bore_v4, "96\tBore\n")] {
      write_file("kept.mpc", model)
      expect_stl_of_dented_bore("kept.mpc")
      expect saved_bytes("bore.stl").size == 4884 and report_of("list kept.mpc") == listing
    }
  })
}

// Saves the mesh as new.mpc, and as published.mpc with the signature that older encoders wrote.
fn publish(mesh: Mesh, has_names: Bool) {
  library = if has_names { "mtllib shop.mtl\n" } else { "" }
  write_file("in.obj", concat([library, mesh_file.format(mesh)]))
  expect run_command("encode in.obj new.mpc --tolerance 0.1 --quiet") == CommandResult {}
  model = saved_bytes("new.mpc")
  write_file("published.mpc", forged(model, model[..4], concat(["MPC", [1 + u8(has_names)]])))
}

// On a surface, older encoders only made sure of the OBJ. So the vertex may have been a whole
// tolerance from there, on the side that an STL moves away from.
test "whatever mesh a published surface came from, its STL is within tolerance" (
  seed: Int,
  has_names: Bool,
) with scenarios {
  with_tool(() => {
    publish(posed(turned([(100.0, 0.0), (each(100.0, 150.0), 300.0)], 24, 2), seed), has_names)
    in_obj = decoded_corners("published.mpc", "published.obj")
    expect in_obj == decoded_corners("new.mpc", "new.obj")
    for at, in_stl in decoded_corners("published.mpc", "published.stl") {
      furthest = in_obj[at] + (in_obj[at] - in_stl).normalize_or_zero() * 0.099_999_999
      expect distance(furthest, in_stl) <= 0.1
    }

    expect decoded_corners("new.mpc", "new.stl") == in_32_bits(in_obj)
  })
}

test "a model with no surface is as it was published, and so is its STL" (
  seed: Int,
  has_names: Bool,
) with scenarios {
  with_tool(() => {
    publish(posed(casting(2, seed), seed), has_names)
    expect saved_bytes("new.mpc") == saved_bytes("published.mpc")
    expect decoded_corners("published.mpc", "published.stl")
      == in_32_bits(decoded_corners("published.mpc", "published.obj"))
  })
}

test "an STL is within tolerance, in any units and however far from the origin" with scenarios {
  with_tool(() => {
    for unit in [1e-200, 1e-44, 1e-42, 0.01, 1e36, 1e200] {
      for offset in [0.0, 2e4, 1e6, 1e11] {
        places = [vec3(0.574, 0.574, 0.574), vec3(900.3, 0.0, 7.0), vec3(0.0, 800.7, -3.0)]
        corners = places.map(place => (place + vec3(offset, 0.0, 0.0)) * unit)
        write_file("in.obj", corners.map(at => "v {at.x} {at.y} {at.z}\n").join("") + "f 1 2 3\n")
        expect run_command("encode in.obj in.mpc -t {unit}").exit_code == 0
        for at, now in decoded_corners("in.mpc", "out.stl") {
          expect distance(corners[at], now) <= unit
        }

        expect stl.is_binary(saved_bytes("out.stl")) == (1e-42 <= unit <= 0.01 and offset <= 2e4)
      }
    }
  })
}

const far_vertex = "v 0 0 0\nv 9 0 0\nv 0 9 0\nv 1000000.03 0 0\no Near\nf 1 2 3\n"

test "if one part needs a text STL, the others get one too, so that they meet" with scenarios {
  with_tool(() => {
    write_file("long.obj", far_vertex + "o Far\nf 3 2 4\n")
    expect run_command("encode long.obj long.mpc -t 0.01").exit_code == 0
    whole = decoded_corners("long.mpc", "whole.stl")
    expect whole == decoded_corners("long.mpc", "whole.obj")
    expect decoded_corners("long.mpc", "near.stl", "--part Near") == whole[..3]
    expect decoded_corners("long.mpc", "far.stl", "--part Far") == whole[3..]
  })
}

test "an unused vertex doesn't make an STL text" with scenarios {
  with_tool(() => {
    write_file("stray.obj", far_vertex)
    expect run_command("encode stray.obj stray.mpc -t 0.01").exit_code == 0
    expect run_command("decode stray.mpc stray.stl") == CommandResult {}
    expect saved_bytes("stray.stl").size == 84 + 50
  })
}

test "an input that can't be used exits with 1, and nothing is written" with scenarios {
  with_tool(() => {
    write_file("quad.obj", corner + "f 1 2 3 4\n")
    expect run_command("encode quad.obj out -t 1")
      == failure(1, "line 9: a face needs exactly three corners, so triangulate the mesh first")
    expect run_command("encode corner.obj out -t 1e-15")
      == failure(1, "64-bit floats can't round the vertex at 0 23.1 0 to this tolerance")
    expect run_command("decode corner.obj out")
      == failure(1, "this isn't a model that this version of partcoder can read")

    expect run_command("encode corner.obj whole.mpc -t 1").exit_code == 0
    whole = read_file_bytes("whole.mpc") else panic("the model was just saved")
    write_file("cut.mpc", whole[..whole.size - 1])
    expect run_command("decode cut.mpc out") == failure(1, "the model is damaged or incomplete")
    expect read_file_bytes("out") is none
  })
}

test "a wrong command line or a missing file exits with 2" with scenarios {
  with_tool(() => {
    for option in ["", "-t 0", "-t -1", "-t nan", "-t inf", "-t fine"] {
      expect run_command("encode corner.obj out {option}").exit_code == 2
    }

    expect run_command("decode x out") == failure(2, "\"x\": no such file or folder")
    expect run_command("--help").stdout.contains("usage")
  })
}

test "the input is never overwritten" with scenarios {
  with_tool(() => {
    for command in ["encode corner.obj ./corner.obj -t 1", "decode corner.obj corner.obj"] {
      expect run_command(command) == failure(2, "the output would overwrite the input")
    }

    expect read_file("corner.obj") == corner
  })
}

test "whatever fails, the output is whole or isn't there" with scenarios {
  with_tool(() => {
    check_all_or_nothing("encode corner.obj corner.mpc -t 1")
    expect run_command("encode corner.obj corner.mpc -t 1").exit_code == 0
    check_all_or_nothing("decode corner.mpc back.obj")
    check_all_or_nothing("decode corner.mpc back.stl")
  })
}

test "two runs that save one model act as if one ran after the other" with scenarios {
  with_tool(() => check_concurrent("encode corner.obj out -t 1", "encode corner.obj out -t 0.1"))
}

test "if nobody reads the report, the model is still saved" with scenarios {
  with_tool(() => {
    process = start_command("encode corner.obj corner.mpc -t 1")
    process.close_output()
    expect process.wait_for_exit(1m) == 141
    expect run_command("decode corner.mpc back.obj") == CommandResult {}
  })
}
