// Decoding a new model to STL. versions.tests has the STLs of older models.
import vectors { vec3 }
import server/scenarios { CommandResult, run_command, write_file }
import ../main { with_tool }
import ../mesh { Mesh }
import ../mesh_file
import ../samples { bar, distance, on_circle, tube }
import ../stl
import ./steps {
  decoded_corners, exported, face_lines, in_32_bits, report_of, saved_bytes, with_hub,
}

fn normal_in(binary: [u8], facet: Int) -> List<F32> {
  [0, 4, 8].map(at => F32.from_bits(binary.load_le32(84 + 50 * facet + at)))
}

const studded_hub = "mtllib shop.mtl\nv 0 0 0\nv 9 0 0\nv 0 9 0\nv 0 0 9\nv 9 9 9\nv 5 -4 2\n"
  + "v 7 7 7\no Hub\nusemtl cast iron\nf 1 3 2\nf 1 2 4\no Stud #2\nusemtl zinc\nf 2 5 4\no Hub\n"
  + "f 1 4 3\nf 3 3 5\no Stud #2\nf 6 5 2\n"

test "a model or a part of it is decoded to a binary STL, which encode reads" with scenarios {
  with_tool(() => {
    write_file("hub.obj", studded_hub)
    expect run_command("encode hub.obj hub.mpc --tolerance 0.01 --quiet") == CommandResult {}
    whole = decoded_corners("hub.mpc", "hub.stl")
    expect whole == in_32_bits(decoded_corners("hub.mpc", "back.obj"))
    binary = saved_bytes("hub.stl")
    expect normal_in(binary, 0) == [0.0, 0.0, -1.0] and normal_in(binary, 4) == [0.0, 0.0, 0.0]
    expect report_of("encode hub.stl again.mpc --tolerance 0.01") == """
      mesh:      6 vertices, 6 triangles, 384 bytes
      surfaces:  0 found, 0 paid
      vertices:  0 stored on surfaces, 6 ordinary
      model:     52 bytes, of which 10 are triangles
      saved:     0 bytes against ordinary coordinates alone

      """

    expect decoded_corners("hub.mpc", "STUD.STL", "--part 'Stud #2'") == whole[6..9] + whole[15..]
    expect report_of("encode STUD.STL stud.mpc --tolerance 0.01") == """
      mesh:      4 vertices, 2 triangles, 184 bytes
      surfaces:  0 found, 0 paid
      vertices:  0 stored on surfaces, 4 ordinary
      model:     42 bytes, of which 3 are triangles
      saved:     0 bytes against ordinary coordinates alone

      """
  })
}

// Its coordinates have only four places.
fn plain_bore() -> Mesh {
  tube(1, 24, (row, side) => {
    on_circle(12.0, F64(side) / 24.0, 30.0 * F64(row)).map(x => (x * 1e4).round() / 1e4)
  })
}

test "a new model with a surface is decoded to a binary STL" with scenarios {
  with_tool(() => {
    write_file("bore.obj", mesh_file.format(plain_bore()))
    expect run_command("encode bore.obj bore.mpc --tolerance 0.01 --quiet") == CommandResult {}
    expect run_command("decode bore.mpc bore.stl") == CommandResult {}
    expect report_of("encode bore.stl again.mpc --tolerance 0.1") == """
      surface   paid  triangles  vertices  description  positions  ordinary  saved  dimensions
      cylinder  yes          48        48           50        148       406    208  radius 12, axis (0, 0, 1) through (0, 0, 0)

      mesh:      48 vertices, 48 triangles, 2484 bytes
      surfaces:  1 found, 1 paid
      vertices:  48 stored on surfaces, 0 ordinary
      model:     67 bytes, of which 23 are triangles
      saved:     27 bytes against ordinary coordinates alone

      """
  })
}

test "only a name that ends in .stl gets an STL" with scenarios {
  with_hub(() => {
    for name in ["a.obj", "a.stl", "a.StL", ".stl", "ä.stl", "a.stl.obj", "astl", "stl", "a.stlä"] {
      expect run_command("decode hub.mpc {name}") == CommandResult {}
    }

    expect stl.is_binary(saved_bytes("a.stl")) and saved_bytes("a.obj").starts_with("mtllib")
    for name in ["a.StL", ".stl", "ä.stl"] { expect saved_bytes(name) == saved_bytes("a.stl") }
    for name in ["a.stl.obj", "astl", "stl", "a.stlä"] {
      expect saved_bytes(name) == saved_bytes("a.obj")
    }
  })
}

test "an STL is within tolerance, in any units and however far from the origin" with scenarios {
  with_tool(() => {
    for unit in [1e-200, 1e-44, 1e-42, 0.01, 1e36, 1e200] {
      for offset in [0.0, 2e4, 1e6, 1e11] {
        places = [vec3(0.574, 0.574, 0.574), vec3(900.3, 0.0, 7.0), vec3(0.0, 800.7, -3.0)]
        corners = places.map(place => (place + vec3(offset, 0.0, 0.0)) * unit)
        write_file("in.obj", corners.map(at => "v {at.x} {at.y} {at.z}\n").join("") + "f 1 2 3\n")
        expect run_command("encode in.obj in.mpc -t {unit}").exit_code == 0
        for at, now in decoded_corners("in.mpc", "out.stl") {
          expect distance(corners[at], now) <= unit
        }

        expect stl.is_binary(saved_bytes("out.stl")) == (1e-42 <= unit <= 0.01 and offset <= 2e4)
      }
    }
  })
}

const far_vertex = "v 0 0 0\nv 9 0 0\nv 0 9 0\nv 1000000.03 0 0\no Near\nf 1 2 3\n"

test "if one part needs a text STL, the others get one too, so that they meet" with scenarios {
  with_tool(() => {
    write_file("long.obj", far_vertex + "o Far\nf 3 2 4\n")
    expect run_command("encode long.obj long.mpc -t 0.01").exit_code == 0
    whole = decoded_corners("long.mpc", "whole.stl")
    expect whole == decoded_corners("long.mpc", "whole.obj")
    expect decoded_corners("long.mpc", "near.stl", "--part Near") == whole[..3]
    expect decoded_corners("long.mpc", "far.stl", "--part Far") == whole[3..]
  })
}

// A valve seat that's far from the origin, and a wedge at the origin that has one near copy.
fn seat_and_wedge() -> Text {
  rings = [(8.0, 0.0), (8.0, 20.0), (15.0, 20.0), (20.0, 0.0)]
  seat = tube(3, 24, (row, side) => {
    vec3(2700.0, 0.0, 0.0) + on_circle(rings[row].0, F64(side) / 24.0, rings[row].1)
  })

  wedge = bar([vec3(0.0, 0.0, 0.0), vec3(40.0, 0.0, 0.0), vec3(0.0, 30.0, 0.0)], 20.0)
  vertices = seat.vertices + wedge.vertices + [vec3(40.000_01, 0.0, 0.0)]
  exported(Mesh { vertices, triangles: [] })
    + "mtllib shop.mtl\no Seat\nusemtl steel\n{face_lines(seat.triangles)}"
    + "o Wedge\nf 97 99 103\nf 100 101 102\nf 97 98 101\nf 97 101 100\nf 98 99 102\nf 98 102 101\n"
    + "f 99 97 100\nf 99 100 102\n"
}

test "a part at the origin gets a text STL if another part is far from it" with scenarios {
  with_tool(() => {
    write_file("pair.obj", seat_and_wedge())
    expect report_of("encode pair.obj pair.mpc --tolerance 0.01") == """
      surface   paid  triangles  vertices  description  positions  ordinary  saved  dimensions
      cone      yes          48        48          111        173      1064    779  radius 20 at (2700, 0, 0), narrowing along (0, 0, 1), half angle 14.04 degrees
      cylinder  yes          48        48           92        141       559    325  radius 8, axis (0, 0, 1) through (2700, 0, 0)
      plane     yes           2         4           32         75       134     26  normal (0, 1, 0), offset 0
      plane     no            2         2           38         52        70    -20  normal (1, 0, 0), offset 0
      plane     no            2         2           73         51        70    -54  normal (0.6, 0.8, 0), offset 24
      plane     no           48         0           75          0         0    -75  normal (0, 0, 1), offset 20

      mesh:      103 vertices, 152 triangles, 5109 bytes
      joined:    1 of 103 vertices, as near copies
      surfaces:  6 found, 3 paid
      vertices:  100 stored on surfaces, 2 ordinary
      model:     203 bytes, of which 48 are triangles
      names:     2 parts, 44 bytes
      saved:     143 bytes against ordinary coordinates alone

      """

    expect run_command("decode pair.mpc wedge.stl --part Wedge") == CommandResult {}
    expect saved_bytes("wedge.stl").starts_with("solid")
    expect report_of("encode wedge.stl wedge.mpc --tolerance 0.01") == """
      surface  paid  triangles  vertices  description  positions  ordinary  saved  dimensions
      plane    no            2         4           28         75        98     -6  normal (0, 1, 0), offset 0
      plane    no            2         4           28         87        95    -20  normal (1, 0, 0), offset 0
      plane    no            2         4           66         88       118    -36  normal (0.6001, 0.7999, 0), offset 24

      mesh:      6 vertices, 8 triangles, 936 bytes
      surfaces:  3 found, 0 paid
      vertices:  0 stored on surfaces, 6 ordinary
      model:     53 bytes, of which 12 are triangles
      saved:     0 bytes against ordinary coordinates alone

      """
  })
}

test "an unused vertex doesn't make an STL text" with scenarios {
  with_tool(() => {
    write_file("stray.obj", far_vertex)
    expect run_command("encode stray.obj stray.mpc -t 0.01").exit_code == 0
    expect run_command("decode stray.mpc stray.stl") == CommandResult {}
    expect saved_bytes("stray.stl").size == 84 + 50
  })
}
