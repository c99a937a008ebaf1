// Which surfaces the report lists.
import server/scenarios { write_file }
import ../main { with_tool }
import ../mesh { Mesh }
import ../mesh_file
import ../samples { bar, boss, bumpy_flats, flatted_circle, taper }
import ./steps { exported, report_of }

// Encodes the mesh at a tolerance of 0.01, and returns the rows of the report's table in
// alphabetical order, without their bills.
fn rows_for(mesh: Mesh) -> List<Text> {
  write_file("part.obj", mesh_file.format(mesh))
  table_text = report_of("encode part.obj part.mpc --tolerance 0.01").cut_text("mesh:").0
  rows = table_text.lines().map(line => line.words().list())
  surfaces = rows.filter(words => words.size > 0 and words[0] != "surface")
  surfaces.map(words => (words[..3] + words[8..]).join(" ")).sorted()
}

test "a fine taper is one cone, which pays" with scenarios {
  with_tool(() => {
    expect rows_for(taper(20.0, 35.0, 100.0, 256, 2)) == [
      "cone yes 1024 radius 35 at (0, 0, 100), narrowing along (0, 0, -1), half angle 8.53 degrees",
    ]
  })
}

fn rough_boss() -> Mesh { boss(10.0, 32, 0.0, at => 0.1 * F64(at * at).sin()) }

test "a bore stores its rims, and the casting around it stays ordinary" with scenarios {
  with_tool(() => {
    write_file("boss.obj", exported(rough_boss()))
    expect report_of("encode boss.obj boss.mpc --tolerance 0.01") == """
      surface   paid  triangles  vertices  description  positions  ordinary  saved  dimensions
      cylinder  yes          64        64           64        498      1240    678  radius 10, axis (0, 0, 1) through (0, 0, 0)

      mesh:      320 vertices, 576 triangles, 17501 bytes
      surfaces:  1 found, 1 paid
      vertices:  64 stored on surfaces, 256 ordinary
      model:     926 bytes, of which 76 are triangles
      saved:     85 bytes against ordinary coordinates alone

      """
  })
}

test "a bore through a rough casting pays, whether it comes first or last" with scenarios {
  with_tool(() => {
    last = rough_boss()
    first = Mesh { ..last, triangles: last.triangles[512..] + last.triangles[..512] }
    for mesh in [first, last] {
      expect rows_for(mesh) == ["cylinder yes 64 radius 10, axis (0, 0, 1) through (0, 0, 0)"]
    }
  })
}

test "a shaft's flat has its own row" with scenarios {
  with_tool(() => {
    expect rows_for(bar(flatted_circle(5.0, 3.0, 32), 30.0)) == [
      "cylinder yes 64 radius 5, axis (0, 0, 1) through (0, 0, 0)",
      "plane no 2 normal (1, 0, 0), offset 3",
    ]
  })
}

test "a shaft's flat leaves all of its vertices to the cylinder" with scenarios {
  with_tool(() => {
    write_file("shaft.obj", exported(bar(flatted_circle(5.0, 3.0, 32), 30.0)))
    expect report_of("encode shaft.obj shaft.mpc --tolerance 0.01") == """
      surface   paid  triangles  vertices  description  positions  ordinary  saved  dimensions
      cylinder  yes          64        66           57        177       606    372  radius 5, axis (0, 0, 1) through (0, 0, 0)
      plane     no            2         0           52          0         0    -53  normal (1, 0, 0), offset 3

      mesh:      66 vertices, 66 triangles, 2724 bytes
      surfaces:  2 found, 1 paid
      vertices:  66 stored on surfaces, 0 ordinary
      model:     69 bytes, of which 20 are triangles
      saved:     47 bytes against ordinary coordinates alone

      """
  })
}

test "each of a wedge's flats has its own row, whether its ends come first or last" with scenarios {
  with_tool(() => {
    corners = "v 0 0 0\nv 40 0 0\nv 0 30 0\nv 0 0 20\nv 40 0 20\nv 0 30 20\n"
    ends = "f 1 3 2\nf 4 5 6\n"
    sides = "f 1 2 5\nf 1 5 4\nf 2 3 6\nf 2 6 5\nf 3 1 4\nf 3 4 6\n"
    for faces in [sides + ends, ends + sides] {
      expect rows_for(mesh_file.parse(corners + faces)) == [
        "plane no 2 normal (0, 1, 0), offset 0",
        "plane no 2 normal (0.6, 0.8, 0), offset 24",
        "plane no 2 normal (1, 0, 0), offset 0",
      ]
    }
  })
}

test "flats that near copies stop from paying together are listed as unpaid" with scenarios {
  with_tool(() => {
    write_file("flats.obj", exported(bumpy_flats([20, 12, 1, 60, 68, 79], 0.0019)))
    expect report_of("encode flats.obj flats.mpc --tolerance 1") == """
      surface  paid  triangles  vertices  description  positions  ordinary  saved  dimensions
      plane    no          128        80           65        157       197    -25  normal (1, 0, 0), offset 23.5
      plane    no          128        80           60        157       164    -54  normal (1, 0, 0), offset 0.5

      mesh:      164 vertices, 256 triangles, 8378 bytes
      joined:    2 of 164 vertices, as near copies
      surfaces:  2 found, 0 paid
      vertices:  0 stored on surfaces, 162 ordinary
      model:     141 bytes, of which 58 are triangles
      saved:     0 bytes against ordinary coordinates alone

      """
  })
}
