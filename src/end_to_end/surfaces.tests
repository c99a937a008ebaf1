// Which surfaces the report lists.
import server/scenarios { write_file }
import ../main { with_tool }
import ../mesh { Mesh }
import ../mesh_file
import ../samples { bar, boss, flatted_circle, taper }
import ./steps { report_of }

// Encodes the mesh at a tolerance of 0.01, and returns the rows of the report's table in
// alphabetical order, without their bills.
fn rows_for(mesh: Mesh) -> List<Text> {
  write_file("part.obj", mesh_file.format(mesh))
  table_text = report_of("encode part.obj part.mpc --tolerance 0.01").cut_text("mesh:").0
  rows = table_text.lines().map(line => line.words().list())
  surfaces = rows.filter(words => words.size > 0 and words[0] != "surface")
  surfaces.map(words => (words[..3] + words[8..]).join(" ")).sorted()
}

test "a fine taper is one cone, which pays" with scenarios {
  with_tool(() => {
    expect rows_for(taper(20.0, 35.0, 100.0, 256, 2)) == [
      "cone yes 1024 radius 35 at (0, 0, 100), narrowing along (0, 0, -1), half angle 8.53 degrees",
    ]
  })
}

test "a bore through a rough casting pays, whether it comes first or last" with scenarios {
  with_tool(() => {
    last = boss(10.0, 32, 0.0, at => 0.1 * F64(at * at).sin())
    first = Mesh { ..last, triangles: last.triangles[512..] + last.triangles[..512] }
    for mesh in [first, last] {
      expect rows_for(mesh) == ["cylinder yes 64 radius 10, axis (0, 0, 1) through (0, 0, 0)"]
    }
  })
}

test "a shaft's flat has its own row" with scenarios {
  with_tool(() => {
    expect rows_for(bar(flatted_circle(5.0, 3.0, 32), 30.0)) == [
      "cylinder yes 64 radius 5, axis (0, 0, 1) through (0, 0, 0)",
      "plane no 2 normal (1, 0, 0), offset 3",
    ]
  })
}

test "each of a wedge's flats has its own row, whether its ends come first or last" with scenarios {
  with_tool(() => {
    corners = "v 0 0 0\nv 40 0 0\nv 0 30 0\nv 0 0 20\nv 40 0 20\nv 0 30 20\n"
    ends = "f 1 3 2\nf 4 5 6\n"
    sides = "f 1 2 5\nf 1 5 4\nf 2 3 6\nf 2 6 5\nf 3 1 4\nf 3 4 6\n"
    for faces in [sides + ends, ends + sides] {
      expect rows_for(mesh_file.parse(corners + faces)) == [
        "plane no 2 normal (0, 1, 0), offset 0",
        "plane no 2 normal (0.6, 0.8, 0), offset 24",
        "plane no 2 normal (1, 0, 0), offset 0",
      ]
    }
  })
}
