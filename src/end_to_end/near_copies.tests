// Joining vertices that differ by a rounding error.
import server/scenarios { run_command, write_file }
import ../main { with_tool }
import ./steps { decoded_lines, report_of }

// Two triangles share an edge, but its copies are on either side of a cell's boundary at 0.01.
const seam = "v 0 0 0\nv 5.755749 0 0\nv 5.755749 5 0\n"
  + "v 5.755751 0 0\nv 9 0 4\nv 5.755751 5 0\nf 1 2 3\nf 4 5 6\n"

test "a seam whose copies differ in their last digit stays closed" with scenarios {
  with_tool(() => {
    write_file("seam.obj", seam)
    expect run_command("encode seam.obj seam.mpc --tolerance 0.01").exit_code == 0
    lines = decoded_lines("seam.mpc")
    expect lines[6..] == ["f 1 2 3", "f 4 5 6"]
    expect lines[3] == lines[1] and lines[5] == lines[2]
  })
}

test "the report counts near copies, and has no such line if there are none" with scenarios {
  with_tool(() => {
    write_file("seam.obj", seam)
    expect report_of("encode seam.obj seam.mpc --tolerance 0.01") == """
      mesh:      6 vertices, 2 triangles, 92 bytes
      joined:    2 of 6 vertices, as near copies
      surfaces:  0 found, 0 paid
      vertices:  0 stored on surfaces, 4 ordinary
      model:     38 bytes, of which 3 are triangles
      saved:     0 bytes against ordinary coordinates alone

      """
    expect report_of("encode seam.obj seam.mpc --tolerance 0.0005") == """
      mesh:      6 vertices, 2 triangles, 92 bytes
      surfaces:  0 found, 0 paid
      vertices:  0 stored on surfaces, 6 ordinary
      model:     49 bytes, of which 3 are triangles
      saved:     0 bytes against ordinary coordinates alone

      """
  })
}

test "a copy's distance is a straight line" with scenarios {
  with_tool(() => {
    mesh = "v 0 0 0\nv 5 0 0\nv 5 5 0\nv 5.00001 0.00001 0.00001\nv 9 0 4\nv 5.000015 5.000015 0\n"
      + "f 1 2 3\nf 4 5 6\n"
    write_file("slant.obj", mesh)
    expect report_of("encode slant.obj slant.mpc --tolerance 0.01") == """
      mesh:      6 vertices, 2 triangles, 96 bytes
      joined:    1 of 6 vertices, as near copies
      surfaces:  0 found, 0 paid
      vertices:  0 stored on surfaces, 5 ordinary
      model:     44 bytes, of which 3 are triangles
      saved:     0 bytes against ordinary coordinates alone

      """
  })
}

test "a chain of copies isn't joined from end to end" with scenarios {
  with_tool(() => {
    mesh = "v 0.574 0 0\nv 20 0 0\nv 0 20 0\nv 0.5755 0 0\nv 0 0 20\nv 0 -20 0\nv 0.577 0 0\n"
      + "v -20 0 0\nv 0 9 -20\nv 0.5757 0 0\nv 9 9 9\nv 9 -9 -9\nf 1 2 3\nf 4 5 6\nf 7 8 9\n"
      + "f 10 11 12\n"
    write_file("chain.obj", mesh)
    expect report_of("encode chain.obj chain.mpc --tolerance 1") == """
      mesh:      12 vertices, 4 triangles, 160 bytes
      joined:    2 of 12 vertices, as near copies
      surfaces:  0 found, 0 paid
      vertices:  0 stored on surfaces, 10 ordinary
      model:     54 bytes, of which 5 are triangles
      saved:     0 bytes against ordinary coordinates alone

      """

    lines = decoded_lines("chain.mpc")
    expect lines[3] == lines[0] and lines[9] == lines[0] and lines[6] != lines[0]
  })
}

test "an STL's near copies have numbers of their own" with scenarios {
  with_tool(() => {
    mesh = "solid wrap\nfacet normal 0 0 0\nouter loop\nvertex 10 0 0\nvertex 10 0 8\n"
      + "vertex 7 7 0\nendloop\nendfacet\nfacet normal 0 0 0\nouter loop\n"
      + "vertex 10 -2.449e-15 8\nvertex 10 -2.449e-15 0\nvertex 7 -7 0\nendloop\nendfacet\n"
      + "facet normal 0 0 0\nouter loop\nvertex 10 -2.449e-15 0\nvertex 0 0 -6\nvertex 7 -7 0\n"
      + "endloop\nendfacet\nendsolid wrap\n"
    write_file("wrap.stl", mesh)
    expect report_of("encode wrap.stl wrap.mpc --tolerance 0.01") == """
      mesh:      7 vertices, 3 triangles, 318 bytes
      joined:    2 of 7 vertices, as near copies
      surfaces:  0 found, 0 paid
      vertices:  0 stored on surfaces, 5 ordinary
      model:     48 bytes, of which 5 are triangles
      saved:     0 bytes against ordinary coordinates alone

      """

    lines = decoded_lines("wrap.mpc")
    expect lines[3] == lines[1] and lines[4] == lines[0]
    expect lines[7..] == ["f 1 2 3", "f 4 5 6", "f 5 7 6"]
  })
}

test "a triangle whose corners are joined stays, and exact copies aren't counted" with scenarios {
  with_tool(() => {
    mesh = "v 1 2 3\nv 1.000001 2 3\nv 1 2.000001 3\nv 1 2 3\nf 1 2 3\nf 4 3 2\n"
    write_file("speck.obj", mesh)
    expect report_of("encode speck.obj speck.mpc --tolerance 0.01") == """
      mesh:      4 vertices, 2 triangles, 62 bytes
      joined:    2 of 4 vertices, as near copies
      surfaces:  0 found, 0 paid
      vertices:  0 stored on surfaces, 1 ordinary
      model:     30 bytes, of which 3 are triangles
      saved:     0 bytes against ordinary coordinates alone

      """

    lines = decoded_lines("speck.mpc")
    expect lines[1..] == [lines[0], lines[0], lines[0], "f 1 2 3", "f 4 3 2"]
  })
}
