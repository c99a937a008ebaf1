// Keeping names, listing parts and taking them out.
import system
import server/scenarios { CommandResult, read_file_bytes, run_command, write_file }
import ../main { corner, with_tool }
import ./steps { decoded_lines, failure, forged, hub, report_of, saved_bytes, with_hub }

test "an assembly comes back with its names" with scenarios {
  with_hub(() => {
    lines = decoded_lines("hub.mpc")
    expect lines[0] == "mtllib shop.mtl" and lines[1..8].all(line => line.starts_with("v "))
    expect lines[8..] == [
      "f 1 2 3", "g Shim", "f 1 2 4", "o Stud #2", "usemtl zinc", "f 2 5 4", "o Hub", "g bore",
      "usemtl cast iron", "f 1 3 4", "f 3 5 4", "f 2 3 5", "o Stud #2", "g", "f 6 5 2",
    ]

    expect not saved_bytes("hub.mpc").contains("Spare")
    expect saved_bytes("hub.mpc").find_all_bytes("Stud #2").size == 1
  })
}

test "list shows the parts in the order of their first triangles" with scenarios {
  with_hub(() => {
    expect report_of("list hub.mpc") == "1\t\n1\tShim\n2\tStud #2\n3\tHub\n"
    expect run_command("encode corner.obj corner.mpc -t 1").exit_code == 0
    expect report_of("list corner.mpc") == "4\t\n"
  })
}

fn solid(name: Str, corners: [Str]) -> Text {
  vertices = corners.map(place => "vertex {place}\n").join("")
  "solid{name}\nfacet normal 0 0 0\nouter loop\n{vertices}endloop\nendfacet\nendsolid{name}\n"
}

fn with_caliper(scene: fn()) {
  caliper = solid(" Gehäuse", ["0 0 0", "9 0 0", "0 9 0"])
    + solid(` pad\left`, ["9 0 0", "0 0 9", "0 9 0"])
    + "solid Spare\nendsolid Spare\n"
    + solid("", ["0 0 9", "9 9 9", "0 9 0"])
    + solid(" Gehäuse", ["0 0 0", "0 9 0", "0 0 9"])
  with_tool(() => {
    write_file("caliper.stl", caliper)
    expect run_command("encode caliper.stl caliper.mpc --tolerance 0.01 --quiet")
      == CommandResult {}
    scene()
  })
}

test "an STL's solids are listed as parts" with scenarios {
  with_caliper(() => {
    expect report_of("list caliper.mpc") == "2\tGehäuse\n1\tpad\\x5cleft\n1\t\n"
  })
}

test "a part comes out with its names, and its vertices are the whole's" with scenarios {
  with_hub(() => {
    whole = decoded_lines("hub.mpc")
    stud = decoded_lines("hub.mpc", "--part 'Stud #2'")
    expect stud[..5] == ["mtllib shop.mtl", whole[2], whole[4], whole[5], whole[6]]
    expect stud[5..]
      == ["o Stud #2", "g Shim", "usemtl zinc", "f 1 3 2", "g", "usemtl cast iron", "f 4 3 1"]

    // The last vertex is in no triangle.
    expect decoded_lines("hub.mpc", "--part Hub --part 'Stud #2' --part Shim --part Hub --part=")
      == whole[..7] + whole[8..]
  })
}

test "parts are named as list shows them, and keep the model's order" with scenarios {
  with_caliper(() => {
    whole = decoded_lines("caliper.mpc")
    pads = decoded_lines("caliper.mpc", `--part '' --part 'pad\x5cleft'`)
    expect pads[..4] == whole[1..5]
    expect pads[4..] == [`o pad\left`, "f 1 3 2", "o", "f 3 4 2"]
    expect run_command(`decode caliper.mpc out --part 'pad\left' --part 'Geh\xc3\xa4use'`)
      == failure(1, `there's no part named "pad\left" or "Geh\xc3\xa4use"`)
  })
}

test "a name that isn't a part exits with 1, and nothing is written" with scenarios {
  with_hub(() => {
    expect run_command("decode hub.mpc none.obj --part Hub --part bore")
      == failure(1, `there's no part named "bore"`)
    expect run_command("decode hub.mpc none.stl --part Hub --part bore")
      == failure(1, `there's no part named "bore"`)
    expect read_file_bytes("none.obj") is none and read_file_bytes("none.stl") is none
  })
}

test "a part's name may look like an option, or like a file name's escaped byte" with scenarios {
  with_tool(() => {
    for name in ["-x", "--help", "--", "\u{10feff}"] {
      write_file("odd.obj", corner + "o {name}\nf 1 2 3\n")
      expect run_command("encode odd.obj odd.mpc -t 1").exit_code == 0
      argument = system.decode_file_name(name)  // This is the form that a real one arrives in.
      expect decoded_lines("odd.mpc", "--part {argument}")[3..] == ["o {name}", "f 1 2 3"]
    }
  })
}

test "list and decode refuse the same models" with scenarios {
  with_hub(() => {
    model = saved_bytes("hub.mpc")
    write_file("renamed.mpc", forged(model, "cast iron", "a v 1 2 3"))
    expect run_command("list renamed.mpc") == run_command("list hub.mpc")

    damaged = failure(1, "the model is damaged or incomplete")
    for bytes in [
      model.replace("Shim", "Slim"),
      forged(model, "cast iron", "a\nv 1 2 3"),
      forged(model, "cast iron", "a\rf 1 2 3"),
      forged(model, model[model.size - 14..model.size - 4], []),  // The vertices are cut short.
    ] {
      write_file("bad.mpc", bytes)
      expect run_command("list bad.mpc") == damaged and run_command("decode bad.mpc out") == damaged
      expect run_command("decode bad.mpc out.stl") == damaged and read_file_bytes("out.stl") is none
    }

    expect run_command("list hub.obj") == run_command("decode hub.obj out")
    expect run_command("list x") == failure(2, "\"x\": no such file or folder")
    expect read_file_bytes("out") is none
  })
}

test "the report says what the names added" with scenarios {
  with_hub(() => {
    size = saved_bytes("hub.mpc").size
    expect report_of("encode hub.obj hub.mpc --tolerance 0.01") == """
      mesh:      7 vertices, 7 triangles, 228 bytes
      surfaces:  0 found, 0 paid
      vertices:  0 stored on surfaces, 7 ordinary
      model:     {size} bytes, of which 11 are triangles
      names:     4 parts, {size - 59} bytes
      saved:     0 bytes against ordinary coordinates alone

      """
  })
}

test "--no-names gives the model of a mesh that has none" with scenarios {
  with_hub(() => {
    expect report_of("encode hub.obj plain.mpc --tolerance 0.01 --no-names") == """
      mesh:      7 vertices, 7 triangles, 228 bytes
      surfaces:  0 found, 0 paid
      vertices:  0 stored on surfaces, 7 ordinary
      model:     59 bytes, of which 11 are triangles
      saved:     0 bytes against ordinary coordinates alone

      """

    bare = hub.lines().filter(line => line.starts_with("v ") or line.starts_with("f "))
    write_file("bare.obj", bare.join("\n"))
    expect run_command("encode bare.obj bare.mpc -t 0.01").exit_code == 0
    expect saved_bytes("plain.mpc") == saved_bytes("bare.mpc")
  })
}
