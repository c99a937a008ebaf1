// Decoding a model from each version of the format, and which kind of STL it gets.
import vectors { vec3 }
import server/scenarios { CommandResult, run_command, write_file }
import ../kept_models { bore_v1, bore_v3, bore_v4, hub_v2, mixed_v1 }
import ../main { with_tool }
import ../mesh { Mesh }
import ../mesh_file
import ../samples { casting, distance, on_circle, posed, tube, turned }
import ./steps {
  decoded_corners, decoded_lines, forged, in_32_bits, report_of, saved_bytes, with_hub,
}

test "a model from the second version still decodes" with scenarios {
  with_hub(() => {
    write_file("kept.mpc", hub_v2)
    expect decoded_lines("kept.mpc") == decoded_lines("hub.mpc")
  })
}

// The first model has a tolerance of 0.0001, which is too fine for a binary STL.
test "a model from the first or second version is decoded to STL" with scenarios {
  with_tool(() => {
    write_file("first.mpc", mixed_v1)
    write_file("second.mpc", hub_v2)
    expect decoded_corners("first.mpc", "a.stl") == decoded_corners("first.mpc", "a.obj")
    expect decoded_corners("second.mpc", "b.stl")
      == in_32_bits(decoded_corners("second.mpc", "b.obj"))
  })
}

// One vertex is at the very edge of a tolerance of 0.01 from its cell on the cylinder.
fn dented_bore() -> Mesh {
  var mesh = tube(2, 24, (row, side) => {
    vec3(280.0, 0.0, 0.0) + on_circle(12.0007, F64(side) / 24.0, 11.5 * F64(row))
  })

  mesh.vertices[39] = vec3(271.513_651, -8.492_599, 11.494_26)
  mesh
}

fn expect_stl_of_dented_bore(model: Str) {
  mesh = dented_bore()
  corners = mesh.triangles.flat_map(triangle => mesh.corners_of(triangle))
  written = decoded_corners(model, "bore.stl")
  expect written.size == corners.size
  for at, now in written { expect distance(corners[at], now) <= 0.01 }
}

test "a published model's STL is within tolerance, though its surface left no room" with scenarios {
  with_tool(() => {
    write_file("published.mpc", bore_v1)
    expect_stl_of_dented_bore("published.mpc")
  })
}

test "a new model of the dented bore gets a binary STL, and is no larger for it" with scenarios {
  with_tool(() => {
    write_file("bore.obj", mesh_file.format(dented_bore()))
    expect run_command("encode bore.obj bore.mpc --tolerance 0.01 --quiet") == CommandResult {}
    expect_stl_of_dented_bore("bore.mpc")
    expect saved_bytes("bore.mpc").size == 91 and saved_bytes("bore.stl").size == 4884
  })
}

test "a model from the third or fourth version still decodes, to a binary STL" with scenarios {
  with_tool(() => {
    for (model, listing) in [(bore_v3, "96\t\n"), (bore_v4, "96\tBore\n")] {
      write_file("kept.mpc", model)
      expect_stl_of_dented_bore("kept.mpc")
      expect saved_bytes("bore.stl").size == 4884 and report_of("list kept.mpc") == listing
    }
  })
}

// Saves the mesh as new.mpc, and as published.mpc with the signature that older encoders wrote.
fn publish(mesh: Mesh, has_names: Bool) {
  library = if has_names { "mtllib shop.mtl\n" } else { "" }
  write_file("in.obj", concat([library, mesh_file.format(mesh)]))
  expect run_command("encode in.obj new.mpc --tolerance 0.1 --quiet") == CommandResult {}
  model = saved_bytes("new.mpc")
  write_file("published.mpc", forged(model, model[..4], concat(["MPC", [1 + u8(has_names)]])))
}

// On a surface, older encoders only made sure of the OBJ. So the vertex may have been a whole
// tolerance from there, on the side that an STL moves away from.
test "whatever mesh a published surface came from, its STL is within tolerance" (
  seed: Int,
  has_names: Bool,
) with scenarios {
  with_tool(() => {
    publish(posed(turned([(100.0, 0.0), (each(100.0, 150.0), 300.0)], 24, 2), seed), has_names)
    in_obj = decoded_corners("published.mpc", "published.obj")
    expect in_obj == decoded_corners("new.mpc", "new.obj")
    for at, in_stl in decoded_corners("published.mpc", "published.stl") {
      furthest = in_obj[at] + (in_obj[at] - in_stl).normalize_or_zero() * 0.099_999_999
      expect distance(furthest, in_stl) <= 0.1
    }

    expect decoded_corners("new.mpc", "new.stl") == in_32_bits(in_obj)
  })
}

test "a model with no surface is as it was published, and so is its STL" (
  seed: Int,
  has_names: Bool,
) with scenarios {
  with_tool(() => {
    publish(posed(casting(2, seed), seed), has_names)
    expect saved_bytes("new.mpc") == saved_bytes("published.mpc")
    expect decoded_corners("published.mpc", "published.stl")
      == in_32_bits(decoded_corners("published.mpc", "published.obj"))
  })
}
