// What the end-to-end tests do to the simulated machine, and how they read its answers.
import server/scenarios { CommandResult, read_file, read_file_bytes, run_command, write_file }
import ../container { with_new_checksum }
import ../main { with_tool }
import ../mesh { Mesh, Point, Triangle }
import ../mesh_file

pub fn failure(exit_code: u8, message: Str) -> CommandResult {
  CommandResult { exit_code, stderr: "partcoder: {message}\n" }
}

pub fn report_of(command: Str) -> Text {
  result = run_command(command)
  expect result.exit_code == 0 and result.stderr == ""
  result.stdout
}

pub fn saved_bytes(path: Str) -> List<u8> { read_file_bytes(path) else panic("it was just saved") }

pub fn decoded_lines(model: Str, options: Str = "") -> List<Text> {
  expect run_command("decode {model} back.obj {options}") == CommandResult {}
  (read_file("back.obj") else panic("the mesh was just saved")).lines().map(line => "{line}")
}

// Decodes to this file, and returns each triangle's corners as `encode` would read them.
pub fn decoded_corners(model: Str, output: Str, options: Str = "") -> List<Point> {
  expect run_command("decode {model} {output} {options}") == CommandResult {}
  decoded = mesh_file.parse(saved_bytes(output))
  decoded.triangles.flat_map(triangle => triangle.map(at => decoded.vertices[at]))
}

pub fn in_32_bits(points: [Point]) -> List<Point> {
  points.map(point => point.map(x => F64(F32(x))))
}

// An OBJ as an exporter would write it, with six places. A report gives its input's size.
pub fn exported(mesh: Mesh) -> Text {
  lines = mesh.vertices.map(at => "v {at.x.to_fixed(6)} {at.y.to_fixed(6)} {at.z.to_fixed(6)}\n")
  lines.join("") + face_lines(mesh.triangles)
}

pub fn face_lines(triangles: [Triangle]) -> Text {
  triangles.map(([a, b, c]) => "f {a + 1} {b + 1} {c + 1}\n").join("")
}

pub fn forged(model: [u8], from: [u8], to: [u8]) -> List<u8> {
  with_new_checksum(model.replace(from, to))
}

pub const hub = "mtllib shop.mtl\nv 0 0 0\nv 9 0 0\nv 0 9 0\nv 0 0 9\nv 9 9 9\nv 5 -4 2\nv 7 7 7\n"
  + "f 1 2 3\ng Shim\nf 1 2 4\no Spare\no Stud #2\nusemtl zinc\nf 2 5 4\no Hub\ng bore\n"
  + "usemtl cast iron\nf 1 3 4\nf 3 5 4\nf 2 3 5\nmtllib shop.mtl\no   Stud #2  \ng\nf 6 5 2\n"

pub fn with_hub(scene: fn()) {
  with_tool(() => {
    write_file("hub.obj", hub)
    expect run_command("encode hub.obj hub.mpc --tolerance 0.01 --quiet") == CommandResult {}
    scene()
  })
}
