// partcoder encode MESH MODEL --tolerance DISTANCE [--no-names] [--quiet]
// partcoder decode MODEL MESH [--part NAME]...
// partcoder list MODEL
import cli
import io
import system
import ./assembly
import ./codec { Decoded }
import ./container { Tolerance }
import ./mesh { Mesh }
import ./mesh_file
import ./names { Names }
import ./report

// Makes a machined part's mesh smaller, by storing its vertices along its flats, bores and tapers.
type Command =
  | encode(mesh: cli.File, model: cli.File, Encode)  // turn an OBJ or STL mesh into a model
  | decode(model: cli.File, mesh: cli.File, Decode)  // turn a model into an OBJ, or a .stl file
  | list(model: cli.File)  // print each part's count of triangles, and its name

data Encode {
  tolerance: Tolerance,  // how far a vertex may move, in the mesh's units
  no_names: Bool,        // leave out the names of objects, groups and materials
  quiet: Bool,           // print no report
}

data Decode {
  parts: List<cli.AnyText>,  // write only the parts that are named, as `list` shows them
}

Command is cli.Cli
Encode is cli.Cli { tolerance as "-t --tolerance DISTANCE" }
Decode is cli.Cli { parts as "--part NAME" }

// A run never saves over its input, and changes files only by saving one whole.
claim before io.save(saved, _) {
  any io.read(input) returned _ { io.is_same_file(input, saved) returned false }
}

claim never uses files except [io.read, io.is_same_file, io.save]

// An input that was read, but can't be used.
data Refused { reason: Text }
data OutputIsInput {}

fn encode(input: Path, output: Path, options: Encode) {
  bytes = read_input(input, output)
  var mesh = mesh_file.parse(bytes) catch e { fail Refused { reason: "{e}" } }
  if options.no_names { mesh.names = Names {} }
  encoded = codec.encode(mesh, options.tolerance) catch e {
    at = "{e.vertex.x} {e.vertex.y} {e.vertex.z}"
    fail Refused { reason: "64-bit floats can't round the vertex at {at} to this tolerance" }
  }

  io.save(output, encoded.model)
  if options.quiet { return }
  io.with_stdout(print => print(report.text(mesh, bytes.size, options.tolerance, encoded)))
}

fn decode(input: Path, output: Path, output_name: Str, options: Decode) {
  whole = decode_or_refuse(read_input(input, output))
  format = mesh_file.format_for(output_name, whole)
  var mesh = take whole.mesh
  if not options.parts.is_empty() {
    mesh = assembly.take_out(mesh, find_parts(mesh, options.parts.map(name => name.text())))
  }

  io.save(output, mesh_file.format(mesh, format))
}

fn find_parts(mesh: Mesh, wanted: [Text]) -> Set<u32> {
  proved require mesh.is_valid()

  by_name = assembly.parts_by_name(mesh)
  var parts = Set<u32>(), unknown = List<Text>()
  for name in wanted {
    match by_name.get(system.raw_name_bytes(name)) {
      some(part) => parts.add(part)
      none => unknown.push("\"{name}\"")
    }
  }

  if not unknown.is_empty() {
    fail Refused { reason: "there's no part named " + unknown.join(" or ") }
  }

  parts
}

fn list(input: Path) {
  whole = decode_or_refuse(io.read(input))
  io.with_stdout(print => print(assembly.listing(whole.mesh)))
}

fn decode_or_refuse(model: [u8]) -> Decoded {
  claim if succeeds { result.mesh.is_valid() and codec.decode(model) returns _ }

  if not container.has_signature(model) {
    fail Refused { reason: "this isn't a model that this version of partcoder can read" }
  }

  codec.decode(model) catch _ {
    fail Refused { reason: "the model is damaged or incomplete" }
  }
}

fn read_input(input: Path, output: Path) -> List<u8> {
  bytes = io.read(input)
  if io.is_same_file(input, output) { fail OutputIsInput {} }
  bytes
}

fn main() -> u8 {
  command = cli.read<Command>("partcoder") catch e { return cli.report(e) }
  match command {
    :encode(mesh, model, options) => encode(mesh.path(), model.path(), options)
    :decode(model, mesh, options) => decode(model.path(), mesh.path(), mesh.text(), options)
    :list(model) => list(model.path())
  } catch failure {
    return match failure {
      Refused(e) => io.report(1, "partcoder: {system.unquoted_line(e.reason)}")
      OutputIsInput(_) => io.report(2, "partcoder: the output would overwrite the input")
      io.Error(e) => io.report(2, "partcoder: {e}")
    }
  }

  0
}
