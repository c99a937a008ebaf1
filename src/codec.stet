// Turns a mesh into a model file, and back.
//
// The vertex stream has the seams, then each patch after a 1 bit, then a 0 bit, and then the
// ordinary cells of the points that no patch stored, along a route through the whole mesh.
import ./audit { Receipt, each_surface_pays }
import ./cells { Cell, CellCoder, center_of, space }
import ./container { Container, Tolerance, padded_size }
import ./entropy { Damaged, Decoder, Encoder, Span }
import ./fidelity { are_reachable, is_faithful, stay_together }
import ./mesh { Mesh, Point, Triangle }
import ./name_stream
import ./names { Names }
import ./patch { Patch, Placed }
import ./regions
import ./route { Walker, through_all }
import ./seams { Seams }
import ./selection { Bill, Trial, try_surfaces }
import ./survey { OutOfReach, Survey }
import ./topology { Topology }
import ./triangles

pub data Encoded {
  model: List<u8>,
  trials: List<Trial>,
  point_count: Size,  // Copies of a vertex count as one.
  near_copy_count: Size,
  size_without_surfaces: Size,
  triangle_stream_size: Size,  // With its padding.
  names_size: Size,            // What the names added to the model.
}

pub fn encode(mesh: Mesh, tolerance: Tolerance) -> Encoded fails OutOfReach {
  proved require mesh.is_valid()

  // These hold because the model is decoded and checked below, on every call.
  claim if succeeds { is_faithful(mesh, decode(result.model).mesh, tolerance) }
  claim if succeeds {
    stay_together(mesh.vertices, decode(result.model).mesh.vertices)
  }

  claim if succeeds { each_surface_pays returned true }

  // A copy, exact or near, comes back in the same place as its original.
  claim if succeeds {
    Seams.find(mesh.vertices, tolerance).0.are_closed_in(decode(result.model).mesh.vertices)
  }

  // In any usual units, no mesh within a trillion tolerances of 0 is refused, joined or not.
  claim if are_reachable(mesh.vertices, tolerance) { succeeds }

  // The report's figure is the one in the file.
  claim if succeeds {
    result.triangle_stream_size == container.unpack(result.model).triangle_stream.size
  }

  survey = Survey(mesh, tolerance)
  trials = try_surfaces(survey, regions.find(survey.topology, survey.scaled_points))
  used = selection.used(trials)
  triangle_stream = triangles.encode(mesh.triangles, mesh.vertices.size)
  coded_names = name_stream.encode(mesh.names)
  (model, receipt) = write(survey, triangle_stream, used.map(trial => trial.patch), coded_names)
  check_bills(survey, receipt, used.map(trial => trial.bill))

  size_without_surfaces = write(survey, triangle_stream, [], coded_names).0.size
  check_model(model, mesh, tolerance, size_without_surfaces)

  Encoded {
    model,
    trials,
    point_count: survey.points.size,
    near_copy_count: survey.near_copies.count(),
    size_without_surfaces,
    triangle_stream_size: padded_size(triangle_stream, mesh.vertices.size, mesh.triangles.size),
    names_size: container.names_size(coded_names),
  }
}

fn check_bills(survey: Survey, take receipt: Receipt, bills: [Bill]) {
  if not each_surface_pays(survey, receipt, bills) {
    panic("a surface doesn't save what its bill says")
  }
}

fn check_model(model: [u8], mesh: Mesh, tolerance: Tolerance, size_without_surfaces: Size) {
  // This much is proved of every model before it's checked.
  proved require if decode(model) returns decoded {
    decoded.mesh.triangles == mesh.triangles
      and decoded.mesh.names == mesh.names
      and stay_together(mesh.vertices, decoded.mesh.vertices)
  }

  decoded = decode(model) catch _ { panic("the encoder wrote a model that doesn't decode") }
  if not is_faithful(mesh, decoded.mesh, tolerance) { panic("the encoder changed the mesh") }
  if model.size > size_without_surfaces { panic("the surfaces made the model larger") }
}

// The model's checksum and header are good, and its triangle stream is this mesh's.
spec fn has_triangles_of(model: [u8], mesh: Mesh) -> Bool {
  container.unpack(model) returns file
    and file.vertex_count == mesh.vertices.size
    and file.triangle_count == mesh.triangles.size
    and triangles.spells(file.triangle_stream, mesh.triangles, file.vertex_count)
}

// Its triangle stream is as long as this one, with the padding for the survey's mesh.
spec fn has_triangle_size(model: [u8], triangle_stream: [u8], survey: Survey) -> Bool {
  container.unpack(model) returns file
    and file.triangle_stream.size == padded_size(
      triangle_stream, survey.seams.point_of_vertex.size, survey.topology.triangles.size,
    )
}

// Its vertex stream starts with these seams.
spec fn has_seams(model: [u8], seams: Seams) -> Bool {
  container.unpack(model) returns file
    and file.vertex_count == seams.point_of_vertex.size
    and seams.span_after(Span.whole()).has(file.vertex_stream)
}

// Its name stream is these bytes.
spec fn has_name_stream(model: [u8], coded_names: [u8]) -> Bool {
  container.unpack(model) returns file and file.name_stream == coded_names
}

fn write(
  survey: Survey,
  triangle_stream: [u8],
  patches: [Patch],
  coded_names: [u8] = [],
) -> (List<u8>, Receipt) {
  // No point is ever written on a surface that would put it, or a copy of it, out of tolerance.
  proved require every patch in patches { patch.fits(survey) and patch.fits_copies(survey) }
  claim has_seams(result.0, survey.seams) and has_name_stream(result.0, coded_names)
  claim has_triangle_size(result.0, triangle_stream, survey)
  claim every mesh: Mesh {
    if survey.is_of(mesh)
        and triangles.spells(triangle_stream, mesh.triangles, mesh.vertices.size) {
      has_triangles_of(result.0, mesh)
    }
  }

  var encoder = Encoder(), placements = Placements(survey.points.size)
  var patch_bits = List<F64>(), owner_of_point = List<u32?>.filled(survey.points.size, none)
  survey.seams.put(edit encoder)
  encoder.mark()
  for number, patch in patches {
    bits_before = encoder.bits()
    encoder.put_bits(1, 1)
    patch.put_description(edit encoder)
    patch.put_cells(edit encoder)
    patch_bits.push(encoder.bits() - bits_before)
    for placed in patch.placed() {
      placements.add(placed) catch _ { panic("a point is on one surface at most") }
      owner_of_point[placed.point] = u32(number)
    }
  }

  encoder.put_bits(0, 1)
  var coder = CellCoder(space), cells = copy survey.cells
  for at, gate in survey.route.gates {
    match placements.find(survey.route.points[at]) {
      some(placed) => cells[at] = placed.nearest
      none => coder.put(edit encoder, gate, cells, at)
    }
  }

  // A patch that fits has room for a binary STL's rounding, so any surfaces are checked ones.
  has_checked_surfaces = not patches.is_empty()
  model = pack(survey, triangle_stream, coded_names, encoder.finish(), has_checked_surfaces)
  owners = survey.route.points.map(point => owner_of_point[point])
  (model, Receipt { patch_bits, owners, cells, coder })
}

fn pack(
  survey: Survey,
  triangle_stream: [u8],
  coded_names: [u8],
  vertex_stream: [u8],
  has_checked_surfaces: Bool,
) -> List<u8> {
  claim has_name_stream(result, coded_names)
  claim has_triangle_size(result, triangle_stream, survey)
  claim if survey.seams.span_after(Span.whole()).has(vertex_stream) {
    has_seams(result, survey.seams)
  }

  claim every mesh: Mesh {
    if survey.is_of(mesh)
        and triangles.spells(triangle_stream, mesh.triangles, mesh.vertices.size) {
      has_triangles_of(result, mesh)
    }
  }

  file = Container {
    tolerance: survey.tolerance,
    vertex_count: survey.seams.point_of_vertex.size,
    triangle_count: survey.topology.triangles.size,
    triangle_stream,
    name_stream: coded_names,
    vertex_stream,
    has_checked_surfaces,
  }

  // Padding changes nothing, since the decoder reads zeros after a stream's end anyway.
  prove every faces: List<Triangle> {
    if triangles.spells(triangle_stream, faces, file.vertex_count) {
      triangles.spells(triangle_stream + file.padding(), faces, file.vertex_count)
    }
  }

  container.pack(file)
}

pub data Decoded {
  mesh: Mesh,
  tolerance: Tolerance,

  // It has surfaces from an older encoder, which may have left no room for a binary STL's rounding.
  has_unchecked_surfaces: Bool,
}

pub fn decode(model: [u8]) -> Decoded fails Damaged {
  // No file crashes the decoder or keeps it going forever, however it was forged.
  claim never panics
  claim terminates

  // Even a forged file gives triangles whose corners exist, and can't give a huge mesh.
  claim if succeeds { result.mesh.is_valid() }
  claim if succeeds {
    result.mesh.vertices.size + result.mesh.triangles.size
      <= container.max_items_per_byte * model.size
  }

  claim every mesh: Mesh {
    if succeeds and has_triangles_of(model, mesh) {
      result.mesh.triangles == mesh.triangles and result.mesh.vertices.size == mesh.vertices.size
    }
  }

  claim every seams: Seams {
    if succeeds and has_seams(model, seams) { seams.are_closed_in(result.mesh.vertices) }
  }

  claim every put: Names {
    if succeeds
        and container.unpack(model) returns packed
        and put.are_for(packed.triangle_count)
        and name_stream.spells(packed.name_stream, put) {
      result.mesh.names == put
    }
  }

  file = container.unpack(model)
  faces = triangles.decode(file.triangle_stream, file.triangle_count, file.vertex_count)
  var decoder = Decoder(file.vertex_stream)
  seams = Seams.read(edit decoder, file.vertex_count)
  (scaled_points, has_surfaces) = read_points(edit decoder, seams.join(faces))
  points = scaled_points.map(point => point * file.tolerance)
  if not points.all(point => point.is_finite()) { fail Damaged {} }
  names = name_stream.decode(file.name_stream, file.triangle_count)
  Decoded {
    mesh: Mesh { vertices: seams.vertices(points), triangles: faces, names },
    tolerance: file.tolerance,
    has_unchecked_surfaces: has_surfaces and not file.has_checked_surfaces,
  }
}

// Returns the points, measured in tolerances, and whether there were any surfaces.
fn read_points(edit decoder: Decoder, topology: Topology) -> (List<Point>, Bool) fails Damaged {
  claim never panics
  claim if succeeds { result.0.size == topology.point_count }

  var placements = Placements(topology.point_count), walker = Walker(topology)
  var is_covered = List.filled(topology.triangles.size, false), has_surfaces = false
  while decoder.bits(1) == 1 {
    // Each patch covers a new triangle, so the patches end, and the walks' numbers can't run out.
    invariant walker.is_for(topology) and walker.walk <= is_covered.count_of(true)

    has_surfaces = true
    for placed in patch.read(edit decoder, topology, edit walker, edit is_covered) {
      placements.add(placed)
    }
  }

  route = through_all(topology)
  var points = List.filled(topology.point_count, Point.zero())
  var coder = CellCoder(space), cells = List<Cell>()
  for at, point in route.points {
    if placements.find(point) is some(placed) {
      cells.push(placed.nearest)
      points[point] = placed.center
    } else {
      cells.push(coder.read(edit decoder, route.gates[at], cells))
      points[point] = center_of(cells[at])
    }
  }

  (points, has_surfaces)
}

// Where the patches have put points so far.
type Placements { of_point: List<Placed?> }

fn Placements.new(point_count: Size) -> Placements {
  Placements { of_point: List.filled(point_count, none) }
}

fn Placements.find(self, point: u32) -> Placed? { @of_point[point] }

// A point that regions share is stored by just one of them.
fn Placements.add(edit self, placed: Placed) fails Damaged {
  claim @of_point.size == old @of_point.size

  if @of_point[placed.point] is not none { fail Damaged {} }
  @of_point[placed.point] = placed
}
