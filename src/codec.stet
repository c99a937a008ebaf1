// Turns a mesh into a model file, and back.
//
// The vertex stream has the seams, and then each point's cell, along a route through the mesh.
import ./cells { Cell, CellCoder, center_of, space }
import ./container { Container, Tolerance }
import ./entropy { Damaged, Decoder, Encoder }
import ./fidelity { is_faithful }
import ./mesh { Mesh, Point }
import ./route { through_all }
import ./seams { Seams }
import ./survey { OutOfReach, Survey }
import ./triangles

pub fn encode(mesh: Mesh, tolerance: Tolerance) -> List<u8> fails OutOfReach {
  survey = Survey(mesh, tolerance)
  var encoder = Encoder(), coder = CellCoder(space)
  survey.seams.put(edit encoder)
  for at, gate in survey.route.gates { coder.put(edit encoder, gate, survey.cells, at) }

  triangle_stream = triangles.encode(mesh.triangles, mesh.vertices.size)
  vertex_stream = encoder.finish()
  bytes = container.pack(Container {
    tolerance,
    vertex_count: mesh.vertices.size,
    triangle_count: mesh.triangles.size,
    triangle_stream,
    vertex_stream,
  })

  decoded = decode(bytes) catch _ { panic("the encoder wrote a model that doesn't decode") }
  if not is_faithful(mesh, decoded, tolerance) { panic("the encoder changed the mesh") }
  bytes
}

pub fn decode(bytes: [u8]) -> Mesh fails Damaged {
  file = container.unpack(bytes)
  faces = triangles.decode(file.triangle_stream, file.triangle_count, file.vertex_count)
  var decoder = Decoder(file.vertex_stream)
  seams = Seams.read(edit decoder, file.vertex_count)
  route = through_all(seams.join(faces))

  var points = List.filled(seams.point_count, Point.zero())
  var coder = CellCoder(space), cells = List<Cell>()
  for at, gate in route.gates {
    cells.push(coder.read(edit decoder, gate, cells))
    points[route.points[at]] = center_of(cells[at]) * file.tolerance
  }

  if not points.all(point => point.is_finite()) { fail Damaged {} }
  Mesh { vertices: seams.point_of_vertex.map(point => points[point]), triangles: faces }
}
