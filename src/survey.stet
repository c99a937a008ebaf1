// What the encoder works out about a mesh before it looks for any surfaces.
import ./cells { Cell, cell_at, center_of }
import ./container { Tolerance }
import ./fidelity { is_within }
import ./mesh { Mesh, Point }
import ./route { Route, through_all }
import ./seams { Seams }
import ./topology { Topology }

pub data Survey {
  tolerance: Tolerance,
  seams: Seams,
  topology: Topology,
  points: List<Point>,         // In the mesh's units.
  scaled_points: List<Point>,  // In tolerances.
  route: Route,                // The order of the ordinary coordinates.
  cells: List<Cell>,           // The ordinary coordinates, for each position on the route.
}

// 64-bit floats can't round this vertex to within the tolerance.
pub data OutOfReach { vertex: Point }

pub fn Survey.new(mesh: Mesh, tolerance: Tolerance) -> Survey fails OutOfReach {
  (seams, points) = Seams.find(mesh.vertices)
  topology = seams.join(mesh.triangles)
  route = through_all(topology)
  cells = route.points.map(point => ordinary_cell(points[point], tolerance))
  scaled_points = points.map(point => point / tolerance)
  Survey { tolerance, seams, topology, points, scaled_points, route, cells }
}

fn ordinary_cell(vertex: Point, tolerance: Tolerance) -> Cell fails OutOfReach {
  cell = cell_at(vertex / tolerance) else fail OutOfReach { vertex }
  if not is_within(tolerance, vertex, center_of(cell) * tolerance) { fail OutOfReach { vertex } }
  cell
}
