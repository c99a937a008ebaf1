// What the encoder works out about a mesh before it looks for any surfaces.
part proofs/survey

import ./cells { Cell, Coordinate, cell_at, center_of, coordinate_at, length_at }
import ./container { Tolerance }
import ./fidelity {
  are_reachable, are_within, is_in_reach, is_reachable, is_within, stays_within, suits_binary_stl,
}
import ./mesh { Mesh, Point }
import ./originals { is_near, near_in_tolerances }
import ./route { Route, through_all }
import ./seams { Seams }
import ./stl
import ./topology { Topology }

pub type Survey {
  pub readonly tolerance: Tolerance,
  pub readonly seams: Seams,
  pub readonly near_copies: NearCopies,
  pub readonly topology: Topology,
  pub readonly points: List<Point>,  // In the mesh's units.
  pub readonly scaled_points: List<Point>,  // In tolerances.
  pub readonly route: Route,  // The order of the ordinary coordinates.
  pub readonly cells: List<Cell>,  // The ordinary coordinates, for each position on the route.
}
  // Ordinary coordinates are within tolerance.
  claim @cells.size == @route.points.size
  claim every at, point in @route.points {
    point < @points.size
      and is_within(@tolerance, @points[point], center_of(@cells[at]) * @tolerance)
      and are_within(@tolerance, @near_copies.of(point), center_of(@cells[at]) * @tolerance)
  }

// The vertices that aren't exactly where their points are.
pub type NearCopies { of_point: Map<u32, List<Point>> }

fn NearCopies.find(vertices: [Point], seams: Seams, points: [Point]) -> NearCopies {
  proved require vertices.size == seams.point_of_vertex.size and points.size == seams.point_count
  claim every i, point in seams.point_of_vertex {
    if vertices[i].is_finite() {
      points[point] == vertices[i] or result.of(point).has(vertices[i])
    }
  }

  claim every tolerance: Tolerance {
    if are_reachable(vertices, tolerance) and every i, point in seams.point_of_vertex {
      is_near(tolerance, points[point], vertices[i])
    } {
      every point, copies in result.of_point {
        point < points.size and are_copies_of(points[point], copies, tolerance)
      }
    }
  }

  var of_point = Map<u32, List<Point>>()
  for i, point in seams.point_of_vertex {
    if vertices[i] != points[point] { of_point.get_or_insert(point, []).push(vertices[i]) }
  }

  NearCopies { of_point }
}

pub fn NearCopies.count(self) -> Int { @of_point.map((_, copies) => copies.size).sum() }

pub fn NearCopies.of(self, point: u32) -> [Point] {
  if @of_point.get(point) is some(copies) { copies } else { [] }
}

pub spec fn Survey.is_of(self, mesh: Mesh) -> Bool {
  mesh.is_valid()
    and @seams.point_of_vertex.size == mesh.vertices.size
    and @topology.triangles.size == mesh.triangles.size
    and every i, first in mesh.vertices {
      every j, second in mesh.vertices {
        if first == second { @seams.point_of_vertex[i] == @seams.point_of_vertex[j] }
      }
    }
}

// 64-bit floats can't round this vertex to within the tolerance.
pub data OutOfReach { vertex: Point }

pub fn Survey.new(mesh: Mesh, tolerance: Tolerance) -> Survey fails OutOfReach {
  proved require mesh.is_valid()
  claim if succeeds { result.is_of(mesh) }
  claim if succeeds { result.seams == Seams.find(mesh.vertices, tolerance).0 }
  claim if are_reachable(mesh.vertices, tolerance) { succeeds }

  // The points that are measured against are the mesh's own vertices.
  claim if succeeds {
    result.tolerance == tolerance and every i, vertex in mesh.vertices {
      point = result.seams.point_of_vertex[i]
      if vertex.is_finite() {
        result.points[point] == vertex or result.near_copies.of(point).has(vertex)
      }
    }
  }

  (seams, points) = Seams.find(mesh.vertices, tolerance)
  near_copies = NearCopies.find(mesh.vertices, seams, points)
  topology = seams.join(mesh.triangles)
  route = through_all(topology)
  var cells = List<Cell>()
  for point in route.points {
    invariant every at, cell in cells {
      route.points[at] < points.size
        and is_within(tolerance, points[route.points[at]], center_of(cell) * tolerance)
        and are_within(tolerance, near_copies.of(route.points[at]), center_of(cell) * tolerance)
    }

    cells.push(ordinary_cell(points[point], near_copies.of(point), tolerance))
  }

  scaled_points = points.map(point => point / tolerance)
  Survey { tolerance, seams, near_copies, topology, points, scaled_points, route, cells }
}

spec fn are_copies_of(original: Point, copies: [Point], tolerance: Tolerance) -> Bool {
  every vertex in copies {
    is_reachable(vertex, tolerance) and is_near(tolerance, original, vertex)
  }
}

fn ordinary_cell(vertex: Point, copies: [Point], tolerance: Tolerance) -> Cell fails OutOfReach {
  claim if succeeds { is_within(tolerance, vertex, center_of(result) * tolerance) }
  claim if succeeds { are_within(tolerance, copies, center_of(result) * tolerance) }

  // In any usual units, a vertex is only refused if it's over a trillion tolerances from 0.
  claim if is_reachable(vertex, tolerance) and are_copies_of(vertex, copies, tolerance) { succeeds }

  // A binary STL is within tolerance too, though nothing here measures that.
  claim if succeeds
      and is_reachable(vertex, tolerance)
      and are_copies_of(vertex, copies, tolerance) {
    center = center_of(result) * tolerance
    stays_within(tolerance, vertex, center)
      and every near in copies { stays_within(tolerance, near, center) }
  }

  proof rounds_closely(vertex.x, tolerance)
  proof rounds_closely(vertex.y, tolerance)
  proof rounds_closely(vertex.z, tolerance)
  cell = cell_at(vertex / tolerance) else fail OutOfReach { vertex }
  proof inside_ball((center_of(cell) * tolerance - vertex) / tolerance)
  if not is_within(tolerance, vertex, center_of(cell) * tolerance) { fail OutOfReach { vertex } }

  // A cell's corner is 0.996 tolerances from its center, which leaves room for a copy's 0.002.
  prove if is_reachable(vertex, tolerance) and are_copies_of(vertex, copies, tolerance) {
    every near in copies { is_within(tolerance, near, center_of(cell) * tolerance) }
  } by {
    prove every near in copies { is_within(tolerance, near, center_of(cell) * tolerance) } by {
      copy_is_close(vertex, near, tolerance, center_of(cell) * tolerance)
    }
  }

  if not are_within(tolerance, copies, center_of(cell) * tolerance) { fail OutOfReach { vertex } }

  spec written = stl.rounded(center_of(cell) * tolerance)
  prove if is_reachable(vertex, tolerance)
      and are_copies_of(vertex, copies, tolerance)
      and suits_binary_stl(tolerance, center_of(cell) * tolerance) {
    is_within(tolerance, vertex, written)
      and every near in copies { is_within(tolerance, near, written) }
  } by {
    cell_is_close_in_stl(vertex, vertex, tolerance, cell)
    prove every near in copies { is_within(tolerance, near, written) } by {
      cell_is_close_in_stl(vertex, near, tolerance, cell)
    }
  }

  cell
}
