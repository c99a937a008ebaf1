// Which triangles are next to each other.
import ./mesh { Count, Triangle, corners_exist, max_count }

// Edge 3t + k runs from corner k of triangle t to that triangle's next corner.
pub type Edge = Size

const no_twin = -1

pub type Topology {
  pub readonly triangles: List<Triangle>,
  pub readonly point_count: Count,
  twins: List<i32>,
}
  claim @triangles.size <= max_count and corners_exist(@triangles, @point_count)
  claim @twins.size == 3 * @triangles.size
  claim every edge, twin in @twins { twin == no_twin or join_same_points(@triangles, edge, twin) }

// Both edges exist, and they have the same ends, whichever way they run.
pub spec fn join_same_points(triangles: [Triangle], edge: Int, other: Int) -> Bool {
  0 <= edge < 3 * triangles.size
    and 0 <= other < 3 * triangles.size
    and ends_of(triangles, edge) == ends_of(triangles, other)
}

spec fn ends_of(triangles: [Triangle], edge: Int) -> (Int, Int) {
  require 0 <= edge < 3 * triangles.size

  (from, to) = (Int(triangles[edge / 3][edge % 3]), Int(triangles[edge / 3][(edge + 1) % 3]))
  (min(from, to), max(from, to))
}

// Triangles are neighbors whichever way they face. If more than two share an edge, they're paired
// off in their order. A collapsed triangle, as at a cone's apex, has no neighbors, so that it
// doesn't come between real ones.
pub fn Topology.new(take triangles: List<Triangle>, point_count: Count) -> Topology {
  proved require triangles.size <= max_count and corners_exist(triangles, point_count)
  claim never panics
  claim result.triangles == old triangles and result.point_count == point_count

  edges = sorted_edges(triangles, point_count)
  var twins = List.filled(3 * triangles.size, i32(no_twin)), at = 0
  while at + 1 < edges.size {
    (ends, edge) = edges[at]
    (next_ends, next_edge) = edges[at + 1]
    if ends == next_ends {
      twins[edge] = next_edge
      twins[next_edge] = edge
      at += 1
    }

    at += 1
  }

  Topology { triangles, point_count, twins }
}

// Returns each edge, after a number that stands for its two ends.
fn sorted_edges(triangles: [Triangle], point_count: Count) -> List<(Int, i32)> {
  proved require triangles.size <= max_count and corners_exist(triangles, point_count)
  claim never panics
  claim every entry in result { is_entry(triangles, point_count, entry) }

  var edges = List<(Int, i32)>()
  for at, corners in triangles {
    if corners[0] == corners[1] or corners[1] == corners[2] or corners[2] == corners[0] { continue }
    for k in 0..3 {
      (from, to) = (Int(corners[k]), Int(corners[(k + 1) % 3]))
      edges.push((min(from, to) * point_count + max(from, to), i32(3 * at + k)))
    }
  }

  edges.sort_by_int(((ends, _)) => ends)
  edges
}

spec fn is_entry(triangles: [Triangle], point_count: Int, entry: (Int, i32)) -> Bool {
  (ends, edge) = entry
  if not 0 <= edge < 3 * triangles.size { return false }
  (low, high) = ends_of(triangles, edge)
  high < point_count and ends == low * point_count + high
}

// Returns the same edge as part of the triangle on its other side.
pub fn Topology.twin(self, edge: Edge) -> Edge? { Size.of(@twins[edge]) }

pub fn Topology.start(self, edge: Edge) -> u32 { @triangles[edge / 3][edge % 3] }
pub fn Topology.end(self, edge: Edge) -> u32 { @start(next(edge)) }

// Returns the corner of the edge's triangle that isn't on the edge.
pub fn Topology.tip(self, edge: Edge) -> u32 { @start(previous(edge)) }

pub fn edges_of(triangle: Size) -> [Edge; 3] { [3 * triangle, 3 * triangle + 1, 3 * triangle + 2] }

pub fn next(edge: Edge) -> Edge { edge - edge % 3 + (edge + 1) % 3 }
pub fn previous(edge: Edge) -> Edge { edge - edge % 3 + (edge + 2) % 3 }
