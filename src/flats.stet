// Judges whether a flat set of triangles is a face of its own. Lengths are in tolerances.
import ./geometry { max_gap, sliver_width }
import ./grower { Grower }
import ./shape { Shape }

// How far an exporter's rounding may leave a corner from an exact flat.
const rounding_gap = 0.01

// How far a scan's worst corner may be from its flat, in typical errors. Among thousands of
// corners, one can be five times as far out as is typical, and this allows twice that. The gap has
// to follow the noise, or an exact flat would take in another that's a small step away.
const worst_error_ratio = 10.0

// Whether the triangles end at a crease all the way round.
pub fn is_whole_face(edit grower: Grower, flat: [u32]) -> Bool {
  grower.outline(flat).all(edge => grower.geometry.is_crease(edge))
}

// A flat may be wider than a sliver though none of its triangles is. If it's convex, or a ring, its
// area is then at least a sixth of its width times its perimeter.
pub fn is_wide(edit grower: Grower, flat: [u32]) -> Bool {
  geometry = grower.geometry
  if flat.any(triangle => not geometry.is_sliver[triangle]) { return true }

  area = flat.sum(triangle => geometry.area(triangle))
  perimeter = grower.outline(flat).sum(edge => geometry.side(edge).length())
  6.0 * area > sliver_width * perimeter
}

// A sliver may face any way, and so seem to cut a flat up. This adds what's just as flat beyond its
// sharp edges, if that ends at sharp edges too. The limit on size keeps the search linear.
pub fn rejoined(edit grower: Grower, flat: [u32], plane: Shape, typical_error: F64) -> List<u32> {
  geometry = grower.geometry
  gap = min(rounding_gap + worst_error_ratio * typical_error, max_gap)
  largest = flat.max_by(triangle => geometry.area(triangle)) else panic("a flat has triangles")
  front = geometry.normals[largest]
  whole = grower.connected(flat, 3 * flat.size, triangle => {
    corners = geometry.topology.triangles[triangle]
    corners.all(corner => plane.distance(geometry.points[corner]).abs() <= gap)
      and (geometry.is_sliver[triangle] or geometry.normals[triangle].dot(front) > 0.0)
  })

  if whole.size == flat.size or grower.outline(whole).all(edge => geometry.is_sharp(edge)) {
    whole
  } else {
    copy flat
  }
}
