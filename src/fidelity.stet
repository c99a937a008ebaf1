// What a user is promised about a decoded mesh.
import ./container { Tolerance }
import ./mesh { Mesh, Point }
import ./stl

// Dividing first keeps the squares from overflowing, or from vanishing, in very odd units.
pub fn is_within(tolerance: Tolerance, original: Point, decoded: Point) -> Bool {
  // In any usual units, that's the straight-line distance, apart from the floats' own rounding.
  spec gap = decoded - original
  claim if result and 1e-12 <= tolerance <= 1e12 and gap.max_abs_component() <= 1e15 {
    gap.x * gap.x + gap.y * gap.y + gap.z * gap.z <= 1.000_000_000_001 * tolerance * tolerance
  }

  ((decoded - original) / tolerance).length_squared() <= 1.0
}

pub fn are_within(tolerance: Tolerance, copies: [Point], decoded: Point) -> Bool {
  copies.all(vertex => is_within(tolerance, vertex, decoded))
}

// Whether a binary STL's rounding is slight enough for a decoded vertex. `decode` has no original
// to measure against. But an ordinary cell is at most 0.996 tolerances from its vertex, and 0.002
// more from a near copy, which leaves 0.002. Past a billion tolerances, 64-bit rounding eats into
// that.
pub fn suits_binary_stl(tolerance: Tolerance, decoded: Point) -> Bool {
  decoded.max_abs_component() <= 1e9 * tolerance
    and ((stl.rounded(decoded) - decoded) / tolerance).length_squared() <= 0.002 * 0.002
}

// The vertex is within tolerance in any file that `decode` may write it to.
pub fn stays_within(tolerance: Tolerance, original: Point, decoded: Point) -> Bool {
  is_within(tolerance, original, decoded)
    and (is_within(tolerance, original, stl.rounded(decoded))
      or not suits_binary_stl(tolerance, decoded))
}

// The units are usual ones, and the coordinate is within a trillion tolerances of 0.
pub spec fn is_in_reach(x: F64, tolerance: F64) -> Bool {
  1e-12 <= tolerance <= 1e12 and x.abs() <= 1e12 * tolerance
}

pub spec fn is_reachable(vertex: Point, tolerance: F64) -> Bool {
  is_in_reach(vertex.x, tolerance)
    and is_in_reach(vertex.y, tolerance)
    and is_in_reach(vertex.z, tolerance)
}

pub spec fn are_reachable(vertices: [Point], tolerance: F64) -> Bool {
  every vertex in vertices { is_reachable(vertex, tolerance) }
}

// Vertices that were in the same place still are.
pub spec fn stay_together(original: [Point], decoded: [Point]) -> Bool {
  original.size == decoded.size and every i, first in original {
    every j, second in original {
      if first == second { decoded[i] == decoded[j] }
    }
  }
}

pub fn is_faithful(original: Mesh, decoded: Mesh, tolerance: Tolerance) -> Bool {
  claim if result { stay_together(original.vertices, decoded.vertices) }
  claim if result {
    every i, vertex in original.vertices { stays_within(tolerance, vertex, decoded.vertices[i]) }
  }

  decoded.triangles == original.triangles
    and decoded.names == original.names
    and decoded.vertices.size == original.vertices.size
    and every i, vertex in original.vertices {
      stays_within(tolerance, vertex, decoded.vertices[i])
    }
    and has_no_cracks(original.vertices, decoded.vertices)
}

// This doesn't use the welder, so that it would notice a mistake there.
fn has_no_cracks(original: [Point], decoded: [Point]) -> Bool {
  require original.size == decoded.size
  claim if result { stay_together(original, decoded) }

  var first_at = Map<(u64, u64, u64), Size>()
  first_at.reserve(original.size)
  for i, vertex in original {
    invariant every j in 0..i {
      first_at.get(place_of(original[j])) is some(first)
        and first < decoded.size
        and decoded[first] == decoded[j]
    }

    if decoded[first_at.get_or_insert(place_of(vertex), i)] != decoded[i] { return false }
  }

  true
}

fn place_of(vertex: Point) -> (u64, u64, u64) {
  (bits_of(vertex.x), bits_of(vertex.y), bits_of(vertex.z))
}

// -0 is the same place as 0.
fn bits_of(x: F64) -> u64 {
  if x == 0.0 { 0 } else { x.bits() }
}
