// What a user is promised about a decoded mesh.
import ./container { Tolerance }
import ./mesh { Mesh, Point }

// Dividing first keeps the squares from overflowing, or from vanishing, in very odd units.
pub fn is_within(tolerance: Tolerance, original: Point, decoded: Point) -> Bool {
  ((decoded - original) / tolerance).length_squared() <= 1.0
}

pub fn is_faithful(original: Mesh, decoded: Mesh, tolerance: Tolerance) -> Bool {
  decoded.triangles == original.triangles
    and decoded.vertices.size == original.vertices.size
    and every i, vertex in original.vertices { is_within(tolerance, vertex, decoded.vertices[i]) }
}
