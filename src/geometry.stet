// Measures a mesh's triangles: which way each faces, whether it lies on a shape, and how far the
// mesh bends at its edges. Lengths are in tolerances.
//
// Two different kinds of edge can end a face. The mesh's border counts as both.
// - A *crease* bends by more than about 35 degrees. That only suggests the end of a face, since a
//   bore with eight sides has creases too. It stops a sample from spreading.
// - A *sharp edge* bends by more than 50 degrees, or is a knife edge. A flat that has these all
//   round is always a face of its own, as README.md promises.
import ./mesh { Point }
import ./shape { Shape }
import ./topology { Edge, Topology, edges_of }

// How far a corner may be from a shape. Rounding needs the rest of the tolerance.
pub const max_gap = 0.55

// A triangle that's narrower than this may face any way, because of noise.
pub const sliver_width = 2.0

// The cap of a shaft has all its corners on the cylinder, and only the way that it faces shows that
// it isn't part of it.
const facing_cosine = 0.9  // 26 degrees

const crease_cosine = 0.82  // 35 degrees

// README.md gives this limit, so it's exact.
const sharp_cosine = 50.0.to_radians().cos()

pub type Geometry {
  pub readonly topology: read Topology,
  pub readonly points: [Point],
  pub readonly normals: List<Point>,
  pub readonly is_sliver: List<Bool>,
}

pub fn Geometry.new(topology: Topology, points: [Point]) -> Geometry {
  var normals = List<Point>(), is_sliver = List<Bool>()
  for [a, b, c] in topology.triangles {
    sides = [points[b] - points[a], points[c] - points[b], points[a] - points[c]]
    area = sides[0].cross(sides[1])
    normals.push(area.normalize_or_zero())
    is_sliver.push(sides.any(side => area.length() <= sliver_width * side.length()))
  }

  orient(topology, edit normals)
  Geometry { topology, points, normals, is_sliver }
}

// Turns normals round until neighbors' point to the same side, whichever way their corners run.
// A cone's axis is found by averaging them, and opposite ones would cancel.
fn orient(topology: Topology, edit normals: [Point]) {
  var is_reversed = List<Bool?>.filled(normals.size, none), waiting = List<(Size, Bool)>()
  for start in 0..normals.size {
    waiting.push((start, false))
    while waiting.pop() is some((triangle, reverses)) {
      if is_reversed[triangle] is not none { continue }
      is_reversed[triangle] = reverses
      if reverses { normals[triangle] = -normals[triangle] }
      for edge in edges_of(triangle) {
        twin = topology.twin(edge) else continue
        if is_reversed[twin / 3] is not none { continue }

        // Neighbors that face the same way run along their shared edge in opposite directions.
        disagrees = topology.start(twin) == topology.start(edge)
        waiting.push((twin / 3, reverses != disagrees))
      }
    }
  }
}

pub fn Geometry.lies_on(self, shape: Shape, triangle: Size) -> Bool {
  var middle = Point.zero()
  for corner in @topology.triangles[triangle] {
    if not shape.distance(@points[corner]).abs() <= max_gap { return false }
    middle += @points[corner]
  }

  normal = shape.normal_near(middle / 3.0)
  @is_sliver[triangle] or normal.dot(@normals[triangle]).abs() >= facing_cosine * normal.length()
}

pub fn Geometry.all_lie_on(self, shape: Shape, triangles: [u32]) -> Bool {
  triangles.all(triangle => @lies_on(shape, triangle))
}

// Whether the two triangles' planes meet at no more than the angle that has this cosine.
pub fn Geometry.bends_within(self, cosine: F64, from: Size, to: Size) -> Bool {
  @normals[from].dot(@normals[to]).abs() >= cosine
}

// This goes by the planes alone, so it misses a knife edge.
pub fn Geometry.is_crease(self, edge: Edge) -> Bool {
  twin = @topology.twin(edge) else return true
  not @bends_within(crease_cosine, edge / 3, twin / 3)
}

// The edge's twin gets the same answer.
pub fn Geometry.is_sharp(self, edge: Edge) -> Bool {
  twin = @topology.twin(edge) else return true
  if not @bends_within(sharp_cosine, edge / 3, twin / 3) { return true }

  // A knife edge's normals are nearly in line too, but both its triangles are on one side of it.
  first = min(edge, twin)
  start = @points[@topology.start(first)]
  along = @points[@topology.end(first)] - start
  (near, far) = (@points[@topology.tip(edge)] - start, @points[@topology.tip(twin)] - start)
  along.cross(near).dot(along.cross(far)) > 0.0
}

// Whether the triangle on the edge's other side is in the same plane as its own.
pub fn Geometry.is_flat_across(self, edge: Edge) -> Bool {
  twin = @topology.twin(edge) else return false
  step = @points[@topology.tip(twin)] - @points[@topology.start(edge)]
  step.dot(@normals[edge / 3]).abs() <= max_gap
}

pub fn Geometry.direction(self, edge: Edge) -> Point { @side(edge).normalize_or_zero() }

pub fn Geometry.area(self, triangle: Size) -> F64 {
  [first, second, _] = edges_of(triangle)
  @side(first).cross(@side(second)).length() / 2.0
}

pub fn Geometry.side(self, edge: Edge) -> Point {
  @points[@topology.end(edge)] - @points[@topology.start(edge)]
}
