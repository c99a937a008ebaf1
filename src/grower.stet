// Collects connected sets of triangles: samples to fit a shape to, and the area that a shape
// covers.
import ./geometry { Geometry }
import ./mesh { Point }
import ./shape { Shape }
import ./topology { Edge, edges_of, next, previous }

// A strip may bend this far at a rung, which allows a bore with eight sides. It's only for choosing
// samples, and is no part of what makes an edge sharp.
const strip_bend_cosine = 0.64  // 50.2 degrees

// An edge that's within this angle of a strip's last rung is its next rung, and not a diagonal.
const rung_turn_cosine = 0.9  // 26 degrees

const strip_size = 8

pub type Grower {
  pub readonly geometry: read Geometry,
  pub readonly is_taken: List<Bool>,

  // Marks are the number of the search that made them, so they needn't be cleared.
  search: Int = 0,
  triangle_marks: List<Int>,
}

pub fn Grower.new(geometry: Geometry) -> Grower {
  Grower {
    geometry,
    is_taken: List.filled(geometry.topology.triangles.size, false),
    triangle_marks: List.filled(geometry.topology.triangles.size, 0),
  }
}

// No later search enters these triangles.
pub fn Grower.reserve(edit self, triangles: [u32]) {
  for triangle in triangles { @is_taken[triangle] = true }
}

// Returns the triangles that lie on the shape and are connected to the seed, with the seed first.
pub fn Grower.cover(edit self, shape: Shape, seed: u32) -> List<u32> {
  geometry = @geometry
  if @is_taken[seed] or not geometry.lies_on(shape, seed) { return [] }
  @flood([seed], Int.max_value(), (_, triangle) => geometry.lies_on(shape, triangle))
}

// Adds the nearest triangles that can be reached without crossing a crease, up to `size` in all.
pub fn Grower.widened(edit self, triangles: [u32], size: Int) -> List<u32> {
  geometry = @geometry
  @flood(triangles, size, (edge, _) => not geometry.is_crease(edge))
}

// Adds the nearest triangles that can be reached through members, up to about `size` in all.
pub fn Grower.connected(
  edit self,
  starts: [u32],
  size: Int,
  is_member: fn(Size) -> Bool,
) -> List<u32> {
  @flood(starts, size, (_, triangle) => is_member(triangle))
}

// Returns the triangles' edges that have none of them on the other side.
pub fn Grower.outline(edit self, triangles: [u32]) -> List<Edge> {
  @search += 1
  for triangle in triangles { @triangle_marks[triangle] = @search }

  var edges = List<Edge>()
  for triangle in triangles {
    for edge in edges_of(triangle) {
      is_inside =
        @geometry.topology.twin(edge) is some(twin) and @triangle_marks[twin / 3] == @search
      if not is_inside { edges.push(edge) }
    }
  }

  edges
}

// Returns all that can be reached from the seed without crossing a sharp edge, with the seed first.
pub fn Grower.up_to_sharp_edges(edit self, seed: u32) -> List<u32> {
  geometry = @geometry
  @flood([seed], Int.max_value(), (edge, _) => not geometry.is_sharp(edge))
}

// Searches breadth first.
fn Grower.flood(
  edit self,
  starts: [u32],
  max_size: Int,
  may_cross: fn(Edge, Size) -> Bool,
) -> List<u32> {
  @search += 1
  for triangle in starts { @triangle_marks[triangle] = @search }

  var found = copy starts, done = 0
  while done < found.size < max_size {
    from = found[done]
    done += 1
    for edge in edges_of(from) {
      to = (@geometry.topology.twin(edge) else continue) / 3
      if @triangle_marks[to] == @search or @is_taken[to] { continue }
      if not may_cross(edge, to) { continue }
      @triangle_marks[to] = @search
      found.push(u32(to))
    }
  }

  found
}

// Follows a band of quads for up to `size` triangles, like a ladder whose first rung is the given
// edge. Returns none if the band ends too soon.
//
// A CAD program draws a bore or a taper as one such band. A sample that spread out evenly would
// cross into the next band, and fit neither.
pub fn Grower.strip(edit self, first_rung: Edge, size: Int = strip_size) -> List<u32>? {
  @search += 1
  @triangle_marks[first_rung / 3] = @search

  var triangles: List<u32> = [u32(first_rung / 3)]
  var entrance = first_rung, rung = @geometry.direction(first_rung)
  while triangles.size < size {
    left = @geometry.direction(previous(entrance)).dot(rung).abs()
    right = @geometry.direction(next(entrance)).dot(rung).abs()
    exit = if left > right { previous(entrance) } else { next(entrance) }

    // A taper's rungs turn as they go round it.
    if max(left, right) > rung_turn_cosine { rung = @geometry.direction(exit) }

    entrance = @geometry.topology.twin(exit) else break
    triangle = entrance / 3
    if @triangle_marks[triangle] == @search or @is_taken[triangle] { break }
    if not @geometry.bends_within(strip_bend_cosine, exit / 3, triangle) { break }
    @triangle_marks[triangle] = @search
    triangles.push(u32(triangle))
  }

  if triangles.size >= strip_size { triangles } else { none }
}

// Follows a band whose quads are flat, and bend only at the rungs.
//
// If a taper has few sides, its rungs turn too far for `strip` to tell them from the diagonals.
pub fn Grower.faceted_strip(self, first_rung: Edge) -> List<u32>? {
  geometry = @geometry
  var triangles = List<u32>(), rung = first_rung
  while triangles.size < strip_size {
    (closer, other) = @exits(rung, geometry.direction(rung))
    diagonal =
      try geometry.topology.twin(if geometry.is_flat_across(closer) { closer } else { other })
    (exit, _) = @exits(diagonal, geometry.direction(rung))
    if not geometry.is_flat_across(diagonal) or geometry.is_flat_across(exit) { return none }
    for triangle in [u32(rung / 3), u32(diagonal / 3)] {
      if @is_taken[triangle] or triangles.has(triangle) { return none }
      triangles.push(triangle)
    }

    rung = try geometry.topology.twin(exit)
    if not geometry.bends_within(strip_bend_cosine, exit / 3, rung / 3) { return none }
  }

  triangles
}

// Returns a triangle's other two edges, with the one that's more nearly along `direction` first.
fn Grower.exits(self, entrance: Edge, direction: Point) -> (Edge, Edge) {
  (left, right) = (previous(entrance), next(entrance))
  is_left =
    @geometry.direction(left).dot(direction).abs() > @geometry.direction(right).dot(direction).abs()
  if is_left { (left, right) } else { (right, left) }
}
