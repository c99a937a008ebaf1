// Collects connected sets of triangles: samples to fit a shape to, and the area that a shape
// covers.
import ./fit
import ./geometry { Geometry, max_gap, sliver_width }
import ./mesh { Point }
import ./shape { Kind, Shape }
import ./topology { Edge, edges_of, next, previous }

// How far an exporter's rounding may leave a corner from an exact flat.
const rounding_gap = 0.01

// A strip may bend this far at a rung, which allows a bore with eight sides. It's only for choosing
// samples, and is no part of what makes an edge sharp.
const strip_bend_cosine = 0.64  // 50.2 degrees

// An edge that's within this angle of a strip's last rung is its next rung, and not a diagonal.
const rung_turn_cosine = 0.9  // 26 degrees

const strip_size = 8
const max_fitted_triangles = 200
const boxes_across = 6

pub type Grower {
  pub readonly geometry: read Geometry,
  pub readonly is_taken: List<Bool>,

  // Marks are the number of the search that made them, so they needn't be cleared.
  search: Int = 0,
  triangle_marks: List<Int>,
  point_marks: List<Int>,
}

pub fn Grower.new(geometry: Geometry) -> Grower {
  Grower {
    geometry,
    is_taken: List.filled(geometry.topology.triangles.size, false),
    triangle_marks: List.filled(geometry.topology.triangles.size, 0),
    point_marks: List.filled(geometry.points.size, 0),
  }
}

// No later search enters these triangles.
pub fn Grower.reserve(edit self, triangles: [u32]) {
  for triangle in triangles { @is_taken[triangle] = true }
}

// Returns the triangles that lie on the shape and are connected to the seed, with the seed first.
pub fn Grower.cover(edit self, shape: Shape, seed: u32) -> List<u32> {
  if @is_taken[seed] or not @geometry.lies_on(shape, seed) { return [] }
  @flood([seed], Int.max_value(), (grower, _, triangle) => grower.geometry.lies_on(shape, triangle))
}

// Adds the nearest triangles that can be reached without crossing a crease, up to `size` in all.
pub fn Grower.widened(edit self, triangles: [u32], size: Int) -> List<u32> {
  @flood(triangles, size, (grower, edge, _) => not grower.geometry.is_crease(edge))
}

// Returns the seed and the nearest triangles that it reaches through members, up to about `size`.
pub fn Grower.connected(edit self, seed: u32, size: Int, is_member: fn(Size) -> Bool) -> List<u32> {
  @flood([seed], size, (_, _, triangle) => is_member(triangle))
}

// Whether the triangles end at a crease, or at the mesh's border, all the way round.
pub fn Grower.is_whole_face(edit self, triangles: [u32]) -> Bool {
  @outline(triangles).all(edge => @geometry.is_crease(edge))
}

// Returns the triangles' edges that have none of them on the other side.
fn Grower.outline(edit self, triangles: [u32]) -> List<Edge> {
  @search += 1
  for triangle in triangles { @triangle_marks[triangle] = @search }

  var edges = List<Edge>()
  for triangle in triangles {
    for edge in edges_of(triangle) {
      is_inside =
        @geometry.topology.twin(edge) is some(twin) and @triangle_marks[twin / 3] == @search
      if not is_inside { edges.push(edge) }
    }
  }

  edges
}

// Returns all that can be reached from the seed without crossing a sharp edge, with the seed first.
pub fn Grower.up_to_sharp_edges(edit self, seed: u32) -> List<u32> {
  @flood([seed], Int.max_value(), (grower, edge, _) => not grower.geometry.is_sharp(edge))
}

// A flat may be wider than a sliver though none of its triangles is. If it's convex, or a ring, its
// area is then at least a sixth of its width times its perimeter.
pub fn Grower.is_wide(edit self, flat: [u32]) -> Bool {
  if flat.any(triangle => not @geometry.is_sliver[triangle]) { return true }

  area = flat.sum(triangle => @geometry.area(triangle))
  perimeter = @outline(flat).sum(edge => @geometry.side(edge).length())
  6.0 * area > sliver_width * perimeter
}

// A sliver may face any way, and so seem to cut a flat up. This adds what's just as flat beyond its
// sharp edges, if that ends at sharp edges too. The limit on size keeps the search linear.
pub fn Grower.rejoined(edit self, plane: Shape, flat: [u32]) -> List<u32> {
  gap = min(rounding_gap + 10.0 * @typical_error(plane, flat), max_gap)
  front = @geometry.normals[
    flat.max_by(triangle => @geometry.area(triangle)) else panic("a flat has triangles")
  ]
  whole = @flood(flat, 3 * flat.size, (grower, _, to) => {
    grower.geometry.topology.triangles[to].all(
      corner => plane.distance(grower.geometry.points[corner]).abs() <= gap
    ) and (grower.geometry.is_sliver[to] or grower.geometry.normals[to].dot(front) > 0.0)
  })

  if whole.size == flat.size or @outline(whole).all(edge => @geometry.is_sharp(edge)) {
    whole
  } else {
    copy flat
  }
}

// Searches breadth first.
fn Grower.flood(
  edit self,
  starts: [u32],
  max_size: Int,
  may_cross: fn(Grower, Edge, Size) -> Bool,
) -> List<u32> {
  @search += 1
  for triangle in starts { @triangle_marks[triangle] = @search }

  var found = copy starts, done = 0
  while done < found.size < max_size {
    from = found[done]
    done += 1
    for edge in edges_of(from) {
      to = (@geometry.topology.twin(edge) else continue) / 3
      if @triangle_marks[to] == @search or @is_taken[to] { continue }
      if not may_cross(self, edge, to) { continue }
      @triangle_marks[to] = @search
      found.push(u32(to))
    }
  }

  found
}

// Follows a band of quads for up to `size` triangles, like a ladder whose first rung is the given
// edge. Returns none if the band ends too soon.
//
// A CAD program draws a bore or a taper as one such band. A sample that spread out evenly would
// cross into the next band, and fit neither.
pub fn Grower.strip(edit self, first_rung: Edge, size: Int = strip_size) -> List<u32>? {
  @search += 1
  @triangle_marks[first_rung / 3] = @search

  var triangles: List<u32> = [u32(first_rung / 3)]
  var entrance = first_rung, rung = @geometry.direction(first_rung)
  while triangles.size < size {
    left = @geometry.direction(previous(entrance)).dot(rung).abs()
    right = @geometry.direction(next(entrance)).dot(rung).abs()
    exit = if left > right { previous(entrance) } else { next(entrance) }

    // A taper's rungs turn as they go round it.
    if max(left, right) > rung_turn_cosine { rung = @geometry.direction(exit) }

    entrance = @geometry.topology.twin(exit) else break
    triangle = entrance / 3
    if @triangle_marks[triangle] == @search or @is_taken[triangle] { break }
    if not @geometry.bends_within(strip_bend_cosine, exit / 3, triangle) { break }
    @triangle_marks[triangle] = @search
    triangles.push(u32(triangle))
  }

  if triangles.size >= strip_size { triangles } else { none }
}

// Follows a band whose quads are flat, and bend only at the rungs.
//
// If a taper has few sides, its rungs turn too far for `strip` to tell them from the diagonals.
pub fn Grower.faceted_strip(self, first_rung: Edge) -> List<u32>? {
  var triangles = List<u32>(), rung = first_rung
  while triangles.size < strip_size {
    (closer, other) = @exits(rung, @geometry.direction(rung))
    diagonal =
      try @geometry.topology.twin(if @geometry.is_flat_across(closer) { closer } else { other })
    (exit, _) = @exits(diagonal, @geometry.direction(rung))
    if not @geometry.is_flat_across(diagonal) or @geometry.is_flat_across(exit) { return none }
    for triangle in [u32(rung / 3), u32(diagonal / 3)] {
      if @is_taken[triangle] or triangles.has(triangle) { return none }
      triangles.push(triangle)
    }

    rung = try @geometry.topology.twin(exit)
    if not @geometry.bends_within(strip_bend_cosine, exit / 3, rung / 3) { return none }
  }

  triangles
}

// Returns a triangle's other two edges, with the one that's more nearly along `direction` first.
fn Grower.exits(self, entrance: Edge, direction: Point) -> (Edge, Edge) {
  (left, right) = (previous(entrance), next(entrance))
  is_left =
    @geometry.direction(left).dot(direction).abs() > @geometry.direction(right).dot(direction).abs()
  if is_left { (left, right) } else { (right, left) }
}

// Returns none unless the new shape is close to the triangles.
pub fn Grower.fitted(edit self, kind: Kind, triangles: [u32]) -> Shape? {
  sample = thinned(triangles)
  corners = @corners(sample)

  // The normals of a fine scan are too noisy to show which way a cone's axis points, unless they're
  // averaged. But that hides the curve of a narrow strip, so when there are many, both are tried.
  normals = sample.map(triangle => @geometry.normals[triangle])
  averaged: List<Point> = if sample.size < triangles.size {
    @averaged_normals(triangles, corners)
  } else {
    []
  }

  shape = try fit.new_shape(kind, corners, normals, averaged)
  if fit.typical_error(shape, corners) <= max_gap { shape } else { none }
}

// Returns none unless every one of the triangles lies on the plane.
pub fn Grower.plane_of(edit self, triangles: [u32]) -> Shape? {
  planes = [@fitted(:plane, triangles), fit.plane_through(@corners(thinned(triangles)))]
  try planes.first_where(plane => plane is some(shape) and @geometry.all_lie_on(shape, triangles))
}

pub fn Grower.refitted(edit self, shape: Shape, triangles: [u32]) -> Shape? {
  fit.improved(shape, @corners(thinned(triangles)))
}

pub fn Grower.typical_error(edit self, shape: Shape, triangles: [u32]) -> F64 {
  fit.typical_error(shape, @corners(thinned(triangles)))
}

// Averages the normals in each box of a coarse grid around the corners.
fn Grower.averaged_normals(self, triangles: [u32], corners: [Point]) -> List<Point> {
  var low = corners[0], high = corners[0]
  for corner in corners { (low, high) = (low.min(corner), high.max(corner)) }
  box_size = (high - low).max_abs_component() / F64(boxes_across)

  var sums = [Point.zero(); boxes_across * boxes_across * boxes_across]
  for triangle in triangles {
    place = (@geometry.points[@geometry.topology.triangles[triangle][0]] - low) / box_size
    var box = 0
    for axis in 0..3 {
      box = box * boxes_across + place.component(axis).to_int_clamped(0, boxes_across - 1)
    }

    sums[box] += @geometry.normals[triangle]
  }

  // A box that only clips the area has few normals in it, so it's as noisy as they are.
  fullest = sums.map(sum => sum.length()).max() else panic("there are boxes")
  sums.filter(sum => sum.length() >= fullest / 4.0).map(sum => sum.normalize_or_zero())
}

// Takes a sample that's spread over all of the triangles.
fn thinned(triangles: [u32]) -> List<u32> {
  size = min(triangles.size, max_fitted_triangles)
  List.filled_by(size, i => triangles[i * triangles.size / size])
}

fn Grower.corners(edit self, triangles: [u32]) -> List<Point> {
  @search += 1
  var corners = List<Point>()
  for triangle in triangles {
    for corner in @geometry.topology.triangles[triangle] {
      if @point_marks[corner] != @search { corners.push(@geometry.points[corner]) }
      @point_marks[corner] = @search
    }
  }

  corners
}
