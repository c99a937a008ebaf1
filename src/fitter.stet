// Fits shapes to sets of triangles, by choosing corners and normals for fit.stet to work on.
import ./fit
import ./geometry { Geometry, max_gap }
import ./mesh { Point }
import ./shape { Kind, Shape }

const max_fitted_triangles = 200
const boxes_across = 6

pub type Fitter {
  geometry: read Geometry,

  // Marks are the number of the sample that made them, so they needn't be cleared.
  sample_number: Int = 0,
  point_marks: List<Int>,
}

pub fn Fitter.new(geometry: Geometry) -> Fitter {
  Fitter { geometry, point_marks: List.filled(geometry.points.size, 0) }
}

// Returns none unless the new shape is close to the triangles.
pub fn Fitter.fitted(edit self, kind: Kind, triangles: [u32]) -> Shape? {
  sample = thinned(triangles)
  corners = @corners(sample)

  // The normals of a fine scan are too noisy to show which way a cone's axis points, unless they're
  // averaged. But that hides the curve of a narrow strip, so when there are many, both are tried.
  normals = sample.map(triangle => @geometry.normals[triangle])
  averaged: List<Point> = if sample.size < triangles.size {
    @averaged_normals(triangles, corners)
  } else {
    []
  }

  shape = try fit.new_shape(kind, corners, normals, averaged)
  if fit.typical_error(shape, corners) <= max_gap { shape } else { none }
}

// Returns none unless every one of the triangles lies on the plane.
pub fn Fitter.plane_of(edit self, triangles: [u32]) -> Shape? {
  planes = [@fitted(:plane, triangles), fit.plane_through(@corners(thinned(triangles)))]
  try planes.first_where(plane => plane is some(shape) and @geometry.all_lie_on(shape, triangles))
}

pub fn Fitter.refitted(edit self, shape: Shape, triangles: [u32]) -> Shape? {
  fit.improved(shape, @corners(thinned(triangles)))
}

pub fn Fitter.typical_error(edit self, shape: Shape, triangles: [u32]) -> F64 {
  fit.typical_error(shape, @corners(thinned(triangles)))
}

// Averages the normals in each box of a coarse grid around the corners.
fn Fitter.averaged_normals(self, triangles: [u32], corners: [Point]) -> List<Point> {
  var low = corners[0], high = corners[0]
  for corner in corners { (low, high) = (low.min(corner), high.max(corner)) }
  box_size = (high - low).max_abs_component() / F64(boxes_across)

  var sums = [Point.zero(); boxes_across * boxes_across * boxes_across]
  for triangle in triangles {
    place = (@geometry.points[@geometry.topology.triangles[triangle][0]] - low) / box_size
    var box = 0
    for axis in 0..3 {
      box = box * boxes_across + place.component(axis).to_int_clamped(0, boxes_across - 1)
    }

    sums[box] += @geometry.normals[triangle]
  }

  // A box that only clips the area has few normals in it, so it's as noisy as they are.
  fullest = sums.map(sum => sum.length()).max() else panic("there are boxes")
  sums.filter(sum => sum.length() >= fullest / 4.0).map(sum => sum.normalize_or_zero())
}

// Takes a sample that's spread over all of the triangles.
fn thinned(triangles: [u32]) -> List<u32> {
  size = min(triangles.size, max_fitted_triangles)
  List.filled_by(size, i => triangles[i * triangles.size / size])
}

fn Fitter.corners(edit self, triangles: [u32]) -> List<Point> {
  @sample_number += 1
  var corners = List<Point>()
  for triangle in triangles {
    for corner in @geometry.topology.triangles[triangle] {
      if @point_marks[corner] != @sample_number { corners.push(@geometry.points[corner]) }
      @point_marks[corner] = @sample_number
    }
  }

  corners
}
