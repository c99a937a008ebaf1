// Fits shapes to points by least squares. A fit is only a proposal, and nothing relies on it being
// good, since every vertex is checked after rounding.
import vectors { vec3 }
import ./linear { LeastSquares, Scatter, mean }
import ./mesh { Point }
import ./shape { Frame, Kind, Shape }

const max_steps = 12
const large_sample = 100

// Fits a shape to the corners of some triangles, whose normals give a first guess at an axis. If
// there are other normals, they give a second, and the fit starts from whichever is closer.
pub fn new_shape(kind: Kind, points: [Point], normals: [Point], others: [Point] = []) -> Shape? {
  if kind is :plane { return plane(points) }

  var start = guess(kind, points, normals)
  if not others.is_empty() and guess(kind, points, others) is some(second) {
    is_worse = start is some(first) and typical_error(second, points) > typical_error(first, points)
    if not is_worse { start = second }
  }

  improved(try start, points)
}

fn guess(kind: Kind, points: [Point], normals: [Point]) -> Shape? {
  // A cylinder's normals lie in a plane through 0, and a cone's in one that's offset along its
  // axis.
  center = if kind is :cone { mean(normals) } else { Point.zero() }
  axis = try Scatter.around(center, normals).thinnest_direction()
  around_axis(kind, axis, points)
}

fn plane(points: [Point]) -> Shape? {
  origin = mean(points)
  Shape { kind: :plane, origin, axis: try Scatter.around(origin, points).thinnest_direction() }
}

// Returns the plane through three points that are far apart. Unlike least squares, this keeps its
// precision on a flat that's millions of times as long as it's wide.
pub fn plane_through(points: [Point]) -> Shape? {
  origin = try points.first()
  along = try ((try points.max_by(point => (point - origin).length())) - origin).normalize()
  widest = try points.max_by(point => along.cross(point - origin).length())
  across = widest - origin - along * along.dot(widest - origin)
  Shape { kind: :plane, origin, axis: try along.cross(across).normalize() }
}

// Once the axis's direction is known, its place and then the radius and slope are linear problems.
fn around_axis(kind: Kind, axis: Point, points: [Point]) -> Shape {
  frame = Frame.around(axis)
  middle = mean(points)
  tapers = F64(Int(kind is :cone))

  // A cone's squared radius has a term in z * z. Without it, a narrow strip's axis is far out.
  var circles = LeastSquares<5> {}
  for point in points {
    p = frame.to_local(point - middle)
    z = tapers * p.z
    circles.add([2.0 * p.x, 2.0 * p.y, 1.0, z, z * z], p.x * p.x + p.y * p.y)
  }

  [x, y, ..] = circles.solve()
  origin = middle + frame.to_world(vec3(x, y, 0.0))

  var side = LeastSquares<2> {}
  for point in points {
    p = frame.to_local(point - origin)
    side.add([1.0, tapers * p.z], p.xy().length())
  }

  [radius, slope] = side.solve()
  Shape { kind, origin, axis, radius, slope }
}

// Returns a shape of the same kind that fits the points at least as well.
pub fn improved(start: Shape, points: [Point]) -> Shape? {
  if start.kind is :plane { return plane(points) }

  var best = start.raised(start.height_of(mean(points)))
  var best_error = typical_error(best, points)

  // On a narrow band, a good step can make the error worse until the next one corrects it. That's
  // only worth the time for a large sample, since most small ones fit nothing.
  var latest = best, chances = if points.size >= large_sample { 3 } else { 1 }
  for _ in 0..max_steps {
    latest = gauss_newton_step(latest, points)
    error = typical_error(latest, points)
    if not error < 0.9 * best_error { chances -= 1 }
    if error < best_error { (best, best_error) = (latest, error) }
    if chances == 0 { break }
  }

  if best_error.is_finite() { best } else { none }
}

// The root mean square of the points' distances from the shape.
pub fn typical_error(shape: Shape, points: [Point]) -> F64 {
  var sum = 0.0
  for point in points { sum += shape.distance(point).powi(2) }
  (sum / F64(points.size)).sqrt()
}

// The unknowns are two shifts and two tilts of the axis, and the changes of radius and slope.
fn gauss_newton_step(shape: Shape, points: [Point]) -> Shape {
  frame = Frame.around(shape.axis)
  tapers = F64(Int(shape.kind is :cone))
  slope = shape.slope

  var equations = LeastSquares<6> {}
  for point in points {
    p = frame.to_local(point - shape.origin)
    radius = p.xy().length()
    if radius == 0.0 { continue }  // A cone's apex has no direction to move in.

    gap = radius - shape.radius - slope * p.z
    lever = p.z / radius + slope
    widening = tapers * (p.z + gap * slope / (1.0 + slope * slope))
    equations.add([p.x / radius, p.y / radius, p.x * lever, p.y * lever, 1.0, widening], gap)
  }

  [x, y, tilt_x, tilt_y, more_radius, more_slope] = equations.solve()
  axis = frame.to_world(vec3(tilt_x, tilt_y, 1.0))
  Shape {
    kind: shape.kind,
    origin: shape.origin + frame.to_world(vec3(x, y, 0.0)),
    axis: axis / axis.length(),
    radius: shape.radius + more_radius,
    slope: slope + more_slope,
  }
}
