import random
import ./entropy { Encoder }
import ./samples { random_direction, random_vector }

// A shape in a random pose far from 0, and some points that are exactly on it.
fn random_shape(kind: Kind, seed: Int) -> (Shape, List<Point>) {
  var rng = random.new(seed)
  frame = Frame.around(random_direction(edit rng))
  shape = Shape {
    kind,
    origin: random_vector(edit rng) * 1e6,
    axis: frame.z,
    radius: if kind is :plane { 0.0 } else { 2000.0 + 5000.0 * rng.float() },
    slope: if kind is :cone { 4.0 * rng.float() - 2.0 } else { 0.0 },
  }

  var points = List<Point>()
  for _ in 0..50 {
    angle = tau * rng.float()
    along = 1000.0 * rng.float()
    (radius, height) = if kind is :plane {
      (along, 0.0)
    } else {
      (shape.radius + shape.slope * along, along)
    }

    points.push(
      shape.origin + frame.to_world(vec3(radius * angle.cos(), radius * angle.sin(), height))
    )
  }

  (shape, points)
}

test "points on a shape are within tolerance after both roundings" (kind: Kind, seed: Int) {
  (shape, points) = random_shape(kind, seed)
  chart = Surface.near(shape, points)?.chart() else panic("the shape is of a usual size")
  for point in points {
    expect chart.cell_at(point) is some(cell)
      and cell[2] == 0
      and (chart.center_of(cell) - point).length() <= 1.0
  }
}

test "a surface reads back" (kind: Kind, seed: Int) {
  (shape, points) = random_shape(kind, seed)
  surface = Surface.near(shape, points) else panic("the shape is of a usual size")
  var encoder = Encoder()
  surface.put(edit encoder)
  bytes = encoder.finish()
  var decoder = Decoder(bytes)
  expect Surface.read(edit decoder) == surface
}

test "a bore that's nearly upright is rounded to an upright one" {
  axis = vec3(1e-7, 0.0, -1.0)
  bore = Shape { kind: :cylinder, origin: vec3(100.06, 0.0, 7.0), axis, radius: 499.9 }
  expect Surface.near(bore, [vec3(600.0, 0.0, 0.0)])?.shape() == Shape {
    kind: :cylinder,
    origin: vec3(100.0, 0.0, 0.0),
    axis: vec3(0.0, 0.0, 1.0),
    radius: 500.0,
  }
}

test "a radius that can't be divided into cells has no chart" {
  radius = each(0.0, -5.0, 1e13, 1e300, F64.nan())
  bore = Shape { kind: :cylinder, origin: Point.zero(), axis: vec3(0.0, 0.0, 1.0), radius }
  expect Surface.near(bore, [Point.zero()])?.chart() is none
}
