import random
import ./samples { random_direction, random_vector }

data Sample { axis: Point, points: List<Point>, normals: List<Point> }

// Points on a quarter of a cone of radius 500, in a random pose. The normals are only roughly
// right.
fn quarter_cone(seed: Int, slope: F64, noise: F64) -> Sample {
  var rng = random.new(seed)
  frame = Frame.around(random_direction(edit rng))
  origin = random_vector(edit rng) * 5000.0

  var sample = Sample { axis: frame.z, points: [], normals: [] }
  for _ in 0..200 {
    angle = 1.57 * rng.float()
    height = 300.0 * rng.float()
    outward = frame.to_world(vec3(angle.cos(), angle.sin(), 0.0))
    exact = origin + outward * (500.0 + slope * height) + frame.z * height
    sample.points.push(exact + random_vector(edit rng) * noise)
    sample.normals.push(outward - frame.z * slope + random_vector(edit rng) * 0.01)
  }

  sample
}

fn fitted(kind: Kind, sample: Sample) -> Shape {
  new_shape(kind, sample.points, sample.normals) else panic("the sample has a fit")
}

test "a cylinder's radius and axis are recovered" (seed: Int) {
  sample = quarter_cone(seed, 0.0, 0.0)
  cylinder = fitted(:cylinder, sample)
  expect cylinder.radius.is_near(500.0, 1e-4) and cylinder.slope == 0.0
  expect cylinder.axis.cross(sample.axis).length() < 1e-6
}

test "a cone's slope and axis are recovered" (seed: Int) {
  slope = each(0.05, -1.0, 2.0)
  sample = quarter_cone(seed, slope, 0.0)
  cone = fitted(:cone, sample)
  expect (cone.slope * cone.axis.dot(sample.axis)).is_near(slope, 1e-5)
  expect typical_error(cone, sample.points) < 1e-4
}

test "a noisy cone is fitted as closely as its noise allows" (seed: Int) {
  sample = quarter_cone(seed, 0.3, 0.1)
  expect typical_error(fitted(:cone, sample), sample.points) < 0.125
}

test "a plane is fitted to its points, unless they're on one line" {
  corners = [vec3(3.0, 0.0, 0.0), vec3(0.0, 3.0, 0.0), vec3(0.0, 0.0, 3.0), vec3(1.0, 1.0, 1.0)]
  expect plane(corners) is some(flat)
    and flat.distance(Point.zero()).abs().is_near(3.0.sqrt(), 1e-9)
  expect plane([vec3(0.0, 0.0, 0.0), vec3(1.0, 0.0, 0.0), vec3(2.0, 0.0, 0.0)]) is none
}
