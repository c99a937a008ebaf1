// A plane, a cylinder or a cone, before it's rounded.
import vectors { vec3 }
import ./mesh { Point }

pub type Kind = plane | cylinder | cone

// A plane passes through `origin`, at right angles to `axis`. The others go around the axis, with
// `radius` at the origin, and widen by `slope` for each unit along it. `axis` has a length of 1.
pub data Shape { kind: Kind, origin: Point, axis: Point, radius: F64 = 0.0, slope: F64 = 0.0 }

// The distance is negative below a plane, or inside the others.
pub fn Shape.distance(self, point: Point) -> F64 {
  height = @height_of(point)
  if @kind is :plane { return height }
  (@outward(point).length() - @radius - @slope * height) / (1.0 + @slope * @slope).sqrt()
}

// Returns the normal at the place nearest to the point. Its length isn't always 1.
pub fn Shape.normal_near(self, point: Point) -> Point {
  if @kind is :plane { @axis } else { @outward(point).normalize_or_zero() - @axis * @slope }
}

pub fn Shape.height_of(self, point: Point) -> F64 { (point - @origin).dot(@axis) }

fn Shape.outward(self, point: Point) -> Point { point - @origin - @axis * @height_of(point) }

// Returns the same cylinder or cone, with its origin moved along the axis.
pub fn Shape.raised(self, height: F64) -> Shape {
  Shape { ..self, origin: @origin + @axis * height, radius: @radius + @slope * height }
}

// Three directions at right angles, each with a length of 1.
pub data Frame { x: Point, y: Point, z: Point }

// The file format depends on which way x points.
pub fn Frame.around(z: Point) -> Frame {
  helper = if z.x.abs() < 0.75 { vec3(1.0, 0.0, 0.0) } else { vec3(0.0, 1.0, 0.0) }
  across = helper - z * helper.dot(z)
  x = across / across.length()
  Frame { x, y: z.cross(x), z }
}

pub fn Frame.to_local(self, v: Point) -> Point { vec3(v.dot(@x), v.dot(@y), v.dot(@z)) }
pub fn Frame.to_world(self, v: Point) -> Point { @x * v.x + @y * v.y + @z * v.z }
