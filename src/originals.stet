// Finds the original that a vertex is a copy of.
//
// Exporters often work out a seam's corners once for each face, so the copies differ by a rounding
// error. Only originals are compared with, so joining never runs on along a chain of copies.
import ./container { Tolerance }
import ./mesh { Point }

// Whether two vertices are at most a five-hundredth of the tolerance apart, in a straight line.
pub fn is_near(tolerance: Tolerance, original: Point, vertex: Point) -> Bool {
  scale = scale_for(tolerance)
  limit = tolerance * scale / 500.0
  ((vertex - original) * scale).length_squared() <= limit * limit
}

// This keeps squares from overflowing, or from vanishing, in very odd units. A power of two adds no
// rounding, so a gap that's exactly at the limit stays there.
fn scale_for(tolerance: Tolerance) -> F64 {
  if tolerance < 1e-100 {
    1.0.ldexp(600)
  } else if tolerance > 1e100 {
    1.0.ldexp(-600)
  } else {
    1.0
  }
}

// Space is divided into cubes, about four times as wide as the limit. Originals are never near each
// other, so a cube has only a few dozen, however the vertices crowd.
type Cube = (Int, Int, Int)
const cubes_per_tolerance = 128.0

// How far to look, in cubes. The limit is 0.256, and the rest allows for the floats' own rounding.
const reach = 0.34

// This is beyond the last cell, so a vertex with no cube is one that will be refused.
const max_cube = 1 << 48

// Returns the cube that's `shift` cubes from the vertex along every axis.
fn cube_at(tolerance: Tolerance, vertex: Point, shift: F64) -> Cube? {
  (
    try layer_at(tolerance, vertex.x, shift),
    try layer_at(tolerance, vertex.y, shift),
    try layer_at(tolerance, vertex.z, shift),
  )
}

fn layer_at(tolerance: Tolerance, x: F64, shift: F64) -> Int? {
  (x / tolerance * cubes_per_tolerance + shift).round().to_int(-max_cube, max_cube)
}

pub type Originals {
  pub readonly tolerance: Tolerance,
  pub readonly points: List<Point> = [],
  in_cube: Map<Cube, List<u32>> = Map(),
}

pub fn Originals.new(tolerance: Tolerance) -> Originals { Originals { tolerance } }

// Returns the position in `points` of the earliest original that the vertex is near. If there's
// none, the vertex is added as one.
pub fn Originals.number(edit self, vertex: Point) -> u32 {
  if @earliest_near(vertex) is some(earliest) { return earliest }

  number = u32(@points.size)
  @points.push(vertex)
  if cube_at(@tolerance, vertex, 0.0) is some(cube) {
    @in_cube.get_or_insert(cube, []).push(number)
  }

  number
}

fn Originals.earliest_near(self, vertex: Point) -> u32? {
  low = try cube_at(@tolerance, vertex, -reach)
  high = try cube_at(@tolerance, vertex, reach)
  var earliest = u32(@points.size)
  for x in low.0..high.0 + 1 {
    for y in low.1..high.1 + 1 {
      for z in low.2..high.2 + 1 {
        numbers = @in_cube.get((x, y, z)) else continue
        for number in numbers {
          if number < earliest and is_near(@tolerance, @points[number], vertex) {
            earliest = number
          }
        }
      }
    }
  }

  if earliest < @points.size { earliest } else { none }
}
