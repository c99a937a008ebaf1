// Finds the original that a vertex is a copy of.
//
// Exporters often work out a seam's corners once for each face, so the copies differ by a rounding
// error. Only originals are compared with, so joining never runs on along a chain of copies.
import ./container { Tolerance }
import ./fidelity { is_in_reach, is_reachable }
import ./mesh { Point }

part proofs/originals

// Whether two vertices are at most a five-hundredth of the tolerance apart, in a straight line.
pub fn is_near(tolerance: Tolerance, original: Point, vertex: Point) -> Bool {
  spec gap = vertex - original
  claim if is_reachable(original, tolerance) and is_reachable(vertex, tolerance) {
    result
      == (gap.x * gap.x + gap.y * gap.y + gap.z * gap.z
        <= (tolerance / 500.0) * (tolerance / 500.0))
  }

  scale = scale_for(tolerance)
  limit = tolerance * scale / 500.0
  ((vertex - original) * scale).length_squared() <= limit * limit
}

// This keeps squares from overflowing, or from vanishing, in very odd units. A power of two adds no
// rounding, so a gap that's exactly at the limit stays there.
fn scale_for(tolerance: Tolerance) -> F64 {
  if tolerance < 1e-100 {
    1.0.ldexp(600)
  } else if tolerance > 1e100 {
    1.0.ldexp(-600)
  } else {
    1.0
  }
}

// Space is divided into cubes, about four times as wide as the limit. Originals are never near each
// other, so a cube has only a few dozen, however the vertices crowd.
type Cube = (Int, Int, Int)
const cubes_per_tolerance = 128.0

// How far to look, in cubes. The limit is 0.256, and the rest allows for the floats' own rounding.
const reach = 0.375

// This is beyond the last cell, so a vertex with no cube is one that will be refused.
const max_cube = 1 << 48

// Returns the cube that's `shift` cubes from the vertex along every axis.
fn cube_at(tolerance: Tolerance, vertex: Point, shift: F64) -> Cube? {
  (
    try layer_at(tolerance, vertex.x, shift),
    try layer_at(tolerance, vertex.y, shift),
    try layer_at(tolerance, vertex.z, shift),
  )
}

fn layer_at(tolerance: Tolerance, x: F64, shift: F64) -> Int? {
  (x / tolerance * cubes_per_tolerance + shift).round().to_int(-max_cube, max_cube)
}

// None of the first `count` originals is near the vertex.
pub spec fn none_is_near(
  tolerance: Tolerance,
  originals: [Point],
  count: Int,
  vertex: Point,
) -> Bool {
  every number, original in originals {
    if number < count and is_reachable(original, tolerance) and is_reachable(vertex, tolerance) {
      not is_near(tolerance, original, vertex)
    }
  }
}

pub spec fn is_earliest_near(
  tolerance: Tolerance,
  originals: [Point],
  number: Int,
  vertex: Point,
) -> Bool {
  0 <= number < originals.size
    and is_near(tolerance, originals[number], vertex)
    and none_is_near(tolerance, originals, number, vertex)
}

pub type Originals {
  pub readonly tolerance: Tolerance,
  pub readonly points: List<Point> = [],
  in_cube: Map<Cube, List<u32>> = Map(),
}
  claim every _, numbers in @in_cube {
    every number in numbers { number < @points.size }
  }
  claim every number, point in @points {
    if cube_at(@tolerance, point, 0.0) is some(cube) {
      @in_cube.get(cube) is some(numbers) and any listed in numbers { listed == number }
    }
  }

pub fn Originals.new(tolerance: Tolerance) -> Originals { Originals { tolerance } }

// Returns the position in `points` of the earliest original that the vertex is near. If there's
// none, the vertex is added as one.
pub fn Originals.number(edit self, vertex: Point) -> u32 {
  claim @tolerance == old @tolerance and result < @points.size
  claim if result < old @points.size {
    identical(@points, old @points) and is_near(@tolerance, @points[result], vertex)
  } else {
    identical(@points, old @points + [vertex])
  }

  claim none_is_near(@tolerance, @points, result, vertex)

  if @earliest_near(vertex) is some(earliest) { return earliest }

  number = u32(@points.size)
  @points.push(vertex)
  if cube_at(@tolerance, vertex, 0.0) is some(cube) {
    @in_cube.get_or_insert(cube, []).push(number)
  }

  number
}

fn Originals.earliest_near(self, vertex: Point) -> u32? {
  claim if result is some(number) {
    number < @points.size and is_near(@tolerance, @points[number], vertex)
  }

  claim none_is_near(
    @tolerance,
    @points,
    if result is some(number) { Int(number) } else { @points.size },
    vertex,
  )

  proof has_cubes(@tolerance, vertex)
  low = try cube_at(@tolerance, vertex, -reach)
  high = try cube_at(@tolerance, vertex, reach)
  var earliest = u32(@points.size)
  for x in low.0..high.0 + 1 {
    // The cubes are visited in order, so those before this one are done.
    invariant @is_best(vertex, earliest, low, high, (x, low.1, low.2))

    for y in low.1..high.1 + 1 {
      invariant @is_best(vertex, earliest, low, high, (x, y, low.2))

      for z in low.2..high.2 + 1 {
        invariant @is_best(vertex, earliest, low, high, (x, y, z))

        earliest = @earliest_in((x, y, z), vertex, earliest)
      }
    }
  }

  prove every number, original in @points {
    if number < earliest
        and is_reachable(original, @tolerance)
        and is_reachable(vertex, @tolerance) {
      not is_near(@tolerance, original, vertex)
    }
  } by {
    near_is_in_cubes(@tolerance, original, vertex)
  }

  if earliest < @points.size { earliest } else { none }
}

// Returns the first original in the cube that's near the vertex, if it's earlier than `best`.
fn Originals.earliest_in(self, cube: Cube, vertex: Point, best: u32) -> u32 {
  claim result == best
    or (result < best and result < @points.size and is_near(@tolerance, @points[result], vertex))
  claim every number, original in @points {
    if number < result and cube_at(@tolerance, original, 0.0) == cube {
      not is_near(@tolerance, original, vertex)
    }
  }

  numbers = @in_cube.get(cube) else return best
  var earliest = best
  for at, number in numbers {
    invariant every seen in numbers[..at] {
      seen >= earliest or not is_near(@tolerance, @points[seen], vertex)
    }

    if number < earliest and is_near(@tolerance, @points[number], vertex) { earliest = number }
  }

  earliest
}
