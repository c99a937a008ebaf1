// Why looking in a few cubes finds every original that's near a vertex.
part of originals

spec fn is_between(low: Cube, cube: Cube, high: Cube) -> Bool {
  low.0 <= cube.0 <= high.0 and low.1 <= cube.1 <= high.1 and low.2 <= cube.2 <= high.2
}

// The cubes before `next` have no near original that's earlier than `best`.
spec fn Originals.is_best(
  self,
  vertex: Point,
  best: Int,
  low: Cube,
  high: Cube,
  next: Cube,
) -> Bool {
  0 <= best <= @points.size
    and (best == @points.size or is_near(@tolerance, @points[best], vertex))
    and every number, original in @points {
      if number < best
          and cube_at(@tolerance, original, 0.0) is some(cube)
          and is_between(low, cube, high)
          and cube < next {
        not is_near(@tolerance, original, vertex)
      }
    }
}

proof fn has_layer(tolerance: Tolerance, x: F64, shift: F64) {
  claim if is_in_reach(x, tolerance) and shift.abs() <= 1.0 {
    layer_at(tolerance, x, shift) is not none
  }

  if is_in_reach(x, tolerance) and shift.abs() <= 1.0 {
    prove (x / tolerance).abs() <= 1.01e12
    prove (x / tolerance * cubes_per_tolerance + shift).round().abs() <= 2e14
  }
}

proof fn has_cubes(tolerance: Tolerance, vertex: Point) {
  claim if is_reachable(vertex, tolerance) {
    cube_at(tolerance, vertex, -reach) is not none and cube_at(tolerance, vertex, reach) is not none
  }

  // The prover could do without one axis, but they're all alike.
  has_layer(tolerance, vertex.x, -reach)
  has_layer(tolerance, vertex.y, -reach)
  has_layer(tolerance, vertex.z, -reach)
  has_layer(tolerance, vertex.x, reach)
  has_layer(tolerance, vertex.y, reach)
  has_layer(tolerance, vertex.z, reach)
}

proof fn near_is_in_layers(tolerance: Tolerance, original: F64, x: F64) {
  require is_in_reach(original, tolerance), is_in_reach(x, tolerance)
  require ((x - original) / tolerance).abs() <= 0.002_001
  claim layer_at(tolerance, original, 0.0) is some(layer)
    and layer_at(tolerance, x, -reach) is some(low)
    and layer_at(tolerance, x, reach) is some(high)
    and low <= layer <= high

  has_layer(tolerance, original, 0.0)
  has_layer(tolerance, x, -reach)
  has_layer(tolerance, x, reach)
  gap_scales(tolerance, original, x)
  reach_is_enough(original / tolerance, x / tolerance)

  spec at = original / tolerance * cubes_per_tolerance + 0.0
  rounds_in_order(x / tolerance * cubes_per_tolerance + -reach, at)
  rounds_in_order(at, x / tolerance * cubes_per_tolerance + reach)
}

proof fn rounds_in_order(a: F64, b: F64) {
  require a.abs() <= 2e14, b.abs() <= 2e14, a < b
  claim if a.round().to_int(-max_cube, max_cube) is some(m)
      and b.round().to_int(-max_cube, max_cube) is some(n) {
    m <= n
  }
}

proof fn gap_scales(tolerance: F64, original: F64, x: F64) {
  require is_in_reach(original, tolerance), is_in_reach(x, tolerance)
  require ((x - original) / tolerance).abs() <= 0.002_001
  claim (x / tolerance - original / tolerance).abs() <= 0.002_3 by { cases x - original >= 0.0 }
}

proof fn reach_is_enough(original: F64, x: F64) {
  require original.abs() <= 1.01e12, x.abs() <= 1.01e12, (x - original).abs() <= 0.002_3
  claim x * cubes_per_tolerance + -reach < original * cubes_per_tolerance + 0.0
  claim original * cubes_per_tolerance + 0.0 < x * cubes_per_tolerance + reach
}

pub proof fn near_in_tolerances(tolerance: Tolerance, original: Point, vertex: Point) {
  require is_reachable(original, tolerance), is_reachable(vertex, tolerance)
  require is_near(tolerance, original, vertex)

  spec gap = (vertex - original) / tolerance
  claim gap.x * gap.x + gap.y * gap.y + gap.z * gap.z <= 0.000_004_001
  claim gap.x.abs() <= 0.002_001 and gap.y.abs() <= 0.002_001 and gap.z.abs() <= 0.002_001
}

proof fn near_is_in_cubes(tolerance: Tolerance, original: Point, vertex: Point) {
  claim if is_reachable(original, tolerance)
      and is_reachable(vertex, tolerance)
      and is_near(tolerance, original, vertex) {
    cube_at(tolerance, original, 0.0) is some(cube)
      and cube_at(tolerance, vertex, -reach) is some(low)
      and cube_at(tolerance, vertex, reach) is some(high)
      and is_between(low, cube, high)
  }

  if is_reachable(original, tolerance)
      and is_reachable(vertex, tolerance)
      and is_near(tolerance, original, vertex) {
    near_in_tolerances(tolerance, original, vertex)
    near_is_in_layers(tolerance, original.x, vertex.x)
    near_is_in_layers(tolerance, original.y, vertex.y)
    near_is_in_layers(tolerance, original.z, vertex.z)
  }
}

// -0 is the same place as 0.
pub proof fn same_place_is_as_near(tolerance: Tolerance, original: Point, a: Point, b: Point) {
  claim if a == b {
    is_near(tolerance, original, a) == is_near(tolerance, original, b)
  }

  claim if original == b and is_reachable(b, tolerance) { is_near(tolerance, original, b) }
}
