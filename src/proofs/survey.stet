// Why rounding to the nearest cell stays within tolerance, in spite of the floats' own rounding.
part of survey

// Half a cell is 0.575 tolerances, and 1 / sqrt(3) is just over 0.577.
proof fn rounds_closely(x: F64, tolerance: F64) {
  claim if is_in_reach(x, tolerance) {
    coordinate_at(x / tolerance) is some(n)
      and is_usual(length_at(n) * tolerance, tolerance)
      and ((length_at(n) * tolerance - x) / tolerance).abs() <= 0.576
  }

  if is_in_reach(x, tolerance) {
    near_cell(x / tolerance)
    if coordinate_at(x / tolerance) is some(n) { scaled_back(x, tolerance, length_at(n)) }
  }
}

proof fn near_cell(length: F64) {
  require length.abs() <= 1.01e12
  claim coordinate_at(length) is some(n) and (length_at(n) - length).abs() <= 0.5755

  prove (length / 1.15).round().abs() <= 1e12
}

proof fn scaled_back(x: F64, tolerance: F64, center: F64) {
  require is_in_reach(x, tolerance)
  require center.abs() <= 1.02e12, (center - x / tolerance).abs() <= 0.5755
  claim is_usual(center * tolerance, tolerance)
  claim ((center * tolerance - x) / tolerance).abs() <= 0.576
}

proof fn inside_ball(v: Point) {
  claim if v.x.abs() <= 0.577 and v.y.abs() <= 0.577 and v.z.abs() <= 0.577 {
    v.length_squared() <= 1.0
  }
}

// A copy is at most 0.002 tolerances further from the cell than its original is.
proof fn copy_is_close(original: Point, vertex: Point, tolerance: Tolerance, center: Point) {
  require is_reachable(original, tolerance), is_reachable(vertex, tolerance)
  require is_near(tolerance, original, vertex)
  require ((center.x - original.x) / tolerance).abs() <= 0.576, is_usual(center.x, tolerance)
  require ((center.y - original.y) / tolerance).abs() <= 0.576, is_usual(center.y, tolerance)
  require ((center.z - original.z) / tolerance).abs() <= 0.576, is_usual(center.z, tolerance)
  claim is_within(tolerance, vertex, center)

  near_in_tolerances(tolerance, original, vertex)
  errors_add(original.x, vertex.x, tolerance, center.x)
  errors_add(original.y, vertex.y, tolerance, center.y)
  errors_add(original.z, vertex.z, tolerance, center.z)
  copy_inside_ball((center - vertex) / tolerance, (vertex - original) / tolerance)
}

spec fn is_usual(x: F64, tolerance: F64) -> Bool { x.abs() <= 2e12 * tolerance }

proof fn errors_add(original: F64, x: F64, tolerance: F64, center: F64) {
  require is_in_reach(original, tolerance), is_in_reach(x, tolerance), is_usual(center, tolerance)
  require ((center - original) / tolerance).abs() <= 0.576,
    ((x - original) / tolerance).abs() <= 0.002_001
  claim ((center - x) / tolerance + (x - original) / tolerance).abs() <= 0.576_01 by {
    cases center - x >= 0.0
    cases x - original >= 0.0
    cases center - original >= 0.0
  }

  claim ((center - x) / tolerance).abs() <= 1.0
}

// This bound adds up over the three axes. It's tightest for a gap along a cell's diagonal.
proof fn square_grows(error: F64, gap: F64) {
  require error.abs() <= 1.0, gap.abs() <= 0.002_001, (error + gap).abs() <= 0.576_01
  claim error * error <= 0.332_5 + 500.0 * (gap * gap)
}

proof fn copy_inside_ball(error: Point, gap: Point) {
  require error.x.abs() <= 1.0, gap.x.abs() <= 0.002_001, (error.x + gap.x).abs() <= 0.576_01
  require error.y.abs() <= 1.0, gap.y.abs() <= 0.002_001, (error.y + gap.y).abs() <= 0.576_01
  require error.z.abs() <= 1.0, gap.z.abs() <= 0.002_001, (error.z + gap.z).abs() <= 0.576_01
  require gap.x * gap.x + gap.y * gap.y + gap.z * gap.z <= 0.000_004_001
  claim error.length_squared() <= 1.0

  square_grows(error.x, gap.x)
  square_grows(error.y, gap.y)
  square_grows(error.z, gap.z)
}
