// Why rounding to the nearest cell stays within tolerance, in spite of the floats' own rounding.
part of survey

// Half a cell is 0.575 tolerances, and 1 / sqrt(3) is just over 0.577.
proof fn rounds_closely(x: F64, tolerance: F64) {
  claim if is_in_reach(x, tolerance) {
    coordinate_at(x / tolerance) is some(n)
      and is_usual(length_at(n) * tolerance, tolerance)
      and ((length_at(n) * tolerance - x) / tolerance).abs() <= 0.576
  }

  if is_in_reach(x, tolerance) {
    near_cell(x / tolerance)
    if coordinate_at(x / tolerance) is some(n) { scaled_back(x, tolerance, length_at(n)) }
  }
}

proof fn near_cell(length: F64) {
  require length.abs() <= 1.01e12
  claim coordinate_at(length) is some(n) and (length_at(n) - length).abs() <= 0.5755

  prove (length / 1.15).round().abs() <= 1e12
}

proof fn scaled_back(x: F64, tolerance: F64, center: F64) {
  require is_in_reach(x, tolerance)
  require center.abs() <= 1.02e12, (center - x / tolerance).abs() <= 0.5755
  claim is_usual(center * tolerance, tolerance)
  claim ((center * tolerance - x) / tolerance).abs() <= 0.576
}

proof fn inside_ball(v: Point) {
  claim if v.x.abs() <= 0.577 and v.y.abs() <= 0.577 and v.z.abs() <= 0.577 {
    v.length_squared() <= 1.0
  }
}

// A copy is at most 0.002 tolerances further from the cell than its original is.
proof fn copy_is_close(original: Point, vertex: Point, tolerance: Tolerance, center: Point) {
  require is_reachable(original, tolerance), is_reachable(vertex, tolerance)
  require is_near(tolerance, original, vertex)
  require ((center.x - original.x) / tolerance).abs() <= 0.576, is_usual(center.x, tolerance)
  require ((center.y - original.y) / tolerance).abs() <= 0.576, is_usual(center.y, tolerance)
  require ((center.z - original.z) / tolerance).abs() <= 0.576, is_usual(center.z, tolerance)
  claim is_within(tolerance, vertex, center)

  near_in_tolerances(tolerance, original, vertex)
  errors_add(original.x, vertex.x, tolerance, center.x)
  errors_add(original.y, vertex.y, tolerance, center.y)
  errors_add(original.z, vertex.z, tolerance, center.z)
  copy_inside_ball((center - vertex) / tolerance, (vertex - original) / tolerance)
}

spec fn is_usual(x: F64, tolerance: F64) -> Bool { x.abs() <= 2e12 * tolerance }

proof fn errors_add(original: F64, x: F64, tolerance: F64, center: F64) {
  require is_in_reach(original, tolerance), is_in_reach(x, tolerance), is_usual(center, tolerance)
  require ((center - original) / tolerance).abs() <= 0.576,
    ((x - original) / tolerance).abs() <= 0.002_001
  claim ((center - x) / tolerance + (x - original) / tolerance).abs() <= 0.576_01 by {
    cases center - x >= 0.0
    cases x - original >= 0.0
    cases center - original >= 0.0
  }

  claim ((center - x) / tolerance).abs() <= 1.0
}

// This bound adds up over the three axes. It's tightest for a gap along a cell's diagonal.
proof fn square_grows(error: F64, gap: F64) {
  require error.abs() <= 1.0, gap.abs() <= 0.002_001, (error + gap).abs() <= 0.576_01
  claim error * error <= 0.332_5 + 500.0 * (gap * gap)
}

proof fn copy_inside_ball(error: Point, gap: Point) {
  require error.x.abs() <= 1.0, gap.x.abs() <= 0.002_001, (error.x + gap.x).abs() <= 0.576_01
  require error.y.abs() <= 1.0, gap.y.abs() <= 0.002_001, (error.y + gap.y).abs() <= 0.576_01
  require error.z.abs() <= 1.0, gap.z.abs() <= 0.002_001, (error.z + gap.z).abs() <= 0.576_01
  require gap.x * gap.x + gap.y * gap.y + gap.z * gap.z <= 0.000_004_001
  claim error.length_squared() <= 1.0

  square_grows(error.x, gap.x)
  square_grows(error.y, gap.y)
  square_grows(error.z, gap.z)
}

// An ordinary cell has room for a copy's 0.002 and a binary STL's 0.002 together.
proof fn cell_is_close_in_stl(original: Point, vertex: Point, tolerance: Tolerance, cell: Cell) {
  require is_reachable(original, tolerance), is_reachable(vertex, tolerance)
  require is_near(tolerance, original, vertex), cell_at(original / tolerance) == cell
  require suits_binary_stl(tolerance, center_of(cell) * tolerance)
  claim is_within(tolerance, vertex, stl.rounded(center_of(cell) * tolerance))

  center = center_of(cell) * tolerance
  written = stl.rounded(center)
  error = (center - vertex) / tolerance
  gap = (vertex - original) / tolerance
  shift = (written - center) / tolerance
  near_in_tolerances(tolerance, original, vertex)
  parts_are_small(shift)
  parts_are_within(center, 1e9 * tolerance)
  rounds_finely(original.x, tolerance, cell[0])
  rounds_finely(original.y, tolerance, cell[1])
  rounds_finely(original.z, tolerance, cell[2])
  errors_add_finely(original.x, vertex.x, tolerance, center.x)
  errors_add_finely(original.y, vertex.y, tolerance, center.y)
  errors_add_finely(original.z, vertex.z, tolerance, center.z)
  shift_adds(vertex.x, tolerance, center.x, written.x)
  shift_adds(vertex.y, tolerance, center.y, written.y)
  shift_adds(vertex.z, tolerance, center.z, written.z)
  written_inside_ball((written - vertex) / tolerance, error, gap, shift)
}

proof fn parts_are_small(v: Point) {
  require v.length_squared() <= 0.002 * 0.002
  claim v.x.abs() <= 0.002_001 and v.y.abs() <= 0.002_001 and v.z.abs() <= 0.002_001
}

proof fn parts_are_within(v: Point, limit: F64) {
  require v.is_finite(), v.max_abs_component() <= limit
  claim v.x.abs() <= limit and v.y.abs() <= limit and v.z.abs() <= limit
}

// Within a billion tolerances of 0, the floats add almost nothing to half a cell.
proof fn rounds_finely(x: F64, tolerance: F64, n: Coordinate) {
  require is_in_reach(x, tolerance), coordinate_at(x / tolerance) == n
  require (length_at(n) * tolerance).abs() <= 1e9 * tolerance
  claim is_usual(length_at(n) * tolerance, tolerance)
  claim ((length_at(n) * tolerance - x) / tolerance).abs() <= 0.575_005

  near_cell(x / tolerance)
  prove length_at(n).abs() <= 1.001e9
  prove (x / tolerance).abs() <= 1.01e9
  prove (length_at(n) - x / tolerance).abs() <= 0.575_002
}

// The error from a copy, and the copy's gap from its original, add up to at most half a cell.
spec fn is_in_cell(error: F64, gap: F64) -> Bool {
  error.abs() <= 1.0 and gap.abs() <= 0.002_001 and (error + gap).abs() <= 0.575_01
}

proof fn errors_add_finely(original: F64, x: F64, tolerance: F64, center: F64) {
  require is_in_reach(original, tolerance), is_in_reach(x, tolerance), is_usual(center, tolerance)
  require ((center - original) / tolerance).abs() <= 0.575_005
  require ((x - original) / tolerance).abs() <= 0.002_001
  claim is_in_cell((center - x) / tolerance, (x - original) / tolerance) by {
    errors_add(original, x, tolerance, center)
    cases center - x >= 0.0
    cases x - original >= 0.0
    cases center - original >= 0.0
  }
}

// The STL's shift adds to the error.
spec fn is_shifted(total: F64, error: F64, shift: F64) -> Bool {
  total.abs() <= 2.0 and shift.abs() <= 0.002_001 and (total - shift - error).abs() <= 0.000_001
}

proof fn shift_adds(x: F64, tolerance: F64, center: F64, written: F64) {
  require is_in_reach(x, tolerance), is_usual(center, tolerance)
  require ((center - x) / tolerance).abs() <= 1.0,
    ((written - center) / tolerance).abs() <= 0.002_001
  claim is_shifted(
    (written - x) / tolerance,
    (center - x) / tolerance,
    (written - center) / tolerance,
  ) by {
    prove (written - center).abs() <= tolerance
    prove (center - x).abs() <= 1.1 * tolerance
    cases center - x >= 0.0
    cases written - x >= 0.0
    cases written - center >= 0.0
  }
}

proof fn square_of_sum(total: F64, error: F64, shift: F64) {
  require error.abs() <= 1.0, is_shifted(total, error, shift)
  claim total * total <= 0.000_005 + 1.002_01 * (error * error) + 500.0 * (shift * shift)

  // This square bounds the term in error * shift. It's tightest for a shift along the error.
  prove (error - 499.0 * shift) * (error - 499.0 * shift) >= 0.0
}

proof fn square_grows_twice(total: F64, error: F64, gap: F64, shift: F64) {
  require is_in_cell(error, gap), is_shifted(total, error, shift)
  claim total * total <= 0.331_995 + 501.01 * (gap * gap) + 500.0 * (shift * shift)

  square_of_sum(error, error + gap, -gap)
  square_of_sum(total, error, shift)
}

proof fn written_inside_ball(total: Point, error: Point, gap: Point, shift: Point) {
  require is_in_cell(error.x, gap.x), is_shifted(total.x, error.x, shift.x)
  require is_in_cell(error.y, gap.y), is_shifted(total.y, error.y, shift.y)
  require is_in_cell(error.z, gap.z), is_shifted(total.z, error.z, shift.z)
  require gap.x * gap.x + gap.y * gap.y + gap.z * gap.z <= 0.000_004_001
  require shift.length_squared() <= 0.002 * 0.002
  claim total.length_squared() <= 1.0

  square_grows_twice(total.x, error.x, gap.x, shift.x)
  square_grows_twice(total.y, error.y, gap.y, shift.y)
  square_grows_twice(total.z, error.z, gap.z, shift.z)
}
