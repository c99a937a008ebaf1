// Why rounding to the nearest cell stays within tolerance, in spite of the floats' own rounding.
part of survey

// Half a cell is 0.575 tolerances, and 1 / sqrt(3) is just over 0.577.
proof fn rounds_closely(x: F64, tolerance: F64) {
  claim if is_in_reach(x, tolerance) {
    coordinate_at(x / tolerance) is some(n)
      and ((length_at(n) * tolerance - x) / tolerance).abs() <= 0.577
  }

  if is_in_reach(x, tolerance) {
    near_cell(x / tolerance)
    if coordinate_at(x / tolerance) is some(n) { scaled_back(x, tolerance, length_at(n)) }
  }
}

proof fn near_cell(length: F64) {
  require length.abs() <= 1.01e12
  claim coordinate_at(length) is some(n) and (length_at(n) - length).abs() <= 0.5755

  prove (length / 1.15).round().abs() <= 1e12
}

proof fn scaled_back(x: F64, tolerance: F64, center: F64) {
  require is_in_reach(x, tolerance)
  require center.abs() <= 1.02e12, (center - x / tolerance).abs() <= 0.5755
  claim ((center * tolerance - x) / tolerance).abs() <= 0.577
}

proof fn inside_ball(v: Point) {
  claim if v.x.abs() <= 0.577 and v.y.abs() <= 0.577 and v.z.abs() <= 0.577 {
    v.length_squared() <= 1.0
  }
}
