// A shape whose dimensions have been rounded, and the grid of cells on it.
import math { tau }
import vectors { Axis, vec3 }
import ./cells { Cell, Grid, Period, cell_size, coordinate_at, length_at, max_coordinate }
import ./entropy { Counts, Damaged, Decoder, Number, Sink, number_lengths, put_number }
import ./mesh { Point }
import ./shape { Frame, Kind, Shape }

// Lengths are rounded to quarters of the tolerance.
const quarters = 4.0

type Precision = Int where 0 <= it < 64
const precision_bits = 6

// The axis is the vector with 1 along `main_axis` and the two `leans` along the next axes, so a
// part that's square to its coordinates has leans of 0, which cost little. The leans and the slope
// are fractions with `precision` bits after the point. The origin is measured in the axis's frame.
pub type Surface {
  pub readonly kind: Kind,
  main_axis: Axis,
  precision: Precision,
  leans: [Number; 2] = [0, 0],
  origin: [Number; 3] = [0, 0, 0],
  radius: Number = 0,
  slope: Number = 0,
}

// Rounds a shape finely enough for the points on it. Returns none if a dimension is too large.
pub fn Surface.near(fitted: Shape, points: [Point]) -> Surface? {
  shape = anchored(try facing_forward(fitted), points)
  reach = try points.map(point => (point - shape.origin).length()).max()

  // Rounding a lean or the slope then moves the furthest point by at most 1/16 of the tolerance.
  precision = try (8.0 * reach + 1.0).log2().ceil().to_int(0, 63)
  main_axis = shape.axis.dominant_axis()
  leans = shape.axis / shape.axis.component(main_axis)
  var surface = Surface { kind: shape.kind, main_axis, precision }
  for k in 0..2 {
    surface.leans[k] = try rounded(leans.component((main_axis + 1 + k) % 3).ldexp(precision))
  }

  // The origin is measured from the rounded axis, so the two errors don't multiply.
  origin = Frame.around(surface.axis()).to_local(shape.origin) * quarters
  for k in 0..3 {
    if has_origin(shape.kind, k) { surface.origin[k] = try rounded(origin.component(k)) }
  }

  surface.radius = try rounded(shape.radius * quarters)
  surface.slope = try rounded(shape.slope.ldexp(precision))
  surface
}

// Sliding a plane within itself, or a cylinder along its axis, changes nothing.
table has_origin(kind: Kind, coordinate: Int) -> Bool {
  :plane    | 0 or 1 => false
  :cylinder | 2      => false
  _         | _      => true
}

fn rounded(value: F64) -> Number? { Number.of(try value.round().to_int()) }

fn facing_forward(shape: Shape) -> Shape? {
  if not shape.axis.is_finite() { return none }
  sign = shape.axis.component(shape.axis.dominant_axis()).sign()
  Shape { ..shape, axis: shape.axis * sign, slope: shape.slope * sign }
}

// Moves a cone's origin to its wide end, where the cells are largest.
fn anchored(shape: Shape, points: [Point]) -> Shape {
  if shape.kind is not :cone { return shape }
  widest = points.max_by(point => shape.slope * shape.height_of(point)) else return shape
  shape.raised(shape.height_of(widest))
}

fn Surface.axis(self) -> Point {
  var parts = [1.0; 3]
  for k, lean in @leans {
    parts[(@main_axis + 1 + k) % 3] = F64(lean).ldexp(-@precision)
  }

  axis = vec3(parts[0], parts[1], parts[2])
  axis / axis.length()
}

pub fn Surface.shape(self) -> Shape {
  axis = @axis()
  origin = vec3(F64(@origin[0]), F64(@origin[1]), F64(@origin[2])) / quarters
  Shape {
    kind: @kind,
    origin: Frame.around(axis).to_world(origin),
    axis,
    radius: F64(@radius) / quarters,
    slope: F64(@slope).ldexp(-@precision),
  }
}

pub fn Surface.put(self, edit sink: any Sink) {
  var lengths = Counts(1, number_lengths)
  sink.put_bits(Int(@kind) * 3 + @main_axis, 4)
  sink.put_bits(@precision, precision_bits)
  for lean in @leans { put_number(edit sink, edit lengths, 0, lean) }
  for k, coordinate in @origin {
    if has_origin(@kind, k) { put_number(edit sink, edit lengths, 0, coordinate) }
  }

  if @kind is not :plane { put_number(edit sink, edit lengths, 0, @radius) }
  if @kind is :cone { put_number(edit sink, edit lengths, 0, @slope) }
}

pub fn Surface.read(edit decoder: Decoder) -> Surface fails Damaged {
  claim never panics

  var lengths = Counts(1, number_lengths)
  code = decoder.bits(4)
  kind = Kind.all.get(code / 3) else fail Damaged {}
  var surface = Surface { kind, main_axis: code % 3, precision: decoder.bits(precision_bits) }
  for k in 0..2 { surface.leans[k] = decoder.number(edit lengths, 0) }
  for k in 0..3 {
    if has_origin(kind, k) { surface.origin[k] = decoder.number(edit lengths, 0) }
  }

  if kind is not :plane { surface.radius = decoder.number(edit lengths, 0) }
  if kind is :cone { surface.slope = decoder.number(edit lengths, 0) }
  surface
}

// The cells on a surface. On a plane they're in rows and columns. On the others, the first
// coordinate is an angle, and the second is a distance along the side.
pub type Chart { shape: Shape, frame: Frame, pub readonly grid: Grid, height_per_length: F64 }

// Returns none if the radius is too small or too large to divide into cells.
pub fn Surface.chart(self) -> Chart? {
  shape = @shape()
  var period: Period? = none
  if @kind is not :plane {
    period = try (tau * shape.radius / cell_size).ceil().to_int(1, max_coordinate)
  }

  Chart {
    shape,
    frame: Frame.around(shape.axis),
    grid: Grid { dimensions: 2, period },
    height_per_length: 1.0 / (1.0 + shape.slope * shape.slope).sqrt(),
  }
}

// Returns the nearest cell, however far the point is from the surface.
pub fn Chart.cell_at(self, point: Point) -> Cell? {
  claim if result is some(cell) { @grid.has(cell) }

  p = @frame.to_local(point - @shape.origin)
  period = @grid.period else return [try coordinate_at(p.x), try coordinate_at(p.y), 0]
  around = try (p.y.atan2(p.x) / tau * F64(period)).round().to_int()
  along = (p.z + @shape.slope * (p.xy().length() - @shape.radius)) * @height_per_length
  [around.floor_mod(period), try coordinate_at(along), 0]
}

pub fn Chart.center_of(self, cell: Cell) -> Point {
  local = if @grid.period is some(period) {
    angle = tau * F64(cell[0]) / F64(period)
    height = length_at(cell[1]) * @height_per_length
    radius = @shape.radius + @shape.slope * height
    vec3(radius * angle.cos(), radius * angle.sin(), height)
  } else {
    vec3(length_at(cell[0]), length_at(cell[1]), 0.0)
  }

  @shape.origin + @frame.to_world(local)
}
