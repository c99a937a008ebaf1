// Says which surfaces paid for their own descriptions.
import unicode
import ./assembly
import ./codec { Encoded }
import ./container { Tolerance }
import ./mesh { Mesh, Point }
import ./selection { Trial }
import ./shape { Shape }

const headings: List<Text> = [
  "surface", "paid", "triangles", "vertices", "description", "positions", "ordinary", "saved",
  "dimensions",
]

pub fn text(mesh: Mesh, input_size: Size, tolerance: Tolerance, encoded: Encoded) -> Text {
  proved require mesh.is_valid()

  surfaces = if encoded.trials.is_empty() { "" } else { table_of(encoded.trials, tolerance) + "\n" }
  surfaces + summary(mesh, input_size, encoded)
}

// The surfaces that saved the most come first.
fn table_of(trials: [Trial], tolerance: Tolerance) -> Text {
  var order = List.filled_by(trials.size, at => at), rows: List<List<Text>> = [headings]
  order.sort_by(at => -trials[at].bill.saving())
  for at in order { rows.push(row(trials[at], tolerance)) }
  alignments: [unicode.Align] = [
    :left,
    :left,
    :right,
    :right,
    :right,
    :right,
    :right,
    :right,
    :left,
  ]
  unicode.format_table(rows, alignments)
}

fn row(trial: Trial, tolerance: Tolerance) -> List<Text> {
  bill = trial.bill
  [
    trial.patch.surface.kind.name,
    if trial.is_used() { "yes" } else { "no" },
    "{trial.triangle_count}",
    "{trial.patch.stored_count()}",
    decimal(bill.description, 0),
    decimal(bill.positions, 0),
    decimal(bill.ordinary, 0),
    decimal(bill.saving().floor(), 0),
    dimensions(trial.patch.surface.shape(), tolerance),
  ]
}

fn dimensions(shape: Shape, tolerance: Tolerance) -> Text {
  // Lengths are rounded to a quarter of the tolerance, so two more places than it has will do.
  places = (2.0 - tolerance.log10()).ceil().to_int_clamped(0, 100)
  radius = decimal(shape.radius * tolerance, places)
  origin = triple(shape.origin * tolerance, places)
  axis = triple(shape.axis, 4)
  match shape.kind {
    :plane => "normal {axis}, offset {decimal(shape.origin.dot(shape.axis) * tolerance, places)}"
    :cylinder => "radius {radius}, axis {axis} through {origin}"
    :cone => {
      half_angle = decimal(shape.slope.abs().atan().to_degrees(), 2)
      narrowing = triple(if shape.slope > 0.0 { -shape.axis } else { shape.axis }, 4)
      "radius {radius} at {origin}, narrowing along {narrowing}, half angle {half_angle} degrees"
    }
  }
}

fn triple(point: Point, places: Int) -> Text {
  "({decimal(point.x, places)}, {decimal(point.y, places)}, {decimal(point.z, places)})"
}

fn decimal(number: F64, places: Int) -> Text {
  text = number.to_fixed(places).without_trailing_zeros()
  if text == "-0" { "0" } else { text }
}

fn summary(mesh: Mesh, input_size: Size, encoded: Encoded) -> Text {
  proved require mesh.is_valid()

  used = selection.used(encoded.trials)
  on_surfaces = used.sum(trial => trial.patch.stored_count())
  size = encoded.model.size
  vertex_count = mesh.vertices.size
  var lines =
    "mesh:      {vertex_count} vertices, {mesh.triangles.size} triangles, {input_size} bytes\n"
  if encoded.near_copy_count > 0 {
    lines.add("joined:    {encoded.near_copy_count} of {vertex_count} vertices, as near copies\n")
  }

  lines += """
    surfaces:  {encoded.trials.size} found, {used.size} paid
    vertices:  {on_surfaces} stored on surfaces, {encoded.point_count - on_surfaces} ordinary
    model:     {size} bytes, of which {encoded.triangle_stream_size} are triangles

    """
  if not mesh.names.is_empty() {
    lines.add("names:     {assembly.parts_of(mesh).size} parts, {encoded.names_size} bytes\n")
  }

  saved = encoded.size_without_surfaces - size
  lines + "saved:     {saved} bytes against ordinary coordinates alone\n"
}
