import random
import vectors { vec3 }
import ./container { with_new_checksum }
import ./fidelity { suits_binary_stl }
import ./kept_models { mixed_v1 }
import ./mesh { Triangle }
import ./originals { plain_originals }
import ./samples {
  box_corner, bump_error, bumpy_flats, bush, casting, distance, frayed, posed, scanned, turned,
}

// How far a vertex has moved in an OBJ, or in a binary STL if that's further and may be written.
fn worst_move(was: Point, now: Point, tolerance: Tolerance) -> F64 {
  in_stl = if suits_binary_stl(tolerance, now) { now.map(x => F64(F32(x))) } else { now }
  max(distance(was, now), distance(was, in_stl))
}

// Checks the rules in plain arithmetic, and not by the program's own check.
fn expect_round_trip(mesh: Mesh, tolerance: Tolerance) {
  decoded = decode(encode(mesh, tolerance).model).mesh
  expect decoded.triangles == mesh.triangles
  expect decoded.vertices.size == mesh.vertices.size

  var decoded_at = Map<Text, Point>()
  for i, was in mesh.vertices {
    now = decoded.vertices[i]
    expect worst_move(was, now, tolerance) <= tolerance
    expect decoded_at.get_or_insert("{was.x} {was.y} {was.z}", now) == now
  }

  for i, original in plain_originals(mesh.vertices, tolerance) {
    expect decoded.vertices[i] == decoded.vertices[original]
  }

  for triangle in mesh.triangles {
    if narrowest_width(mesh, triangle) > 2.0 * tolerance {
      expect normal_of(decoded, triangle).dot(normal_of(mesh, triangle)) > 0.0
    }
  }
}

fn corners_of(mesh: Mesh, triangle: Triangle) -> [Point; 3] {
  [mesh.vertices[triangle[0]], mesh.vertices[triangle[1]], mesh.vertices[triangle[2]]]
}

// Its length is twice the triangle's area.
fn normal_of(mesh: Mesh, triangle: Triangle) -> Point {
  [a, b, c] = corners_of(mesh, triangle)
  (b - a).cross(c - a)
}

// The triangle's height above its longest side.
fn narrowest_width(mesh: Mesh, triangle: Triangle) -> F64 {
  [a, b, c] = corners_of(mesh, triangle)
  normal_of(mesh, triangle).length()
    / max((b - a).length(), max((c - b).length(), (a - c).length()))
}

fn sliver(apex: Point) -> Mesh {
  Mesh { vertices: [vec3(0.0, 0.0, 0.0), vec3(10.0, 0.26, 0.0), apex], triangles: [[0, 1, 2]] }
}

test "a triangle just over two tolerances wide faces the same way, in any pose" (seed: Int) {
  mesh = posed(sliver(vec3(5.0, 0.1501, 0.0)), seed)
  expect 0.02 < narrowest_width(mesh, [0, 1, 2]) < 0.0201
  expect_round_trip(mesh, 0.01)
}

// If this ever stops being so, rule 3 in NOTES.md can promise more.
test "a triangle under two tolerances wide keeps the order of its corners, but may turn over" {
  mesh = sliver(vec3(5.0, 0.132, 0.0))
  expect_round_trip(mesh, 0.01)
  expect normal_of(mesh, [0, 1, 2]).z > 0.0
  expect normal_of(decode(encode(mesh, 0.01).model).mesh, [0, 1, 2]).z < 0.0
}

// With so few places, vertices are often copies, and triangles often collapse or overlap.
type Place = Int where -2 <= it <= 2
type Corner = u32 where it < 10

test "any tangle of triangles comes back" (
  places: [(Place, Place, Place); 10],
  corners: List<[Corner; 3]>,
) {
  mesh = Mesh {
    vertices: places.map(((x, y, z)) => vec3(F64(x), F64(y), F64(z))),
    triangles: corners.map(([a, b, c]) => [u32(a), u32(b), u32(c)]),
  }

  expect_round_trip(mesh, each(1e-9, 0.01, 3.0))
}

test "any vertex and tolerance either work or are refused" (x: F64, y: F64, tolerance: Tolerance) {
  mesh = Mesh { vertices: [vec3(x, y, 0.0), vec3(y, 0.0, x)], triangles: [[0, 1, 1]] }
  is_refused = {
    _ = encode(mesh, tolerance)
    false
  } catch _ {
    true
  }

  if not is_refused { expect_round_trip(mesh, tolerance) }

  is_reasonable = [x, y].all(n => n.abs() / tolerance <= 1e12) and 1e-280 < tolerance < 1e280
  if is_reasonable { expect not is_refused }
}

test "a tolerance that floats can't meet is refused" {
  mesh = Mesh { vertices: [vec3(1000.0, 0.0, 0.0)], triangles: [[0, 0, 0]] }
  expect encode(mesh, 1e-12) fails OutOfReach { .. }
}

// From exact, through noise near the tolerance, to noise that hides the surfaces.
table Finish | noise: F64 {
  exact      | 0.0
  fine       | 0.001
  borderline | 0.004
  rough      | 0.03
}

test "a bush comes back, at any tolerance and finish" (seed: Int, finish: Finish) {
  expect_round_trip(scanned(posed(bush(20, 2), seed), finish.noise), each(1e-7, 0.01, 2.0))
}

// How far each vertex is from its true place, at most, in tolerances. Some wide seams aren't
// joined.
table Fraying | error: F64 {
  last_digit  | 1e-10
  slight      | 0.0009
  wide        | 0.003
}

// Copies share their original's place, and the model is the one that exact copies would give,
// unless that leaves a vertex out of tolerance. Returns whether it does.
fn expect_joined(mesh: Mesh, tolerance: Tolerance) -> Bool {
  expect_round_trip(mesh, tolerance)

  moved = plain_originals(mesh.vertices, tolerance).map(original => mesh.vertices[original])
  model = encode(Mesh { ..mesh, vertices: moved }, tolerance).model
  is_too_far = any i, now in decode(model).mesh.vertices {
    worst_move(mesh.vertices[i], now, tolerance) > tolerance
  }

  if not is_too_far { expect encode(mesh, tolerance).model == model }
  is_too_far
}

test "near copies come back together, and cost no more than exact ones" (
  seed: Int,
  finish: Finish,
  fraying: Fraying,
) {
  mesh = scanned(posed(bush(20, 2), seed), finish.noise)
  _ = expect_joined(frayed(mesh, 0.01 * fraying.error, seed), 0.01)
}

// Moves a vertex of a box corner's flat at x = 0.5 until it's 0.999 from its cell there, and gives
// it a near copy that's 0.0019 further, or nearer if `side` is -1.
fn strain(edit mesh: Mesh, at: Int, side: F64) {
  was = mesh.vertices[at]
  center = vec3(0.5, 23.0 * (was.y / 23.0).round(), 23.0 * (was.z / 23.0).round())
  for edit vertex in mesh.vertices {
    if vertex == was { vertex = center + bump_error }
  }

  mesh.vertices.push(center + bump_error * (1.0 + 0.0019 * side))
}

fn patches_of(trials: [Trial]) -> List<Patch> { trials.map(trial => trial.patch) }

fn used_trials(encoded: Encoded) -> List<Trial> { encoded.trials.filter(trial => trial.is_used()) }

fn stored_on_surfaces(mesh: Mesh) -> Int {
  used_trials(encode(mesh, 1.0)).sum(trial => trial.patch.stored_count())
}

test "a point leaves its surface only if a near copy would be out of tolerance there" {
  var safe = box_corner(12), strained = box_corner(12)
  strain(edit safe, 84, -1.0)
  strain(edit strained, 84, 1.0)
  expect not expect_joined(safe, 1.0) and expect_joined(strained, 1.0)
  expect stored_on_surfaces(strained) == stored_on_surfaces(safe) - 1
}

// One vertex is 0.9999 from its cell on a flat, and the part is moved along y by whole cells.
fn on_the_edge(cell_count: Int, is_copy: Bool) -> Mesh {
  var mesh = box_corner(12)
  strain(edit mesh, 84, 0.5)
  if not is_copy { mesh.vertices[84] = mesh.vertices[mesh.vertices.size - 1] }
  for edit vertex in mesh.vertices { vertex.y += 1.15 * F64(cell_count) }
  mesh
}

// 32-bit floats move that cell by 0.0004, toward the vertex or away from it.
test "a point leaves its surface only if a binary STL would put it, or a copy, out of tolerance" {
  is_copy = each(false, true)
  (toward, away) = (on_the_edge(18_001, is_copy), on_the_edge(18_004, is_copy))
  expect_round_trip(toward, 1.0)
  expect_round_trip(away, 1.0)
  expect stored_on_surfaces(toward) == stored_on_surfaces(box_corner(12))
  expect stored_on_surfaces(away) == stored_on_surfaces(toward) - 1
}

// The original is at a cell's corner, and the copy is further out. 32-bit floats move these cells
// by up to 0.0034, along the same diagonal.
test "an ordinary cell has room for a near copy and a binary STL's rounding together" {
  for cell in 30_000..30_200 {
    for side in [-1.0, 1.0] {
      original = vec3(1.0, 1.0, 1.0) * ((F64(cell) + 0.499_999 * side) * 1.15 * 1.001)
      vertices: List<Point> = [original, original + vec3(1.0, 1.0, 1.0) * (0.001_155 * side)]
      expect_round_trip(Mesh { vertices, triangles: [[0, 1, 1]] }, 1.001)
    }
  }
}

// This vertex is on a rim, and the other flat stores it. Leaving it out of the strained flat any
// sooner would change that flat's price, and so the order of the surfaces.
test "a near copy changes nothing if the surface that it's too far from doesn't store it" {
  var mesh = box_corner(9)
  strain(edit mesh, 6, 1.0)
  expect not expect_joined(mesh, 1.0)
}

// The smaller flats only just pay, and a point on a rim may be stored by the other flat.
type FlatSize = Int where 6 <= it <= 12

test "near copies stay within tolerance on surfaces, and the bills stay true" (
  size: FlatSize,
  strains: [(u8, Bool); 3],
) {
  var mesh = box_corner(size)
  for (at, is_further) in strains {
    strain(edit mesh, Int(at) % ((size + 1) * (size + 1)), if is_further { 1.0 } else { -1.0 })
  }

  _ = expect_joined(mesh, 1.0)
  _ = expect_true_bills(mesh, 1.0)
}

test "flats that near copies leave paying only as a pair don't make the model larger" {
  mesh = bumpy_flats([20, 12, 1, 60, 68, 79], each(0.0, 0.0019, 0.0021))
  expect_round_trip(mesh, 1.0)
  _ = expect_true_bills(mesh, 1.0)
}

// With this many bumps the flats only just pay, and each pays more if the other is used.
test "whatever near copies take from the surfaces, those that are left pay together" (seed: Int) {
  var rng = random.new(seed)
  for _ in 0..50 {
    bumps = List.filled_by(3 + rng.below(8), _ => rng.below(81))
    var mesh = bumpy_flats(bumps, 0.0019)
    for _ in 0..rng.below(4) {
      mesh.vertices.push(
        mesh.vertices[81 * rng.below(2) + bumps[rng.below(bumps.size)]] + bump_error * 0.0019
      )
    }

    _ = expect_joined(mesh, 1.0)
    _ = expect_true_bills(mesh, 1.0)
  }
}

type Sign = Int where -1 <= it <= 1

// The original is at a cell's corner, out to the last cell, and the copy is as far away as any.
test "a near copy never has a mesh refused" (cell: i32, signs: (Sign, Sign, Sign)) {
  tolerance = each(500.0 * 5e-324, 867.0 * 5e-324, 1e-290, 0.01, 7.0, 1e290)
  corner = (F64(cell) * each(1.0, 511.0) + 0.5) * 1.15 * tolerance
  original = vec3(corner, corner, corner)
  direction = vec3(F64(signs.0), F64(signs.1), F64(signs.2)).normalize_or_zero()
  vertices: List<Point> = [original, original + direction * (0.001999 * tolerance)]
  decoded = decode(encode(Mesh { vertices, triangles: [[0, 1, 1]] }, tolerance).model).mesh
  for i, was in vertices {
    expect ((decoded.vertices[i] - was) / tolerance).length() <= 1.0
  }
}

// Writes the file again without each surface. Returns what the least useful one saved.
fn expect_true_bills(mesh: Mesh, tolerance: Tolerance) -> F64? {
  encoded = encode(mesh, tolerance)
  survey = Survey(mesh, tolerance)
  triangle_stream = triangles.encode(mesh.triangles, mesh.vertices.size)
  used = used_trials(encoded)
  for at, trial in used {
    (without, _) = write(survey, triangle_stream, patches_of(used[..at] + used[at + 1..]))
    expect without.size > encoded.model.size
    expect trial.bill.saving().is_near(8.0 * F64(without.size - encoded.model.size), 8.1)
  }

  expect (encoded.model.size < encoded.size_without_surfaces) == (used.size > 0)
  used.map(trial => trial.bill.saving()).min()
}

test "each surface saves what its bill says, in the real file" (seed: Int, finish: Finish) {
  _ = expect_true_bills(scanned(posed(bush(24, 3), seed), finish.noise), 0.01)
}

type Sample = shaft | ball | pointed | mixed

fn Sample.mesh(self) -> Mesh {
  match self {
    :shaft => turned([(10.0, 0.0), (10.0, 20.0), (11.0, 50.0), (10.5, 50.5), (10.5, 60.0)], 20)
    :ball => ball(10, 12)
    :pointed => turned([(0.0, 0.0), (10.0, 0.0), (0.0, 8.0)], 70, 2)
    :mixed => mixed_mesh()
  }
}

// Each band is a cone that shares both of its rims, so whether it pays depends on its neighbors.
fn ball(bands: Size, segments: Size) -> Mesh {
  angles = List.filled_by(bands + 1, i => 3.0 * F64(i) / F64(bands) + 0.07)
  turned(angles.map(angle => (9.0 * angle.sin(), 9.0 * angle.cos())), segments)
}

// The tolerance is 1 mm, halved this many times.
type Halvings = Int where 0 <= it <= 20

test "each surface saves what its bill says, on varied shapes and at any tolerance" (
  sample: Sample,
  halvings: Halvings,
  seed: Int,
  finish: Finish,
) {
  tolerance = 1.0.ldexp(-halvings)
  mesh = scanned(posed(sample.mesh(), seed), 100.0 * tolerance * finish.noise)
  _ = expect_true_bills(mesh, tolerance)
  expect_round_trip(mesh, tolerance)
}

test "surfaces that only just pay still save a byte each" {
  // Some of these balls' bands break even between these tolerances.
  savings = List.filled_by(120, step => {
    expect_true_bills(posed(ball(12, 10 + step % 4), step), 0.001 + 0.00005 * F64(step))
  })

  expect savings.count(least => least is some(saving) and saving < 16.0) >= 3
}

fn passes_audit(survey: Survey, trials: [Trial]) -> Bool {
  (_, receipt) = write(survey, [], patches_of(trials))
  each_surface_pays(survey, receipt, trials.map(trial => trial.bill))
}

test "the audit refuses one surface that doesn't pay, though all of them together do" {
  mesh = posed(bush(24), 1)
  survey = Survey(mesh, 0.001)
  encoded = encode(mesh, 0.001)
  used = used_trials(encoded)
  unused =
    encoded.trials.first_where(trial => not trial.is_used()) else panic("the flats don't pay")
  expect passes_audit(survey, used)
  expect not passes_audit(survey, used + [unused])

  wasteful = write(survey, [], patches_of(used + [unused])).0
  expect wasteful.size < write(survey, [], []).0.size
}

test "the audit refuses a bill that's out of date" {
  mesh = posed(bush(24), 1)
  var used = used_trials(encode(mesh, 0.001))
  used[each(0..3)].bill.ordinary += each(-1.0, 1.0)
  expect not passes_audit(Survey(mesh, 0.001), used)
}

test "surfaces halve a bush's vertices, and the flats leave their rims to the curved faces" {
  encoded = encode(posed(bush(64), 1), 0.001)
  triangles_size = encoded.triangle_stream_size
  expect encoded.model.size - triangles_size < (encoded.size_without_surfaces - triangles_size) / 2
  for trial in encoded.trials {
    is_curved = trial.patch.surface.kind is not :plane
    expect trial.is_used() == is_curved
    expect trial.patch.stored_count() == if is_curved { 128 } else { 0 }
  }
}

test "a casting uses ordinary coordinates" {
  encoded = encode(casting(20, 1), 0.01)
  expect encoded.model.size == encoded.size_without_surfaces
  expect_round_trip(casting(20, 1), 0.01)
}

test "a file that stores a point twice is refused" {
  var placements = Placements(1)
  placed = Placed { point: 0, center: Point.zero(), nearest: [0, 0, 0] }
  placements.add(placed)
  expect placements.add(placed) fails Damaged {}
}

// This has seams, each kind of surface, and ordinary points.
fn mixed_mesh() -> Mesh {
  var mesh = posed(bush(16, 3), 7)
  first = u32(mesh.vertices.size)
  lumps = casting(3, 1)
  mesh.vertices.extend(lumps.vertices)
  for [a, b, c] in lumps.triangles { mesh.triangles.push([first + a, first + b, first + c]) }
  mesh
}

test "a model from the first version still decodes" {
  expect is_faithful(mixed_mesh(), decode(mixed_v1).mesh, 0.0001)
}

// Its names change in the middle of surfaces.
fn named_mesh() -> Mesh {
  mesh = mixed_mesh()
  names = Names {
    spellings: [[], ['a'], ['b', 0xff], ['c']],
    libraries: [3, 1],
    labels: List.filled_by(mesh.triangles.size, at => [u32(at / 50 % 3), 0, u32(at / 7 % 2)]),
  }

  Mesh { ..mesh, names }
}

test "names come back, and change no vertex, triangle or surface" {
  named = encode(named_mesh(), 0.0001).model
  plain = encode(mixed_mesh(), 0.0001).model
  expect decode(named).mesh == Mesh { ..decode(plain).mesh, names: named_mesh().names }
  expect container.pack(Container { ..container.unpack(named), name_stream: [] }) == plain
}

test "a forged model is refused, or gives a usable mesh" (changes: List<(u16, u8)>) {
  var model = copy mixed_v1
  for (at, byte) in changes.first_items(3) { model[Int(at) % (mixed_v1.size - 4)] = byte }
  expect_refused_or_usable(with_new_checksum(model))
}

fn packed(
  tolerance: Tolerance,
  faces: [Triangle],
  vertex_count: Size,
  vertex_stream: [u8],
) -> List<u8> {
  container.pack(Container {
    tolerance,
    vertex_count,
    triangle_count: faces.size,
    triangle_stream: triangles.encode(faces, vertex_count),
    vertex_stream,
  })
}

fn expect_refused_or_usable(model: [u8]) {
  mesh = decode(model).mesh catch _ { return }
  expect mesh.vertices.all(vertex => vertex.is_finite())
  expect mesh.triangles.all(triangle => triangle.all(corner => corner < mesh.vertices.size))
}

// The noise starts at a patch, so that it reaches the surface, the walk and the cells.
test "noise in place of any tangle's patches is refused, or gives a usable mesh" (
  corners: List<[Corner; 3]>,
  noise: [u8; 200],
  tolerance: Tolerance,
) {
  var encoder = Encoder()
  Seams.find(List.filled_by(10, i => vec3(F64(i), 0.0, 0.0)), 1.0).0.put(edit encoder)
  encoder.put_bits(each(0, 1), 1)
  for byte in noise { encoder.put_bits(byte, 8) }

  faces: List<Triangle> = corners.map(([a, b, c]) => [u32(a), u32(b), u32(c)])
  expect_refused_or_usable(packed(tolerance, faces, 10, encoder.finish()))
}

test "a model whose points would be infinite is refused" {
  mesh = Mesh { vertices: [vec3(1000.0, 0.0, 0.0)], triangles: [[0, 0, 0]] }
  model = encode(mesh, 1.0).model
  stream = container.unpack(model).vertex_stream
  expect packed(1.0, mesh.triangles, 1, stream) == model
  expect decode(packed(1e308, mesh.triangles, 1, stream)) fails Damaged {}
}

test "a model with two patches on one triangle is refused" {
  mesh = posed(bush(24), 1)
  survey = Survey(mesh, 0.001)
  var patch = copy used_trials(encode(mesh, 0.001))[0].patch
  patch.give_up(_ => true)

  stream = triangles.encode(mesh.triangles, mesh.vertices.size)
  expect is_faithful(mesh, decode(write(survey, stream, [patch]).0).mesh, 0.001)
  expect decode(write(survey, stream, [patch, patch]).0) fails Damaged {}
}
