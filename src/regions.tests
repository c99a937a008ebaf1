import random
import vectors { vec3 }
import ./mesh { Mesh }
import ./samples {
  bar, boss, bush, casting, flatted_circle, frayed, on_circle, posed, scanned, shuffled, taper,
  tube, turned,
}
import ./seams { Seams }

// Lists the regions of a mesh at a tolerance of 0.01, as in "cylinder 64", in alphabetical order.
fn found_in(mesh: Mesh) -> List<Text> {
  regions_of(mesh).map(region => "{region.shape.kind.name} {region.triangles.size}").sorted()
}

fn regions_of(mesh: Mesh) -> List<Region> {
  (seams, points) = Seams.find(mesh.vertices, 0.01)
  find(seams.join(mesh.triangles), points.map(point => point / 0.01))
}

fn faces_of_bush(size: Int) -> List<Text> {
  ["cone", "cylinder", "cylinder", "plane", "plane", "plane"].map(kind => "{kind} {size}")
}

test "each face of a bush is found whole, in any pose" (seed: Int) {
  (segments, rows) = each((8, 1), (32, 1), (40, 3))
  expect found_in(posed(bush(segments, rows), seed)) == faces_of_bush(2 * segments * rows)
}

test "a bore, a slight taper and a chamfer that adjoin are told apart" (seed: Int) {
  shaft = turned([(10.0, 0.0), (10.0, 20.0), (11.0, 50.0), (10.5, 50.5), (10.5, 60.0)], 36)
  expect found_in(posed(shaft, seed)) == ["cone 72", "cone 72", "cylinder 72", "cylinder 72"]
}

test "the end of a solid shaft isn't taken for its side" {
  var shaft = turned([(10.0, 0.0), (10.0, 20.0)], 30)
  for corner in 1..29 { shaft.triangles.push([0, u32(corner + 1), u32(corner)]) }
  expect found_in(shaft) == ["cylinder 60", "plane 28"]
}

test "a cone is found up to its apex" {
  // 40 of the 320 triangles are collapsed, with two corners at the apex.
  expect found_in(turned([(10.0, 0.0), (0.0, 8.0)], 40, 4)) == ["cone 280"]
}

test "the faces of a noisy scan are found" {
  mesh = scanned(posed(bush(150, 8), each(1, 2, 3)), 0.001)
  expect found_in(mesh) == faces_of_bush(2400)
}

test "nothing is found in a casting" { expect found_in(casting(30, 1)) == [] }

test "no triangle is in two regions" (seed: Int) {
  ball =
    turned(List.filled_by(12, i => (0.3 * (F64(i) / 4.0).sin(), 0.3 * (F64(i) / 4.0).cos())), 30)
  triangles = regions_of(scanned(posed(ball, seed), 0.002)).flat_map(region => region.triangles)
  expect triangles.size > 0 and Set.of(triangles).size == triangles.size
}

test "a narrow chamfer in a fine scan is one cone" {
  chamfer = turned([(12.0, 0.0), (12.2, 0.2)], 600, 10)
  expect found_in(scanned(posed(chamfer, each(1, 2, 3)), 0.001)) == ["cone 12000"]
}

// A step in a shaft, as (radius, height): a cylinder, a taper and a cylinder.
fn stepped(radius: F64, drop: F64, length: F64) -> List<(F64, F64)> {
  [(radius, -10.0), (radius, 0.0), (radius - drop, length), (radius - drop, length + 10.0)]
}

// A step in a plate: a flat, a taper and a flat.
fn countersunk(radius: F64, drop: F64, length: F64) -> List<(F64, F64)> {
  [(radius + 5.0, 0.0), (radius, 0.0), (radius - drop, length), ((radius - drop) / 2.0, length)]
}

test "a countersink with twelve sides is found" {
  expect found_in(turned(countersunk(10.0, 2.6, 1.5), 12)) == ["cone 24", "plane 24", "plane 24"]
}

test "a lead-in of 15 degrees is found" {
  expect found_in(turned(stepped(250.0, 2.7, 10.0), 96))
    == ["cone 192", "cylinder 192", "cylinder 192"]
}

test "a shaft with very narrow sides isn't taken for many flats" {
  expect found_in(turned(stepped(2.0, 0.27, 1.0), 500))
    == ["cone 1000", "cylinder 1000", "cylinder 1000"]
}

// Each of these is spread evenly over the logarithm of its range.
fn drawn(edit rng: random.Rng, low: F64, high: F64) -> F64 { low * (high / low).pow(rng.float()) }

test "the faces of any exact step are found, from eight sides up" (seed: Int) {
  var rng = random.new(seed)
  for _ in 0..20 {
    sides = drawn(edit rng, 8.0, 600.0).to_int() else panic("it's in range")
    radius = drawn(edit rng, 2.0, 500.0)

    // The taper is at least ten tolerances each way, so that no other shape fits it.
    drop = drawn(edit rng, 0.1, radius / 2.0)
    length = drawn(edit rng, max(0.1, drop / 6.0), 20.0 * drop)
    for (profile, kind) in [
      (stepped(radius, drop, length), "cylinder"),
      (countersunk(radius, drop, length), "plane"),
    ] {
      expected = ["cone", kind, kind].map(name => "{name} {2 * sides}")
      expect found_in(posed(turned(profile, sides), seed)) == expected
    }
  }
}

// Reverses the corners of about half of the triangles.
fn wound_either_way(mesh: Mesh, seed: Int) -> Mesh {
  var rng = random.new(seed), mixed = copy mesh
  for edit triangle in mixed.triangles {
    if rng.chance(0.5) { triangle.swap(1, 2) }
  }

  mixed
}

test "a chamfer is found though its triangles face both ways" {
  mesh = wound_either_way(turned(stepped(10.0, 1.0, 1.0), 24), 1)
  expect found_in(mesh) == ["cone 48", "cylinder 48", "cylinder 48"]
}

test "which way triangles face makes no difference to what's found" (seed: Int) {
  (segments, rows, noise) = each((12, 1, 0.0), (48, 1, 0.0), (40, 3, 0.0), (100, 4, 0.001))
  mesh = scanned(posed(bush(segments, rows), seed), noise)
  expect found_in(wound_either_way(mesh, seed)) == faces_of_bush(2 * segments * rows)
}

// What a noisy scan of a flat washer is mostly taken for.
fn kind_of_washer(noise: F64, seed: Int) -> Kind? {
  mesh = scanned(posed(turned([(1.0, 0.0), (3.0, 0.0)], 60, 10), seed), noise)
  regions_of(mesh).max_by(region => region.triangles.size)?.shape.kind
}

test "a noisy flat isn't taken for a cylinder or a cone" {
  expect kind_of_washer(0.002, each(0, 17, 49)) == :plane
}

type Hundredths = Int where 0 <= it <= 25

test "a flat is found as a plane in any pose, with noise up to a quarter of the tolerance" (
  seed: Int,
  noise: Hundredths,
) {
  expect kind_of_washer(0.0001 * F64(noise), seed) == :plane
}

fn drawn_count(edit rng: random.Rng, low: Int, high: Int) -> Int { low + rng.below(high - low + 1) }

// The same mesh three times: as it is, backward, and in any pose, order and winding.
fn rearranged(mesh: Mesh, seed: Int) -> List<Mesh> {
  [
    mesh,
    Mesh { ..mesh, triangles: mesh.triangles.reversed() },
    wound_either_way(shuffled(posed(mesh, seed), seed), seed),
  ]
}

fn expect_one_cone(mesh: Mesh, seed: Int) {
  for each_way in rearranged(mesh, seed) {
    expect found_in(each_way) == ["cone {mesh.triangles.size}"]
  }
}

test "any exact taper is one cone" (seed: Int) {
  var rng = random.new(seed)
  for _ in 0..5 {
    // Its radii differ by more than the tolerance, or else it would be a cylinder.
    narrow = drawn(edit rng, 2.0, 34.0)
    wide = narrow + drawn(edit rng, if rng.chance(0.3) { 0.012 } else { 1.0 }, 35.0 - narrow)
    (bottom, top) = if rng.chance(0.5) { (narrow, wide) } else { (wide, narrow) }
    (sides, rows) = (drawn_count(edit rng, 64, 256), drawn_count(edit rng, 2, 20))
    expect_one_cone(taper(bottom, top, drawn(edit rng, 10.0, 100.0), sides, rows), seed)
  }
}

test "a taper is one cone even if it's steep, slender or nearly a cylinder" {
  (bottom, top, height, sides, rows) = each(
    (5.0, 25.0, 20.0, 192, 10),
    (32.0, 3.0, 10.0, 233, 12),
    (5.0, 15.0, 100.0, 256, 20),
    (8.0, 5.0, 50.0, 256, 20),
    (2.0, 2.114, 100.0, 256, 20),
    (12.0, 11.989, 20.0, 96, 20),
    (4.926, 4.938, 98.0, 223, 18),
  )

  expect_one_cone(taper(bottom, top, height, sides, rows), 1)
}

test "a fine taper is told from the cylinders at its ends" (seed: Int) {
  var rng = random.new(seed)
  (sides, rows) = (drawn_count(edit rng, 64, 256), drawn_count(edit rng, 2, 8))
  profile = stepped(35.0, drawn(edit rng, 3.0, 33.0), drawn(edit rng, 10.0, 100.0))
  expected = ["cone", "cylinder", "cylinder"].map(name => "{name} {2 * sides * rows}")
  expect found_in(posed(turned(profile, sides, rows), seed)) == expected
}

test "a bore through any casting is found whole, in any order of triangles" (seed: Int) {
  var rng = random.new(seed)
  sides = drawn_count(edit rng, 8, 64)
  roughness = drawn(edit rng, 0.05, 0.5)
  bumps = List.filled_by(5 * sides, _ => roughness * (2.0 * rng.float() - 1.0))

  // With a flare, the casting meets the bore at a gentle bend, and not at a crease.
  mesh = boss(drawn(edit rng, 3.0, 40.0), sides, each(0.0, 3.0), at => bumps[at])
  var bore_last = copy mesh
  rng.shuffle(edit bore_last.triangles[..16 * sides])
  for each_way in rearranged(mesh, seed) + [bore_last] {
    expect found_in(each_way).has("cylinder {2 * sides}")
  }
}

// A cylinder through a few of the casting's triangles often takes in one of the bore's quads.
test "a short bore with eight sides is found whole in a steep casting" (seed: Int) {
  var rng = random.new(seed)
  (radius, bumps) = (drawn(edit rng, 10.0, 50.0), List.filled_by(32, _ => 1.5 * rng.float()))
  var mesh = tube(3, 8, (row, side) => {
    width = if row is 0 | 3 { 0.4 } else { 0.0 }
    on_circle(radius + width, F64(side) / 8.0, 4.0 * F64(row / 2) + bumps[8 * row + side])
  })

  mesh.triangles = mesh.triangles[..16] + mesh.triangles[32..] + mesh.triangles[16..32]
  rng.shuffle(edit mesh.triangles[..32])
  expect found_in(mesh).has("cylinder 16")
}

// Closes a bar's ends with fans from its axis.
fn capped(take mesh: Mesh, sides: Size) -> Mesh {
  for first in [0, mesh.vertices.size - sides] {
    hub = u32(mesh.vertices.size)
    mesh.vertices.push(vec3(0.0, 0.0, mesh.vertices[first].z))
    for side in 0..sides {
      mesh.triangles.push([hub, u32(first + side), u32(first + (side + 1) % sides)])
    }
  }

  mesh
}

// How far an outline turns at a corner, in degrees.
fn bend_at(outline: [Point], corner: Size) -> F64 {
  before = outline[corner] - outline[(corner - 1).floor_mod(outline.size)]
  after = outline[(corner + 1) % outline.size] - outline[corner]
  before.cross(after).length().atan2(before.dot(after)).to_degrees()
}

// Each side of the bar that the rule covers is a plane of its own, and so is each end.
fn expect_flats_of_bar(outline: [Point], length: F64, rows: Size, seed: Int) {
  sides = outline.size
  var flats = List<Set<Int>>()
  for side in 0..sides {
    next = (side + 1) % sides
    is_wide = (outline[next] - outline[side]).length() > 0.0201
    if is_wide and bend_at(outline, side) > 50.01 and bend_at(outline, next) > 50.01 {
      flats.push(Set.of(List.filled_by(2 * rows + 2, at => at / 2 * sides + [side, next][at % 2])))
    }
  }

  open = bar(outline, length, rows)
  expect_flats(open, flats, seed)
  for end in 0..2 {
    rim = List.filled_by(sides, side => end * rows * sides + side)
    flats.push(Set.of(rim + [open.vertices.size + end]))
  }

  expect_flats(capped(open, sides), flats, seed)
}

// Each flat is given by the numbers of its vertices.
fn expect_flats(mesh: Mesh, flats: [Set<Int>], seed: Int) {
  for each_way in rearranged(mesh, seed) {
    planes = regions_of(each_way).filter(region => region.shape.kind is :plane).map(region => {
      Set.of(region.triangles.flat_map(at => each_way.triangles[at].map(corner => Int(corner))))
    })

    for flat in flats { expect planes.has(flat) }
  }
}

test "any bar's flat that bends by over 50 degrees at each side is found, in any order" (
  seed: Int,
) {
  var rng = random.new(seed)
  (sides, radius) = (drawn_count(edit rng, 3, 12), drawn(edit rng, 0.2, 200.0))

  // If the corners are on a circle, a cylinder fits them all. A thin bar has knife edges.
  unevenness = if rng.chance(0.5) { 0.0 } else { 0.6 }
  thinness = drawn(edit rng, 1.0, 50.0)
  outline = List.filled_by(sides, side => {
    turns = (F64(side) + 0.4 * rng.float()) / F64(sides)
    on_circle(radius * (1.0 + unevenness * rng.float()), turns, 0.0)
  })

  stretched = outline.map(corner => vec3(corner.x * thinness, corner.y, 0.0))
  length = drawn(edit rng, 0.0201, 2000.0)
  for each_outline in [outline, stretched] {
    expect_flats_of_bar(each_outline, length, drawn_count(edit rng, 1, 4), seed)
  }
}

test "any shaft's sharp-sided flat is found, and the rest is one cylinder" (seed: Int) {
  var rng = random.new(seed)
  (radius, sides) = (drawn(edit rng, 2.0, 50.0), drawn_count(edit rng, 16, 100))
  outline = flatted_circle(radius, radius * 0.64 * rng.float(), sides)
  (length, rows) = (drawn(edit rng, 5.0, 100.0), drawn_count(edit rng, 1, 3))
  expect_flats_of_bar(outline, length, rows, seed)
  for each_way in rearranged(bar(outline, length, rows), seed) {
    expect found_in(each_way) == ["cylinder {2 * sides * rows}", "plane {2 * rows}"]
  }
}

test "a flat is found just past 50 degrees, and just wider than a sliver" (seed: Int) {
  // The arc's last side adds 2.1 degrees to the 47.95 between the flat and the circle.
  outline = flatted_circle(5.0, 5.0 * 47.95.to_radians().cos(), 63)
  expect 50.01 < bend_at(outline, 0) < 50.1
  expect_flats_of_bar(outline, each(30.0, 0.0201), each(1, 3), seed)
}

test "a flat is found however long and narrow it is" (seed: Int) {
  outline = [vec3(0.0, 0.0, 0.0), vec3(0.03, 0.0, 0.0), vec3(0.0, 0.04, 0.0)]
  for each_way in rearranged(bar(outline, each(1e2, 1e4, 1e6), each(1, 150)), seed) {
    expect found_in(each_way) == List.filled(3, "plane {each_way.triangles.size / 3}")
  }
}

test "a triangle with no area doesn't cut a flat in two" (seed: Int) {
  corners = [(0.0, 0.0), (9.0, 0.0), (9.0, 6.0), (0.0, 6.0), (3.0, 2.0)]
  vertices = corners.map(((x, y)) => vec3(x, y, 0.0))
  mesh = Mesh { vertices, triangles: [[0, 1, 2], [0, 2, 4], [0, 4, 3], [4, 2, 3]] }

  // In the second pose it comes first, and its normal points to the flat's back.
  for each_way in rearranged(mesh, seed) + rearranged(mesh, 17_179_869_207) {
    expect found_in(each_way) == ["plane 4"]
  }
}

test "noise doesn't cut up a scanned flat whose triangles are all slivers" (seed: Int) {
  washer = turned([(0.1, 0.0), (0.2, 0.0)], 150, 20)
  expect found_in(frayed(posed(washer, seed), 0.003, seed)) == ["plane 6000"]

  // One of this scan's vertices is 0.52 tolerances out, which is five times the usual.
  expect found_in(scanned(posed(washer, -4_951_805_420_662_276), 0.001)) == ["plane 6000"]
}

test "flats that are within tolerance of each other are still told apart" (seed: Int) {
  // One pair is parted by a step of half the tolerance, and the other is a sheet's two sides.
  step = turned([(2.0, 0.0), (4.0, 0.0), (4.0, 0.005), (6.0, 0.005)], 6)
  sheet = turned([(2.0, 0.0), (4.0, 0.0), (3.0, 0.0)], 6)
  for each_way in rearranged(step, seed) + rearranged(sheet, seed) {
    expect found_in(each_way).count(name => name == "plane 12") == 2
  }
}
