// Finds the flat, cylindrical and conical areas of a mesh.
import ./fitter { Fitter }
import ./flats
import ./geometry { Geometry }
import ./grower { Grower }
import ./mesh { Point }
import ./shape { Kind, Shape }
import ./topology { Edge, Topology, edges_of }

// The triangles are connected. Regions may share points, but never a triangle.
pub data Region { shape: Shape, triangles: List<u32> }

// A region of this many triangles keeps them as soon as it's found. A smaller one may be a chance
// fit across the edge of a large one, so it waits until all the large ones have been found.
const convincing_size = 48

// Almost any few triangles fit some shape, so a region needs this many, unless it's a whole flat.
const min_size = 16

const min_sample_size = 24
const max_refits = 12

// Fruitless seeds are most of the work on a casting, so their neighbors are skipped. But a bore may
// be one triangle wide, with each of them next to the casting. So that the smallest still gets two
// seeds, no more than this many connected triangles are skipped.
const max_skipped_together = 7

// A cylinder can pass through this many triangles by chance, even on both sides of a rim.
const chance_size = 4

// What's known of a triangle as a seed.
type Prospect = unknown | poor | skipped | tried

// The points are measured in tolerances.
pub fn find(topology: Topology, points: [Point]) -> List<Region> {
  geometry = Geometry(topology, points)
  var grower = Grower(geometry), fitter = Fitter(geometry), waiting = List<Region>()
  var regions = reserve_sharp_flats(edit grower, edit fitter, topology.triangles.size)
  var prospects = List.filled(topology.triangles.size, Prospect.unknown)
  for seed in 0..topology.triangles.size {
    if prospects[seed] is :tried or grower.is_taken[seed] { continue }
    if prospects[seed] is :poor and may_skip(edit grower, prospects, u32(seed)) {
      prospects[seed] = :skipped
      continue
    }

    region = best_around(edit grower, edit fitter, u32(seed)) else continue
    for triangle in region.triangles {
      if region.triangles.size > chance_size {
        prospects[triangle] = :tried
      } else {
        prospects[triangle].doubt()
      }
    }

    if region.triangles.size >= convincing_size {
      grower.reserve(region.triangles)
      regions.push(region)
    } else if is_worth_trying(edit grower, region) {
      waiting.push(region)
    } else {
      for edge in edges_of(seed) {
        if topology.twin(edge) is some(twin) { prospects[twin / 3].doubt() }
      }
    }
  }

  waiting.sort_by_int(region => -region.triangles.size)
  for region in waiting {
    seed = region.triangles.first_where(triangle => not grower.is_taken[triangle]) else continue
    rest = Region { shape: region.shape, triangles: grower.cover(region.shape, copy seed) }
    if not is_worth_trying(edit grower, rest) { continue }
    grower.reserve(rest.triangles)
    regions.push(rest)
  }

  regions
}

// A flat with sharp edges all round can't be part of anything else. These are found first, or a
// cylinder through a flat's corners could take it, depending on the order of the triangles.
fn reserve_sharp_flats(
  edit grower: Grower,
  edit fitter: Fitter,
  triangle_count: Size,
) -> List<Region> {
  var faces = List<Region>(), is_seen = List.filled(triangle_count, false)
  for seed in 0..triangle_count {
    if is_seen[seed] { continue }
    triangles = grower.up_to_sharp_edges(u32(seed))
    for triangle in triangles { is_seen[triangle] = true }
    if triangles.size < 2 or not flats.is_wide(edit grower, triangles) { continue }
    if fitter.plane_of(triangles) is some(shape) { faces.push(Region { shape, triangles }) }
  }

  // The largest piece of a flat has the best plane, so it takes in the others.
  faces.sort_by_int(face => -face.triangles.size)
  var regions = List<Region>()
  for face in faces {
    if grower.is_taken[face.triangles[0]] { continue }
    error = fitter.typical_error(face.shape, face.triangles)
    triangles = flats.rejoined(edit grower, face.triangles, face.shape, error)
    grower.reserve(triangles)
    regions.push(Region { shape: face.shape, triangles })
  }

  regions
}

fn Prospect.doubt(edit self) {
  if self is :unknown { self = :poor }
}

fn may_skip(edit grower: Grower, prospects: [Prospect], seed: u32) -> Bool {
  together = grower.connected([seed], max_skipped_together + 1, at => prospects[at] is :skipped)
  together.size <= max_skipped_together
}

fn is_worth_trying(edit grower: Grower, region: Region) -> Bool {
  size = region.triangles.size
  size >= min_size
    or (region.shape.kind is :plane
      and size >= 2
      and flats.is_whole_face(edit grower, region.triangles))
}

// A shape with more dimensions has to cover more to be chosen.
table handicap(kind: Kind) -> F64 {
  :plane    => 1.0
  :cylinder => 1.25
  :cone     => 1.4
}

fn Region.score(self) -> F64 { F64(@triangles.size) / handicap(@shape.kind) }

// The handicap is for a shape that only covers more by following noise. That brings it no closer.
fn Region.is_plainly_better(self, edit fitter: Fitter, other: Region) -> Bool {
  @triangles.size > other.triangles.size >= convincing_size
    and 4.0 * fitter.typical_error(@shape, @triangles)
      < fitter.typical_error(other.shape, other.triangles)
}

fn Region.keep_better(edit self, edit fitter: Fitter, take other: Region?) {
  region = take other else return
  is_better = if region.score() > @score() {
    not @is_plainly_better(edit fitter, region)
  } else {
    region.is_plainly_better(edit fitter, self)
  }

  if is_better { self = region }
}

fn best_around(edit grower: Grower, edit fitter: Fitter, seed: u32) -> Region? {
  flat = try fitter.fitted(:plane, [seed])
  var best = try grown(edit grower, edit fitter, flat, seed)

  for edge in edges_of(seed) {
    if strip_from(edit grower, edge, best) is some(strip) {
      try_sample(edit grower, edit fitter, strip, edit best)
    }

    if grower.faceted_strip(edge) is some(strip) {
      try_sample(edit grower, edit fitter, strip, edit best)
    }
  }

  // On a fine mesh, a curve only shows in a sample that's wider than what passes for flat.
  wider = grower.widened(best.triangles, max(3 * best.triangles.size, min_sample_size))
  try_sample(edit grower, edit fitter, wider, edit best)

  // A slight taper passes for a cylinder at first, a small sample of a cylinder for a cone, and a
  // noisy piece of a flat for either.
  if best.shape.kind is not :plane {
    other: Kind = if best.shape.kind is :cone { :cylinder } else { :cone }
    for kind in [other, :plane] {
      shape = fitter.fitted(kind, best.triangles) else continue

      // Noise may have put the seed itself just off the true shape.
      start = best.triangles.first_where(triangle => grower.geometry.lies_on(shape, triangle))
        else continue
      best.keep_better(edit fitter, grown(edit grower, edit fitter, shape, copy start))
    }
  }

  best
}

// On a fine band, a short strip passes for flat, and only a longer one shows the curve.
fn strip_from(edit grower: Grower, edge: Edge, best: Region) -> List<u32>? {
  short = try grower.strip(edge)
  is_flat = best.shape.kind is :plane and grower.geometry.all_lie_on(best.shape, short)
  if is_flat { grower.strip(edge, 3 * best.triangles.size) } else { short }
}

// The sample's first triangle is the seed.
fn try_sample(edit grower: Grower, edit fitter: Fitter, sample: [u32], edit best: Region) {
  // A tilted cylinder can come close to a piece of a taper, and yet cover none of it.
  for kind in [Kind.cylinder, :cone] {
    if grower.geometry.all_lie_on(best.shape, sample) { return }
    shape = fitter.fitted(kind, sample) else continue
    best.keep_better(edit fitter, grown(edit grower, edit fitter, shape, sample[0]))
  }
}

// Covers what the shape fits, and fits it again to that, until the region stops growing.
fn grown(edit grower: Grower, edit fitter: Fitter, shape: Shape, seed: u32) -> Region? {
  var region = Region { shape, triangles: grower.cover(shape, seed) }
  if region.triangles.is_empty() { return none }

  for _ in 0..max_refits {
    size = region.triangles.size
    better = fitter.refitted(region.shape, region.triangles) else break
    triangles = grower.cover(better, seed)

    // A better fit may shed a few triangles that belong to the next face.
    if 8 * triangles.size >= 7 * size { region = Region { shape: better, triangles } }
    if 16 * region.triangles.size <= 17 * size { break }
  }

  region
}
