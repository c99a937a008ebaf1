// Finds the flat, cylindrical and conical areas of a mesh.
import ./fitter { Fitter }
import ./flats
import ./geometry { Geometry }
import ./grower { Grower }
import ./mesh { Point }
import ./seeds { Seeds }
import ./shape { Kind, Shape }
import ./topology { Edge, Topology, edges_of }

// The triangles are connected. Regions may share points, but never a triangle.
pub data Region { shape: Shape, triangles: List<u32> }

// A region of this many triangles keeps them as soon as it's found. A smaller one may be a chance
// fit across the edge of a large one, so it waits until all the large ones have been found.
const convincing_size = 48

// Almost any few triangles fit some shape, so a region needs this many, unless it's a whole flat.
const min_size = 16

const min_sample_size = 24
const max_refits = 12

// The points are measured in tolerances.
pub fn find(topology: Topology, points: [Point]) -> List<Region> {
  geometry = Geometry(topology, points)
  var finder = Finder { geometry, grower: Grower(geometry), fitter: Fitter(geometry) }
  finder.keep_sharp_flats()
  waiting = finder.search_from_seeds()
  finder.keep_what_is_left_of(waiting)
  take finder.kept
}

type Finder { geometry: read Geometry, grower: Grower, fitter: Fitter, kept: List<Region> = [] }

fn Finder.keep(edit self, take region: Region) {
  @grower.reserve(region.triangles)
  @kept.push(region)
}

// A flat with sharp edges all round can't be part of anything else. These are found first, or a
// cylinder through a flat's corners could take it, depending on the order of the triangles.
fn Finder.keep_sharp_flats(edit self) {
  triangle_count = @geometry.topology.triangles.size
  var faces = List<Region>(), is_seen = List.filled(triangle_count, false)
  for seed in 0..triangle_count {
    if is_seen[seed] { continue }
    triangles = @grower.up_to_sharp_edges(u32(seed))
    for triangle in triangles { is_seen[triangle] = true }
    if triangles.size < 2 or not flats.is_wide(edit @grower, triangles) { continue }
    if @fitter.plane_of(triangles) is some(shape) { faces.push(Region { shape, triangles }) }
  }

  // The largest piece of a flat has the best plane, so it takes in the others.
  faces.sort_by_int(face => -face.triangles.size)
  for face in faces {
    if @grower.is_taken[face.triangles[0]] { continue }
    error = @typical_error(face)
    triangles = flats.rejoined(edit @grower, face.triangles, face.shape, error)
    @keep(Region { shape: face.shape, triangles })
  }
}

// Keeps each region of a convincing size, and returns the smaller ones, which have to wait.
fn Finder.search_from_seeds(edit self) -> List<Region> {
  topology = @geometry.topology
  var seeds = Seeds(topology.triangles.size), waiting = List<Region>()
  for seed in 0..u32(topology.triangles.size) {
    if seeds.pass_over(edit @grower, seed) { continue }
    region = @best_around(seed) else continue
    seeds.note_grown(region.triangles)
    if region.triangles.size >= convincing_size {
      @keep(region)
    } else if @is_worth_keeping(region) {
      waiting.push(region)
    } else {
      seeds.note_fruitless(topology, seed)
    }
  }

  waiting
}

// Other regions may have taken some of a waiting one's triangles. The largest choose first.
fn Finder.keep_what_is_left_of(edit self, take waiting: List<Region>) {
  waiting.sort_by_int(region => -region.triangles.size)
  for region in waiting {
    seed = region.triangles.first_where(triangle => not @grower.is_taken[triangle]) else continue
    rest = Region { shape: region.shape, triangles: @grower.cover(region.shape, copy seed) }
    if @is_worth_keeping(rest) { @keep(rest) }
  }
}

fn Finder.is_worth_keeping(edit self, region: Region) -> Bool {
  size = region.triangles.size
  if size >= min_size { return true }
  region.shape.kind is :plane and size >= 2 and flats.is_whole_face(edit @grower, region.triangles)
}

fn Finder.best_around(edit self, seed: u32) -> Region? {
  flat = try @fitter.fitted(:plane, [seed])
  var best = try @grown(flat, seed)

  for edge in edges_of(seed) {
    if @strip_from(edge, best) is some(strip) { @try_sample(strip, edit best) }
    if @grower.faceted_strip(edge) is some(strip) { @try_sample(strip, edit best) }
  }

  // On a fine mesh, a curve only shows in a sample that's wider than what passes for flat.
  wider = @grower.widened(best.triangles, max(3 * best.triangles.size, min_sample_size))
  @try_sample(wider, edit best)

  // A slight taper passes for a cylinder at first, a small sample of a cylinder for a cone, and a
  // noisy piece of a flat for either.
  if best.shape.kind is not :plane {
    other: Kind = if best.shape.kind is :cone { :cylinder } else { :cone }
    for kind in [other, :plane] {
      shape = @fitter.fitted(kind, best.triangles) else continue

      // Noise may have put the seed itself just off the true shape.
      start = best.triangles.first_where(at => @geometry.lies_on(shape, at)) else continue
      @try_shape(shape, copy start, edit best)
    }
  }

  best
}

// On a fine band, a short strip passes for flat, and only a longer one shows the curve.
fn Finder.strip_from(edit self, edge: Edge, best: Region) -> List<u32>? {
  short = try @grower.strip(edge)
  is_flat = best.shape.kind is :plane and @geometry.all_lie_on(best.shape, short)
  if is_flat { @grower.strip(edge, 3 * best.triangles.size) } else { short }
}

// The sample's first triangle is the seed.
fn Finder.try_sample(edit self, sample: [u32], edit best: Region) {
  // A tilted cylinder can come close to a piece of a taper, and yet cover none of it.
  for kind in [Kind.cylinder, :cone] {
    if @geometry.all_lie_on(best.shape, sample) { return }
    shape = @fitter.fitted(kind, sample) else continue
    @try_shape(shape, sample[0], edit best)
  }
}

fn Finder.try_shape(edit self, shape: Shape, seed: u32, edit best: Region) {
  region = @grown(shape, seed) else return
  if @is_better(region, best) { best = region }
}

// Covers what the shape fits, and fits it again to that, until the region stops growing.
fn Finder.grown(edit self, shape: Shape, seed: u32) -> Region? {
  var region = Region { shape, triangles: @grower.cover(shape, seed) }
  if region.triangles.is_empty() { return none }

  for _ in 0..max_refits {
    size = region.triangles.size
    better = @fitter.refitted(region.shape, region.triangles) else break
    triangles = @grower.cover(better, seed)

    // A better fit may shed a few triangles that belong to the next face.
    if 8 * triangles.size >= 7 * size { region = Region { shape: better, triangles } }
    if 16 * region.triangles.size <= 17 * size { break }
  }

  region
}

// A shape with more dimensions can cover more just by following noise, so it's handicapped.
table handicap(kind: Kind) -> F64 {
  :plane    => 1.0
  :cylinder => 1.25
  :cone     => 1.4
}

// Following noise leaves a shape about as far from its corners as a simpler one is. One that's this
// many times closer has found the real form, as a cone does on a very slight taper, where a
// cylinder may cover nine tenths. The number is only a safe margin between those two cases.
const much_closer_ratio = 4.0

fn Region.score(self) -> F64 { F64(@triangles.size) / handicap(@shape.kind) }

// The higher score wins, and `best` wins a tie. But a region that's larger and much closer isn't
// just following noise, so it wins in spite of its handicap.
fn Finder.is_better(edit self, region: Region, best: Region) -> Bool {
  if region.score() > best.score() {
    not @is_larger_and_much_closer(best, region)
  } else {
    @is_larger_and_much_closer(region, best)
  }
}

// Whether `region` has more triangles than `other`, and a far smaller typical error. Both need a
// convincing size, since a few triangles can fit closely by chance.
fn Finder.is_larger_and_much_closer(edit self, region: Region, other: Region) -> Bool {
  region.triangles.size > other.triangles.size >= convincing_size
    and much_closer_ratio * @typical_error(region) < @typical_error(other)
}

fn Finder.typical_error(edit self, region: Region) -> F64 {
  @fitter.typical_error(region.shape, region.triangles)
}
