// Keeps track of which triangles are worth growing a region from.
import ./grower { Grower }
import ./topology { Topology, edges_of }

// Fruitless seeds are most of the work on a casting, so their neighbors are skipped. But a bore may
// be one triangle wide, with each of them next to the casting. So that the smallest still gets two
// seeds, no more than this many connected triangles are skipped.
const max_skipped_together = 7

// A cylinder can pass through this many triangles by chance, even on both sides of a rim.
const chance_size = 4

// What's known of a triangle as a seed.
type Prospect =
  | unknown
  | poor     // It's next to a fruitless seed, or was in what may be a chance fit.
  | skipped  // It was poor, and its turn has passed.
  | tried    // It was in a region, which it would only give again.

pub type Seeds { prospects: List<Prospect> }

pub fn Seeds.new(triangle_count: Size) -> Seeds {
  Seeds { prospects: List.filled(triangle_count, Prospect.unknown) }
}

// Returns whether to pass over this seed, and remembers it if it's skipped for being poor.
pub fn Seeds.pass_over(edit self, edit grower: Grower, seed: u32) -> Bool {
  if @prospects[seed] is :tried or grower.is_taken[seed] { return true }
  if @prospects[seed] is not :poor { return false }

  together = grower.connected([seed], max_skipped_together + 1, at => @prospects[at] is :skipped)
  if together.size > max_skipped_together { return false }
  @prospects[seed] = :skipped
  true
}

// A seed grew into these triangles, whether or not they're kept.
pub fn Seeds.note_grown(edit self, triangles: [u32]) {
  for triangle in triangles {
    if triangles.size > chance_size { @prospects[triangle] = :tried } else { @doubt(triangle) }
  }
}

// The seed grew into nothing that's worth keeping.
pub fn Seeds.note_fruitless(edit self, topology: Topology, seed: u32) {
  for edge in edges_of(seed) {
    if topology.twin(edge) is some(twin) { @doubt(twin / 3) }
  }
}

fn Seeds.doubt(edit self, triangle: Size) {
  if @prospects[triangle] is :unknown { @prospects[triangle] = :poor }
}
