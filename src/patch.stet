// A region as it's stored: a surface, the area that it covers, and cells for some of its points.
//
// A patch is coded as its surface, its first triangle, the answers that steer a walk over its
// triangles, a flag for each point that the walk meets, and the cells of the flagged points. It has
// its own statistics and refers to no other patch, so its size is the same whichever others are
// used.
import ./cells { Cell, CellCoder, cell_at }
import ./entropy { Counts, Damaged, Decoder, Sink }
import ./fidelity { stays_within }
import ./mesh { Point }
import ./route { Gate, Route, Walker, situation_count }
import ./shape { Shape }
import ./surface { Chart, Surface }
import ./survey { Survey }
import ./topology { Topology }

pub type Patch {
  pub readonly surface: Surface,
  chart: Chart,
  start: Size,
  start_bits: Size,
  answers: List<Answer>,
  walk: Route,

  // For each point of the walk. It's none if the point is stored somewhere else.
  cells: List<Cell?>,
}
  // The cells are on the surface that's written, and not on the shape before it was rounded.
  claim identical(@surface.chart(), @chart)
  claim @cells.size == @walk.points.size

// Each point that the patch stores is within tolerance of its cell on the rounded surface.
pub spec fn Patch.fits(self, survey: Survey) -> Bool {
  every at, cell in @cells {
    if cell is some(stored) { is_close(survey, @walk.points[at], @chart.center_of(stored)) }
  }
}

// The center is in tolerances. A cell on a surface may have no room to spare for a binary STL's
// rounding, so that's measured too.
pub fn is_close(survey: Survey, point: u32, center: Point) -> Bool {
  point < survey.points.size
    and stays_within(survey.tolerance, survey.points[point], center * survey.tolerance)
}

// Each point that the patch stores has its near copies within tolerance of its cell too.
pub fn Patch.fits_copies(self, survey: Survey) -> Bool {
  every at, cell in @cells {
    cell is not some(stored) or are_copies_close(survey, @walk.points[at], @chart.center_of(stored))
  }
}

fn are_copies_close(survey: Survey, point: u32, center: Point) -> Bool {
  decoded = center * survey.tolerance
  survey.near_copies.of(point).all(vertex => stays_within(survey.tolerance, vertex, decoded))
}

data Answer { situation: u8, enters: Bool }

fn start_bits(topology: Topology) -> Size { u64(topology.triangles.size).bit_width() }

// Stores each point of a region that's still within tolerance after both roundings.
pub fn Patch.new(
  survey: Survey,
  edit walker: Walker,
  shape: Shape,
  start: Size,
  is_inside: fn(Size) -> Bool,
) -> Patch? {
  proved require walker.is_for(survey.topology)
  claim walker.is_for(survey.topology)
  claim if result is some(patch) { patch.fits(survey) }

  var answers = List<Answer>()
  walk = walker.through_region(survey.topology, start, (triangle, situation) => {
    enters = is_inside(triangle)
    answers.push(Answer { situation: u8(situation), enters })
    enters
  })

  surface = try Surface.near(shape, walk.points.map(point => survey.scaled_points[point]))
  chart = try surface.chart()
  cells = walk.points.map(point => faithful_cell(chart, survey, point))
  Patch { surface, chart, start, start_bits: start_bits(survey.topology), answers, walk, cells }
}

fn faithful_cell(chart: Chart, survey: Survey, point: u32) -> Cell? {
  claim if result is some(cell) { is_close(survey, point, chart.center_of(cell)) }

  cell = try chart.cell_at(survey.scaled_points[point])
  placed = try place(chart, point, cell)
  if is_close(survey, point, placed.center) { cell } else { none }
}

// Where a patch puts a point, in tolerances. Ordinary points are predicted from `nearest`.
pub data Placed { point: u32, center: Point, nearest: Cell }

fn place(chart: Chart, point: u32, cell: Cell) -> Placed? {
  center = chart.center_of(cell)
  Placed { point, center, nearest: try cell_at(center) }
}

pub fn Patch.placed(self) -> List<Placed> {
  claim every survey: Survey {
    if @fits(survey) {
      every placed in result { is_close(survey, placed.point, placed.center) }
    }
  }

  var all = List<Placed>()
  for at, cell in @cells {
    if cell is some(stored) {
      all.push(place(@chart, @walk.points[at], stored) else panic("a stored cell has a place"))
    }
  }

  all
}

pub fn Patch.stored_count(self) -> Size { @cells.count(cell => cell is not none) }

// Leaves some points to be stored somewhere else.
pub fn Patch.give_up(edit self, is_elsewhere: fn(u32) -> Bool) {
  claim every survey: Survey {
    if (old self).fits(survey) { @fits(survey) }
  }

  for at, point in @walk.points {
    if is_elsewhere(point) { @cells[at] = none }
  }
}

// Leaves out each point whose cell is too far from one of its near copies.
pub fn Patch.give_up_for_copies(edit self, survey: Survey) {
  claim @fits_copies(survey)
  claim if (old self).fits(survey) { @fits(survey) }

  for at, point in @walk.points {
    if @cells[at] is some(cell) and not are_copies_close(survey, point, @chart.center_of(cell)) {
      @cells[at] = none
    }
  }
}

const flag_contexts = 8

// A point's flag is likely to match those of its gate's points.
fn flag_context(gate: Gate, flags: [Bool]) -> Int {
  proved require gate.is_before(flags.size)
  claim never panics
  claim 0 <= result < flag_contexts

  var context = 0
  for at in [gate.a, gate.b, gate.behind] { context = 2 * context + Int(at < 0 or flags[at]) }
  context
}

// Puts everything but the cells.
pub fn Patch.put_description(self, edit sink: any Sink) {
  @surface.put(edit sink)
  sink.put_bits(@start, @start_bits)

  var answers = Counts(situation_count, 2)
  for answer in @answers {
    sink.put_symbol(edit answers, answer.situation, Int(answer.enters))
  }

  flags = @cells.map(cell => cell is not none)
  var flag_counts = Counts(flag_contexts, 2)
  for at, gate in @walk.gates {
    sink.put_symbol(edit flag_counts, flag_context(gate, flags), Int(flags[at]))
  }
}

pub fn Patch.put_cells(self, edit sink: any Sink) {
  route = @walk.keeping(@cells.map(cell => cell is not none))
  cells = @cells.filter_map(cell => cell)
  var coder = CellCoder(@chart.grid)
  for at, gate in route.gates { coder.put(edit sink, gate, cells, at) }
}

// Reads a patch's description and cells. Two patches can't cover one triangle, which limits the
// work that a forged file can cause.
pub fn read(
  edit decoder: Decoder,
  topology: Topology,
  edit walker: Walker,
  edit is_covered: [Bool],
) -> List<Placed> fails Damaged {
  proved require walker.is_for(topology) and is_covered.size == topology.triangles.size
  proved require walker.walk <= is_covered.count_of(true)
  claim never panics
  claim if succeeds {
    walker.is_for(topology)
      and walker.walk == old walker.walk + 1
      and walker.walk <= is_covered.count_of(true)
  }

  claim if succeeds {
    every placed in result { placed.point < topology.point_count }
  }

  chart = Surface.read(edit decoder).chart() else fail Damaged {}
  start = decoder.bits(start_bits(topology))
  cover(edit is_covered, start)
  spec walks_before = walker.walk

  var answers = Counts(situation_count, 2)
  walk = walker.through_region(topology, start, (triangle, situation) => {
    invariant is_covered.count_of(true) > walks_before

    enters = decoder.symbol(edit answers, situation) == 1
    if enters { cover(edit is_covered, triangle) }
    enters
  })

  var flags = List<Bool>(), flag_counts = Counts(flag_contexts, 2)
  for at, gate in walk.gates {
    invariant flags.size == at

    flags.push(decoder.symbol(edit flag_counts, flag_context(gate, flags)) == 1)
  }

  route = walk.keeping(flags)
  var coder = CellCoder(chart.grid), cells = List<Cell>(), placed = List<Placed>()
  for at, gate in route.gates {
    cells.push(coder.read(edit decoder, gate, cells))
    placed.push(place(chart, route.points[at], cells[at]) else fail Damaged {})
  }

  placed
}

fn cover(edit is_covered: [Bool], triangle: Int) fails Damaged {
  claim if succeeds {
    is_covered.count_of(true) == (old is_covered).count_of(true) + 1
  }

  claim if succeeds { 0 <= triangle < is_covered.size }

  if is_covered.get(triangle) != false { fail Damaged {} }
  is_covered[triangle] = true
}
