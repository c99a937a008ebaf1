// Rounds positions to a grid of cells, and codes each cell by predicting it from earlier ones.
//
// Lengths here and in the surfaces are measured in tolerances, so the allowed error is always 1.
import vectors { vec3 }
import ./entropy { Counts, Damaged, Decoder, Number, Sink, length_of, number_lengths, put_number }
import ./mesh { Point }
import ./route { Gate, Turn }

// A point is at most sqrt(3) / 2 cells from the center of its cell, which is 0.996 tolerances.
pub const cell_size = 1.15

// Further out than this, a float's own rounding would use up the rest of the tolerance.
pub const max_coordinate = 1 << 40

pub type Coordinate = Int where -max_coordinate <= it <= max_coordinate

// A cell on a surface has two coordinates, and its third is always 0.
pub type Cell = [Coordinate; 3]

pub fn coordinate_at(length: F64) -> Coordinate? {
  (length / cell_size).round().to_int(-max_coordinate, max_coordinate)
}

pub fn length_at(coordinate: Coordinate) -> F64 { F64(coordinate) * cell_size }

// These two are for ordinary coordinates.
pub fn cell_at(point: Point) -> Cell? {
  [try coordinate_at(point.x), try coordinate_at(point.y), try coordinate_at(point.z)]
}

pub fn center_of(cell: Cell) -> Point {
  vec3(length_at(cell[0]), length_at(cell[1]), length_at(cell[2]))
}

// A grid in space, on a plane, or around an axis, where the first coordinate wraps at the period.
pub data Grid { dimensions: Int where 2 <= it <= 3, period: Period? = none }
pub type Period = Int where 1 <= it <= max_coordinate

pub const space = Grid { dimensions: 3 }

pub spec fn Grid.has(self, cell: Cell) -> Bool {
  (@dimensions == 3 or cell[2] == 0) and if @period is some(period) { 0 <= cell[0] < period }
}

// Returns the shorter way round, if the coordinate wraps.
fn Grid.difference(self, axis: Int, to: Int, from: Int) -> Int {
  if axis == 0 and @period is some(period) {
    (to - from + period / 2).floor_mod(period) - period / 2
  } else {
    to - from
  }
}

fn Grid.advanced(self, axis: Int, from: Int, by: Int) -> Int {
  if axis == 0 and @period is some(period) { (from + by).floor_mod(period) } else { from + by }
}

// The ways to predict a cell, as weights for its gate's cells. In rows of quads, one of the first
// three is exact whichever way the diagonals run. The last two suit long, thin triangles.
table Predictor | a: Int | b: Int | behind: Int {
  parallelogram | 1      | 1      | -1
  beyond_a      | 2      | 0      | -1
  beyond_b      | 0      | 2      | -1
  at_a          | 1      | 0      | 0
  at_b          | 0      | 1      | 0
}

data Neighbors { a: Cell, b: Cell, behind: Cell }

fn neighbors_of(gate: Gate, cells: [Cell]) -> Neighbors {
  Neighbors {
    a: cell_or_origin(cells, gate.a),
    b: cell_or_origin(cells, gate.b),
    behind: cell_or_origin(cells, gate.behind),
  }
}

fn cell_or_origin(cells: [Cell], position: Int) -> Cell {
  if position < 0 { [0, 0, 0] } else { cells[position] }
}

fn Neighbors.predict(self, predictor: Predictor, axis: Int) -> Int {
  predictor.a * @a[axis] + predictor.b * @b[axis] + predictor.behind * @behind[axis]
}

// However bad a prediction is, its error can be coded, and leads back to the cell. That holds
// across the place where an angle wraps round, too.
pub proof fn errors_lead_back(
  grid: Grid,
  cell: Cell,
  neighbors: Neighbors,
  predictor: Predictor,
  axis: Int,
) {
  require grid.has(cell), 0 <= axis < 3

  spec predicted = neighbors.predict(predictor, axis)
  spec error = grid.difference(axis, cell[axis], predicted)
  claim Number.of(error) is not none and grid.advanced(axis, predicted, error) == cell[axis]
}

// The statistics for the cells of one grid.
//
// A cell's symbols and contexts depend only on it and its gate's cells. The ledger relies on that
// to know which cells to price again.
pub type CellCoder { grid: Grid, predictors: Counts, errors: Counts }
  claim @predictors.contexts == Turn.all.size and @predictors.alphabet == Predictor.all.size
  claim @errors.contexts == @grid.dimensions * size_classes and @errors.alphabet == number_lengths

const size_classes = number_lengths / 2

pub fn CellCoder.new(grid: Grid) -> CellCoder {
  CellCoder {
    grid,
    predictors: Counts(Turn.all.size, Predictor.all.size),
    errors: Counts(grid.dimensions * size_classes, number_lengths),
  }
}

// An error is likely to be about as large as the one before it, or for the first, the gate.
fn context(axis: Int, hint: Int) -> Int { axis * size_classes + length_of(hint) / 2 }

fn Grid.span(self, neighbors: Neighbors) -> Int {
  var span = 0
  for axis in 0..@dimensions {
    span = max(span, @difference(axis, neighbors.a[axis], neighbors.behind[axis]).abs())
  }

  span
}

fn Grid.best_predictor(self, neighbors: Neighbors, cell: Cell) -> Predictor {
  var best = Predictor.parallelogram, fewest_bits = Int.max_value()
  for predictor in Predictor.all {
    var bits = 0
    for axis in 0..@dimensions {
      bits += length_of(@difference(axis, cell[axis], neighbors.predict(predictor, axis)))
      if bits >= fewest_bits { break }
    }

    if bits < fewest_bits { (best, fewest_bits) = (predictor, bits) }
  }

  best
}

// Puts the cell at one position of a route, where `cells` has the cell for each position.
pub fn CellCoder.put(edit self, edit sink: any Sink, gate: Gate, cells: [Cell], position: Size) {
  neighbors = neighbors_of(gate, cells)
  cell = cells[position]
  predictor = @grid.best_predictor(neighbors, cell)
  sink.put_symbol(edit @predictors, Int(gate.turn), Int(predictor))

  var hint = @grid.span(neighbors)
  for axis in 0..@grid.dimensions {
    error = @grid.difference(axis, cell[axis], neighbors.predict(predictor, axis))
    put_number(edit sink, edit @errors, context(axis, hint), error)
    hint = error
  }
}

// Reads the cell that comes after `earlier` on its route.
pub fn CellCoder.read(edit self, edit decoder: Decoder, gate: Gate, earlier: [Cell]) -> Cell {
  proved require gate.is_before(earlier.size)
  claim never panics

  neighbors = neighbors_of(gate, earlier)
  predictor = Predictor.all[decoder.symbol(edit @predictors, Int(gate.turn))]

  var cell: Cell = [0, 0, 0], hint = @grid.span(neighbors)
  for axis in 0..@grid.dimensions {
    error = decoder.number(edit @errors, context(axis, hint))
    coordinate = @grid.advanced(axis, neighbors.predict(predictor, axis), error)
    cell[axis] = Coordinate.of(coordinate) else fail Damaged {}
    hint = error
  }

  cell
}
