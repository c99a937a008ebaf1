import ./entropy { Encoder }
import ./route { through_all }
import ./topology { Topology }

// Codes the cells along a strip of triangles.
fn round_trip(grid: Grid, cells: [Cell]) -> List<Cell> {
  strip = List.filled_by(max(cells.size - 2, 0), i => [u32(i), u32(i + 1), u32(i + 2)])
  gates = through_all(Topology(strip, cells.size)).gates
  var encoder = Encoder(), writer = CellCoder(grid)
  for at, gate in gates { writer.put(edit encoder, gate, cells, at) }

  bytes = encoder.finish()
  var decoder = Decoder(bytes), reader = CellCoder(grid), decoded = List<Cell>()
  for gate in gates { decoded.push(reader.read(edit decoder, gate, decoded)) }
  decoded
}

test "cells in space read back" (cells: List<Cell>) { expect round_trip(space, cells) == cells }

test "cells around an axis read back" (period: Period, places: List<(Coordinate, Coordinate)>) {
  cells: List<Cell> = places.map(((around, along)) => [around.floor_mod(period), along, 0])
  expect round_trip(Grid { dimensions: 2, period }, cells) == cells
}

test "the worst predictions still read back" {
  cells: List<Cell> = List.filled_by(12, i => [(i % 2 * 2 - 1) * max_coordinate; 3])
  expect round_trip(space, cells) == cells
}

test "the corner of a cell is within tolerance of its center" (coordinate: Coordinate) {
  edge = length_at(coordinate) - 0.5 * cell_size * F64(coordinate.sign())
  corner = vec3(edge, edge, edge)
  expect cell_at(corner) is some(cell) and (center_of(cell) - corner).length() <= 1.0
}

test "a point beyond the grid has no cell" {
  expect cell_at(vec3(0.0, each(1.3e12, F64.infinity(), F64.nan()), 0.0)) is none
}
