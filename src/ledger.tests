import ./mesh { Point }
import ./samples { casting, turned }

// Prices every ordinary point from the start.
fn plain_price(survey: Survey, moved: [Placed]) -> F64 {
  cells = List.filled_by(
    survey.cells.size,
    at => moved.first_where(placed => placed.point == survey.route.points[at])?.nearest
      else survey.cells[at],
  )

  var coder = CellCoder(space), meter = Meter()
  for at, gate in survey.route.gates {
    if moved.all(placed => placed.point != survey.route.points[at]) {
      coder.put(edit meter, gate, cells, at)
    }
  }

  meter.bits()
}

// Each of a mesh's 25 points is in one of two groups, or in neither.
type Group = first | second | neither

test "the ledger agrees with pricing everything again" (groups: [Group; 25], shift: i8) {
  survey = Survey(casting(4, 1), 0.01)
  all = List.filled_by(25, i => Placed {
    point: u32(i),
    center: Point.zero(),
    nearest: [Int(shift) * i, 7 * i, Int(shift)],
  })

  first = all.filter(placed => groups[placed.point] is :first)
  second = all.filter(placed => groups[placed.point] is :second)
  var ledger = Ledger(survey), total = plain_price(survey, [])
  total -= ledger.move_to_surface(first)
  expect total.is_near(plain_price(survey, first), 1e-6)
  total -= ledger.move_to_surface(second)
  expect total.is_near(plain_price(survey, first + second), 1e-6)
  total += ledger.move_back(first)
  expect total.is_near(plain_price(survey, second), 1e-6)
  expect ledger.bits_saved.is_near(plain_price(survey, []) - total, 1e-6)
  expect all.all(placed => ledger.can_move(placed.point) == (groups[placed.point] is not :second))
}

test "the hub of a large fan stays where it is" {
  survey = Survey(turned([(0.0, 0.0), (9.0, 0.0)], 200), 0.01)
  ledger = Ledger(survey)
  expect not ledger.can_move(0) and ledger.can_move(1)
}
