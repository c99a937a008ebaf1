// Keeps track of what the ordinary coordinates cost, as points move onto surfaces and back.
//
// Moving a point takes its own symbols out of the total. It also shifts the point a little, which
// changes the symbols of the points that are predicted from it. The ledger prices just those again.
import graph { Graph }
import ./cells { Cell, CellCoder, space }
import ./entropy { Meter }
import ./patch { Placed }
import ./survey { Survey }

// Many regions can meet at the hub of a fan, and each would have all of the fan priced again. So a
// point that predicts more than this many others keeps its ordinary coordinates.
const max_dependents = 64

// The lists, and the nodes of the graph, are positions on the survey's route.
pub type Ledger {
  survey: read Survey,
  position_of_point: List<u32>,
  dependents: Graph,
  cells: List<Cell>,
  is_on_surface: List<Bool>,
  is_listed: List<Bool>,  // Scratch space, which is all false between calls.
  coder: CellCoder,
  pub readonly bits_saved: F64 = 0.0,  // Against having no point on a surface.
}

// Every point starts with ordinary coordinates.
pub fn Ledger.new(survey: Survey) -> Ledger {
  size = survey.route.points.size
  var position_of_point = List.filled(size, u32(0))
  for at, point in survey.route.points { position_of_point[point] = u32(at) }

  predictors = Graph.of(survey.route.gates, (edit graph, gate) => {
    for at in [gate.a, gate.b, gate.behind] {
      if at >= 0 { graph.add(at) }
    }
  })

  var coder = CellCoder(space), meter = Meter()
  for at, gate in survey.route.gates { coder.put(edit meter, gate, survey.cells, at) }

  Ledger {
    survey,
    position_of_point,
    dependents: predictors.reversed(),
    cells: survey.cells,
    is_on_surface: List.filled(size, false),
    is_listed: List.filled(size, false),
    coder,
  }
}

pub fn Ledger.can_move(self, point: u32) -> Bool {
  at = @position_of_point[point]
  not @is_on_surface[at] and @dependents.successors(at).size <= max_dependents
}

// Returns how many bits fewer the ordinary coordinates then take.
pub fn Ledger.move_to_surface(edit self, points: [Placed]) -> F64 { -@move(points, true) }

// Returns how many bits more the ordinary coordinates then take.
pub fn Ledger.move_back(edit self, points: [Placed]) -> F64 { @move(points, false) }

fn Ledger.move(edit self, points: [Placed], onto_surface: Bool) -> F64 {
  affected = @affected_by(points)
  var meter = Meter()
  meter.is_refunding = true
  @price(affected, edit meter)

  for placed in points {
    at = @position_of_point[placed.point]
    if @is_on_surface[at] == onto_surface { panic("a point is on one surface at most") }
    @is_on_surface[at] = onto_surface
    @cells[at] = if onto_surface { placed.nearest } else { @survey.cells[at] }
  }

  meter.is_refunding = false
  @price(affected, edit meter)
  @bits_saved -= meter.bits()
  meter.bits()
}

// Returns the positions of the points and of their dependents, each once.
fn Ledger.affected_by(edit self, points: [Placed]) -> List<u32> {
  var affected = points.map(placed => @position_of_point[placed.point])
  for at in affected { @is_listed[at] = true }
  for i in 0..points.size {
    for dependent in @dependents.successors(affected[i]) {
      if not @is_listed[dependent] { affected.push(dependent) }
      @is_listed[dependent] = true
    }
  }

  for at in affected { @is_listed[at] = false }
  affected
}

fn Ledger.price(edit self, positions: [u32], edit meter: Meter) {
  for at in positions {
    if not @is_on_surface[at] { @coder.put(edit meter, @survey.route.gates[at], @cells, at) }
  }
}
