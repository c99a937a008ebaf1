// Walks across triangles, to put their points in an order in which each can be predicted from
// earlier ones. A walk depends only on the triangles, so the decoder can repeat it.
import ./topology { Edge, Topology, next, previous }

// Which way the walk turned to leave a triangle, or `jump` if it didn't cross an edge at all.
pub type Turn = left | right | jump

// The earlier points that predict a point, as positions on the route. The walk crossed the edge
// from `a` to `b`, with `behind` at its back. A position before the route's start is negative.
pub data Gate { a: i32, b: i32, behind: i32, turn: Turn }

// A point with no gate of its own is predicted from the two points before it.
fn jump_to(position: Size) -> Gate {
  Gate { a: i32(position - 1), b: i32(position - 1), behind: i32(position - 2), turn: :jump }
}

pub data Route { points: List<u32> = [], gates: List<Gate> = [] }

// Returns the route without some of its points. Nothing is predicted from those any more.
pub fn Route.keeping(self, is_kept: [Bool]) -> Route {
  var kept = Route {}, moved_to = List<i32?>()
  for at, gate in @gates {
    moved_to.push(if is_kept[at] { i32(kept.points.size) } else { none })
    if not is_kept[at] { continue }
    kept.gates.push(gate.moved(moved_to) else jump_to(kept.points.size))
    kept.points.push(@points[at])
  }

  kept
}

fn Gate.moved(self, moved_to: [i32?]) -> Gate? {
  if @turn is :jump { return none }
  Gate { a: try moved_to[@a], b: try moved_to[@b], behind: try moved_to[@behind], turn: @turn }
}

// How many situations a walk tells apart, when it asks whether to enter a triangle.
pub const situation_count = 16

// Scratch space. Its marks are the number of the walk that made them, so they needn't be cleared.
pub type Walker { walk: u32 = 0, asked_in: List<u32>, met_in: List<u32>, positions: List<i32> }

pub fn Walker.new(topology: Topology) -> Walker {
  Walker {
    asked_in: List.filled(topology.triangles.size, u32(0)),
    met_in: List.filled(topology.point_count, u32(0)),
    positions: List.filled(topology.point_count, i32(0)),
  }
}

// Returns a route through every point, including those that no triangle uses.
pub fn through_all(topology: Topology) -> Route {
  var walker = Walker(topology), route = Route {}
  walker.walk = 1
  for start in 0..topology.triangles.size {
    if walker.asked_in[start] != walker.walk {
      walker.spread(topology, start, edit route, (_, _) => true)
    }
  }

  for point in 0..topology.point_count {
    walker.meet(u32(point), jump_to(route.points.size), edit route)
  }

  route
}

// Returns a route through the region around `start`. `enters` is asked once about each triangle
// that the walk comes to, with a situation that helps to predict the answer.
pub fn Walker.through_region<E>(
  edit self,
  topology: Topology,
  start: Size,
  enters: fn(Size, Int) -> Bool fails E,
) -> Route fails E {
  var route = Route {}
  @walk += 1
  @spread(topology, start, edit route, enters)
  route
}

// The walk goes depth first, so that it follows a bore's ring of triangles in one direction.
fn Walker.spread<E>(
  edit self,
  topology: Topology,
  start: Size,
  edit route: Route,
  enters: fn(Size, Int) -> Bool fails E,
) fails E {
  var exits = List<Exit>(), entered_last = true
  @asked_in[start] = @walk
  for edge in 3 * start..3 * start + 3 {
    @meet(topology.start(edge), jump_to(route.points.size), edit route)
    exits.push(Exit { edge, turn: :left, turn_before: :left })
  }

  while exits.pop() is some(exit) {
    entrance = topology.twin(exit.edge) else continue
    triangle = entrance / 3
    if @asked_in[triangle] == @walk { continue }
    @asked_in[triangle] = @walk

    tip = topology.tip(entrance)
    situation = 8 * Int(exit.turn) + 4 * Int(exit.turn_before) + 2 * Int(@met_in[tip] == @walk)
    entered_last = enters(triangle, situation + Int(entered_last))
    if not entered_last { continue }

    gate = Gate {
      a: @positions[topology.start(exit.edge)],
      b: @positions[topology.end(exit.edge)],
      behind: @positions[topology.tip(exit.edge)],
      turn: exit.turn,
    }

    @meet(tip, gate, edit route)
    exits.push(Exit { edge: previous(entrance), turn: :left, turn_before: exit.turn })
    exits.push(Exit { edge: next(entrance), turn: :right, turn_before: exit.turn })
  }
}

// An edge that the walk has yet to try crossing.
data Exit { edge: Edge, turn: Turn, turn_before: Turn }

fn Walker.meet(edit self, point: u32, gate: Gate, edit route: Route) {
  if @met_in[point] == @walk { return }
  @met_in[point] = @walk
  @positions[point] = i32(route.points.size)
  route.points.push(point)
  route.gates.push(gate)
}
