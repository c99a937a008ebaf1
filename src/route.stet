// Walks across triangles, to put their points in an order in which each can be predicted from
// earlier ones. A walk depends only on the triangles, so the decoder can repeat it.
import ./mesh { max_count }
import ./topology { Edge, Topology, next, previous }

// Which way the walk turned to leave a triangle, or `jump` if it didn't cross an edge at all.
pub type Turn = left | right | jump

// The earlier points that predict a point, as positions on the route. The walk crossed the edge
// from `a` to `b`, with `behind` at its back. A position before the route's start is negative.
pub data Gate { a: i32, b: i32, behind: i32, turn: Turn }

// The gate has only earlier points, and all three exist if the walk crossed an edge.
pub spec fn Gate.is_before(self, position: Int) -> Bool {
  @a < position
    and @b < position
    and @behind < position
    and (@turn is :jump or (@a >= 0 and @b >= 0 and @behind >= 0))
}

// A point with no gate of its own is predicted from the two points before it.
fn jump_to(position: Size) -> Gate {
  Gate { a: i32(position - 1), b: i32(position - 1), behind: i32(position - 2), turn: :jump }
}

pub type Route { pub readonly points: List<u32> = [], pub readonly gates: List<Gate> = [] }
  claim @points.size == @gates.size and @points.size <= max_count
  claim every at, gate in @gates { gate.is_before(at) }

fn Route.push(edit self, point: u32, gate: Gate) {
  proved require @points.size < max_count and gate.is_before(@points.size)

  @points.push(point)
  @gates.push(gate)
}

pub spec fn Route.is_within(self, point_count: Int) -> Bool {
  every point in @points { point < point_count }
}

// Returns the route without some of its points. Nothing is predicted from those any more.
pub fn Route.keeping(self, is_kept: [Bool]) -> Route {
  proved require is_kept.size == @points.size
  claim never panics
  claim every point in result.points { @points.has(point) }

  var kept = Route {}, moved_to = List<i32?>()
  for at, gate in @gates {
    invariant every moved in moved_to {
      if moved is some(to) { 0 <= to < kept.points.size }
    }

    if not is_kept[at] {
      moved_to.push(none)
      continue
    }

    kept.push(@points[at], gate.moved(moved_to) else jump_to(kept.points.size))
    moved_to.push(i32(kept.points.size - 1))
  }

  kept
}

fn Gate.moved(self, moved_to: [i32?]) -> Gate? {
  if @turn is :jump { return none }
  Gate { a: try moved_to[@a], b: try moved_to[@b], behind: try moved_to[@behind], turn: @turn }
}

// How many situations a walk tells apart, when it asks whether to enter a triangle.
pub const situation_count = 16

pub type Situation = Int where 0 <= it < situation_count

// Scratch space. Its marks are the number of the walk that made them, so they needn't be cleared.
pub type Walker {
  pub readonly walk: u32 = 0,
  asked_in: List<u32>,
  met_in: List<u32>,
  positions: List<i32>,
}
  claim every mark in @met_in { mark <= @walk }
  claim @positions.size == @met_in.size and @met_in.size <= max_count

pub spec fn Walker.is_for(self, topology: Topology) -> Bool {
  @asked_in.size == topology.triangles.size and @met_in.size == topology.point_count
}

// The route has one position for each point that this walk has met.
spec fn Walker.is_on(self, route: Route) -> Bool {
  route.is_within(@met_in.size)
    and route.points.size == @met_in.count(mark => mark == @walk)
    and every point, mark in @met_in {
      if mark == @walk { 0 <= @positions[point] < route.points.size }
    }
}

spec fn Walker.has_met(self, point: Int) -> Bool { @met_in.get(point) == @walk }

spec fn Walker.can_leave(self, topology: Topology, exit: Exit) -> Bool {
  exit.turn is not :jump
    and exit.turn_before is not :jump
    and topology.triangles.get(exit.edge / 3) is some(corners)
    and @has_met(corners[0])
    and @has_met(corners[1])
    and @has_met(corners[2])
}

pub fn Walker.new(topology: Topology) -> Walker {
  claim result.is_for(topology) and result.walk == 0

  Walker {
    asked_in: List.filled(topology.triangles.size, u32(0)),
    met_in: List.filled(topology.point_count, u32(0)),
    positions: List.filled(topology.point_count, i32(0)),
  }
}

// Returns a route through every point, including those that no triangle uses.
pub fn through_all(topology: Topology) -> Route {
  claim never panics
  claim result.is_within(topology.point_count)

  var walker = Walker(topology), route = Route {}
  walker.walk = 1
  for start in 0..topology.triangles.size {
    if walker.asked_in[start] != walker.walk {
      walker.spread(topology, start, edit route, (_, _) => true)
    }
  }

  for point in 0..topology.point_count {
    walker.meet(u32(point), jump_to(route.points.size), edit route)
  }

  route
}

// Returns a route through the region around `start`. `enters` is asked once about each triangle
// that the walk comes to, with a situation that helps to predict the answer.
pub fn Walker.through_region<E>(
  edit self,
  topology: Topology,
  start: Size,
  enters: fn(Size, Situation) -> Bool fails E,
) -> Route fails E {
  require start < topology.triangles.size
  proved require @is_for(topology)
  claim @is_for(topology)
  claim if succeeds { result.is_within(topology.point_count) }
  claim @walk == old @walk + 1

  var route = Route {}
  @walk += 1
  @spread(topology, start, edit route, enters)
  route
}

// The walk goes depth first, so that it follows a bore's ring of triangles in one direction.
fn Walker.spread<E>(
  edit self,
  topology: Topology,
  start: Size,
  edit route: Route,
  enters: fn(Size, Situation) -> Bool fails E,
) fails E {
  proved require @is_for(topology) and @is_on(route) and start < topology.triangles.size
  claim @is_for(topology) and @is_on(route)

  var exits = @enter_first(topology, start, edit route), entered_last = true
  while exits.pop() is some(exit) {
    invariant @is_for(topology) and @is_on(route)
    invariant every waiting in exits { @can_leave(topology, waiting) }
    decreases (@asked_in.count(mark => mark != @walk), exits.size)

    entrance = topology.twin(exit.edge) else continue
    triangle = entrance / 3
    if @asked_in[triangle] == @walk { continue }
    @asked_in[triangle] = @walk

    tip = topology.tip(entrance)
    situation = 8 * Int(exit.turn) + 4 * Int(exit.turn_before) + 2 * Int(@met_in[tip] == @walk)
    entered_last = enters(triangle, situation + Int(entered_last))
    if not entered_last { continue }

    gate = Gate {
      a: @positions[topology.start(exit.edge)],
      b: @positions[topology.end(exit.edge)],
      behind: @positions[topology.tip(exit.edge)],
      turn: exit.turn,
    }

    @meet(tip, gate, edit route)
    exits.push(Exit { edge: previous(entrance), turn: :left, turn_before: exit.turn })
    exits.push(Exit { edge: next(entrance), turn: :right, turn_before: exit.turn })
  }
}

// Meets the corners of a walk's first triangle, and returns the ways out of it.
fn Walker.enter_first(edit self, topology: Topology, start: Size, edit route: Route) -> List<Exit> {
  proved require @is_for(topology) and @is_on(route) and start < topology.triangles.size
  claim never panics
  claim @is_for(topology) and @is_on(route)
  claim every exit in result { @can_leave(topology, exit) }

  @asked_in[start] = @walk
  for point in topology.triangles[start] { @meet(point, jump_to(route.points.size), edit route) }
  List.filled_by(3, k => Exit { edge: 3 * start + k, turn: :left, turn_before: :left })
}

// An edge that the walk has yet to try crossing.
data Exit { edge: Edge, turn: Turn, turn_before: Turn }

fn Walker.meet(edit self, point: u32, gate: Gate, edit route: Route) {
  proved require @is_on(route) and point < @met_in.size and gate.is_before(route.points.size)
  claim never panics
  claim @is_on(route) and @met_in == (old @met_in).with_item_at(point, @walk)

  if @met_in[point] == @walk { return }
  @met_in[point] = @walk
  @positions[point] = i32(route.points.size)
  route.push(point, gate)
}
