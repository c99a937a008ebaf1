// With so few points, edges are often shared by many triangles, and triangles often collapse.
type Corner = u32 where it < 8

fn tangle(triangles: [[Corner; 3]]) -> Topology {
  Topology(triangles.map(([a, b, c]) => [u32(a), u32(b), u32(c)]), 8)
}

fn looks_only_back(route: Route) -> Bool {
  every at, gate in route.gates { gate.a < at and gate.b < at and gate.behind < at }
}

test "a route through any triangles meets each point once" (triangles: List<[Corner; 3]>) {
  route = through_all(tangle(triangles))
  expect route.points.sorted() == [0, 1, 2, 3, 4, 5, 6, 7]
  expect looks_only_back(route)
}

test "a shortened route keeps its order" (triangles: List<[Corner; 3]>, is_kept: [Bool; 8]) {
  route = through_all(tangle(triangles))
  kept = route.keeping(route.points.map(point => is_kept[point]))
  expect kept.points == route.points.filter(point => is_kept[point])
  expect looks_only_back(kept)
}

test "a walk crosses shared edges, and stops where it's told to" {
  strip = tangle([[0, 1, 2], [2, 1, 3], [2, 3, 4], [4, 3, 5]])
  var walker = Walker(strip)
  route = walker.through_region(strip, 0, (triangle, _) => triangle != 2)
  expect route.points == [0, 1, 2, 3]
  expect route.gates[3] == Gate { a: 1, b: 2, behind: 0, turn: :left }
  expect walker.through_region(strip, 3, (_, _) => true).points == [4, 3, 5, 2, 1, 0]
}
