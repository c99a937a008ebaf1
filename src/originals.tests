import vectors { vec3 }
import ./samples { distance }

fn numbers_of(vertices: [Point], tolerance: Tolerance) -> List<u32> {
  var originals = Originals(tolerance)
  vertices.map(vertex => originals.number(vertex))
}

// At this tolerance, the limit is 1.
fn along_a_line(xs: [F64]) -> List<u32> { numbers_of(xs.map(x => vec3(x, 0.0, 0.0)), 500.0) }

test "a copy belongs to the earliest original, even if another is nearer" {
  expect along_a_line([0.0, 1.1, 0.9]) == [0, 1, 0]
  expect along_a_line([2.2, 1.1, 1.3]) == [0, 1, 0]
}

test "joining doesn't run on along a chain of copies" {
  expect along_a_line([0.0, 0.8, 1.6, 2.4, 3.2]) == [0, 0, 1, 1, 2]
}

test "a gap that's exactly at the limit is joined, and a wider one isn't, in any units" {
  unit = 1.0.ldexp(each(-1000, -400, 0, 400, 1000))
  (gap, length) =
    each((vec3(1.0, 0.0, 0.0), 1.0), (vec3(0.0, -5.0, 12.0), 13.0), (vec3(2.0, 3.0, 6.0), 7.0))
  tolerance = 500.0 * length * unit
  expect numbers_of([Point.zero(), gap * unit], tolerance) == [0, 0]
  expect numbers_of([Point.zero(), gap * unit * (1.0 + 1e-15)], tolerance) == [0, 1]
}

// The rule for copies, slowly and plainly. Returns the number of each vertex's original, which for
// an original is its own.
pub fn plain_originals(vertices: [Point], tolerance: F64) -> List<Int> {
  var originals = List<Int>()
  List.filled_by(vertices.size, i => {
    found = originals.find_where(at => distance(vertices[at], vertices[i]) <= tolerance / 500.0)
    if found is none { originals.push(i) }
    originals[found else originals.size - 1]
  })
}

// A step is 0.3 of the limit, so the vertices crowd into a few cubes, and none is at the limit.
type Step = Int where -6 <= it <= 6

test "originals are found as by comparing every pair" (
  steps: [(Step, Step, Step); 40],
  offset: i16,
) {
  tolerance = each(1e-300, 0.01, 1e290)
  center = F64(offset) * each(0.0001, 3.7e7)
  vertices = steps.map(((x, y, z)) => {
    (vec3(F64(x), F64(y), F64(z)) * 0.0006 + vec3(center, -center, center)) * tolerance
  })

  var originals = Originals(tolerance)
  for i, original in plain_originals(vertices, tolerance) {
    number = originals.number(vertices[i])
    expect originals.points[number] == vertices[original]
  }
}
