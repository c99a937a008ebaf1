// Finds the vertices that are in exactly the same place.
//
// An STL file repeats a vertex in each triangle that uses it, and many OBJ files repeat it for each
// face of the part. If the copies were rounded separately, the faces would come apart.
import ./mesh { Point }

pub type Key = (u64, u64, u64)

pub fn key_of(vertex: Point) -> Key { (bits_of(vertex.x), bits_of(vertex.y), bits_of(vertex.z)) }

// Adding zero turns -0 into 0, which is the same place with different bits.
fn bits_of(x: F64) -> u64 { (x + 0.0).bits() }

proof fn bits_tell_numbers_apart(a: F64, b: F64) {
  claim if a == b { bits_of(a) == bits_of(b) }
  claim if bits_of(a) == bits_of(b) and b.is_finite() { a == b }
}

pub proof fn keys_tell_places_apart(a: Point, b: Point) {
  claim if a == b { key_of(a) == key_of(b) }
  claim if key_of(a) == key_of(b) and b.is_finite() { a == b }

  bits_tell_numbers_apart(a.x, b.x)
  bits_tell_numbers_apart(a.y, b.y)
  bits_tell_numbers_apart(a.z, b.z)
}

pub type Welder { pub readonly points: List<Point> = [], numbers: Map<Key, u32> = Map() }
  claim every number, point in @points { @numbers.get(key_of(point)) is some(n) and n == number }
  claim every key, number in @numbers { number < @points.size and key_of(@points[number]) == key }

pub fn Welder.new() -> Welder { Welder {} }

// Returns the position of the vertex in `points`, where it's added if it's new.
pub fn Welder.number(edit self, vertex: Point) -> u32 {
  claim result < @points.size and key_of(@points[result]) == key_of(vertex)
  claim identical(
    @points,
    if result < old @points.size { old @points } else { old @points + [vertex] },
  )

  number = copy @numbers.get_or_insert(key_of(vertex), u32(@points.size))
  if number == @points.size { @points.push(vertex) }
  number
}
