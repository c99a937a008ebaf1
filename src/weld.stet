// Finds the vertices that are in exactly the same place.
//
// An STL file repeats a vertex in each triangle that uses it, and many OBJ files repeat it for each
// face of the part. If the copies were rounded separately, the faces would come apart.
import ./mesh { Point }

pub type Welder {
  pub readonly points: List<Point> = [],
  numbers: Map<(u64, u64, u64), u32> = Map(),
}

pub fn Welder.new() -> Welder { Welder {} }

// Returns the position of the vertex in `points`, where it's added if it's new.
pub fn Welder.number(edit self, vertex: Point) -> u32 {
  // Adding zero turns -0 into 0, which is the same place with different bits.
  key = ((vertex.x + 0.0).bits(), (vertex.y + 0.0).bits(), (vertex.z + 0.0).bits())
  number = copy @numbers.get_or_insert(key, u32(@points.size))
  if number == @points.size { @points.push(vertex) }
  number
}
