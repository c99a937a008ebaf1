// Says which vertices are copies of one point. Only the points are rounded and stored, so copies
// always come back in the same place.
import ./entropy { Counts, Damaged, Decoder, Encoder, number_lengths, put_number }
import ./mesh { Count, Point, Triangle, corners_exist, max_count }
import ./topology { Topology }
import ./weld { Welder, key_of, keys_tell_places_apart }

// Points are numbered in the order of their first vertices.
pub type Seams { pub readonly point_of_vertex: List<u32>, pub readonly point_count: Count }
  claim every point in @point_of_vertex { point < @point_count }

// Also returns the points.
pub fn Seams.find(vertices: [Point]) -> (Seams, List<Point>) {
  claim result.0.point_of_vertex.size == vertices.size and result.0.point_count == result.1.size

  // A vertex's point is just where the vertex is.
  claim every i, point in result.0.point_of_vertex {
    point < result.1.size and if vertices[i].is_finite() { result.1[point] == vertices[i] }
  }

  // Vertices in the same place have one point, so it's rounded just once.
  claim every i, first in vertices {
    every j, second in vertices {
      if first == second { result.0.point_of_vertex[i] == result.0.point_of_vertex[j] }
    }
  }

  var welder = Welder(), point_of_vertex = List<u32>()
  for vertex in vertices {
    invariant every i, point in point_of_vertex {
      point < welder.points.size and key_of(welder.points[point]) == key_of(vertices[i])
    }

    point_of_vertex.push(welder.number(vertex))
  }

  prove every i, point in point_of_vertex {
    if vertices[i].is_finite() { welder.points[point] == vertices[i] }
  } by {
    keys_tell_places_apart(welder.points[point], vertices[i])
  }

  prove every i, first in vertices {
    every j, second in vertices {
      if first == second { point_of_vertex[i] == point_of_vertex[j] }
    }
  } by {
    keys_tell_places_apart(first, second)
  }

  (Seams { point_of_vertex, point_count: welder.points.size }, welder.points)
}

// Puts each vertex at its point.
pub fn Seams.vertices(self, points: [Point]) -> List<Point> {
  proved require points.size == @point_count
  claim result.size == @point_of_vertex.size

  // Copies of a point are in exactly the same place.
  claim every i, first in @point_of_vertex {
    every j, second in @point_of_vertex {
      if first == second { identical(result[i], result[j]) }
    }
  }

  @point_of_vertex.map(point => points[point])
}

// Returns how the triangles join up, counting those that meet at a seam.
pub fn Seams.join(self, triangles: [Triangle]) -> Topology {
  proved require triangles.size <= max_count and corners_exist(triangles, @point_of_vertex.size)
  claim never panics
  claim result.point_count == @point_count and result.triangles.size == triangles.size

  joined: List<Triangle> =
    triangles.map(([a, b, c]) => [@point_of_vertex[a], @point_of_vertex[b], @point_of_vertex[c]])
  Topology(joined, @point_count)
}

// Each vertex is either the next new point, or a copy that's found from the copy before it.
pub fn Seams.put(self, edit encoder: Encoder) {
  var flags = Counts(2, 2), distances = Counts(1, number_lengths)
  var point_count = 0, last_copied = 0, was_copy = false
  for point in @point_of_vertex {
    is_copy = point < point_count
    encoder.put_symbol(edit flags, Int(was_copy), Int(is_copy))
    was_copy = is_copy
    if is_copy {
      put_number(edit encoder, edit distances, 0, Int(point) - last_copied)
      last_copied = point
    } else {
      point_count += 1
    }
  }
}

pub fn Seams.read(edit decoder: Decoder, vertex_count: Count) -> Seams fails Damaged {
  claim never panics
  claim if succeeds { result.point_of_vertex.size == vertex_count }

  var flags = Counts(2, 2), distances = Counts(1, number_lengths)
  var point_of_vertex = List<u32>(), point_count = 0, last_copied = 0, is_copy = false
  for _ in 0..vertex_count {
    is_copy = decoder.symbol(edit flags, Int(is_copy)) == 1
    if is_copy {
      last_copied += decoder.number(edit distances, 0)
      if not 0 <= last_copied < point_count { fail Damaged {} }
      point_of_vertex.push(u32(last_copied))
    } else {
      point_of_vertex.push(u32(point_count))
      point_count += 1
    }
  }

  Seams { point_of_vertex, point_count }
}
