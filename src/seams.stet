// Says which vertices are copies of one point, exact or near. Only the points are rounded and
// stored, so copies always come back in the same place.
import ./container { Tolerance }
import ./entropy {
  Counts, Damaged, Decoder, Encoder, Span, length_of, number_lengths, number_narrows, put_number,
  symbol_narrows,
}
import ./fidelity { are_reachable }
import ./mesh { Count, Point, Triangle, corners_exist, max_count }
import ./originals { Originals, is_earliest_near, is_near, none_is_near, same_place_is_as_near }
import ./topology { Topology }
import ./weld { Welder, key_of, keys_tell_places_apart }

part proofs/seams

// Points are numbered in the order of their first vertices.
pub type Seams { pub readonly point_of_vertex: List<u32>, pub readonly point_count: Count }
  claim every point in @point_of_vertex { point < @point_count }
  claim is_in_order(@point_of_vertex) and @point_count == points_in(@point_of_vertex)

// Also returns the points, which are where the originals are.
pub fn Seams.find(vertices: [Point], tolerance: Tolerance) -> (Seams, List<Point>) {
  claim result.0.point_of_vertex.size == vertices.size and result.0.point_count == result.1.size

  // A vertex's point is just where the vertex is, or else it's near.
  claim every i, point in result.0.point_of_vertex {
    point < result.1.size
      and if vertices[i].is_finite() {
        result.1[point] == vertices[i] or is_near(tolerance, result.1[point], vertices[i])
      }
  }

  // Each point is where its first vertex is, and each vertex has the earliest point that it's near.
  claim if are_reachable(vertices, tolerance) {
    are_reachable(result.1, tolerance) and every i, point in result.0.point_of_vertex {
      is_earliest_near(tolerance, result.1, point, vertices[i])
        and if point == points_in(result.0.point_of_vertex[..i]) { result.1[point] == vertices[i] }
    }
  }

  // Vertices in the same place have one point, so it's rounded just once.
  claim every i, first in vertices {
    every j, second in vertices {
      if first == second { result.0.point_of_vertex[i] == result.0.point_of_vertex[j] }
    }
  }

  // Exact copies have the same original, so it's only looked for once for each place.
  var welder = Welder(), originals = Originals(tolerance)
  var point_of_place = List<u32>(), point_of_vertex = List<u32>()
  spec var places: [u32] = []
  for at, vertex in vertices {
    invariant point_of_place.size == welder.points.size and originals.tolerance == tolerance
    invariant point_of_vertex.size == at and places.size == at
    invariant is_in_order(point_of_vertex) and originals.points.size == points_in(point_of_vertex)
    invariant every place, point in point_of_place {
      point < originals.points.size
        and (identical(originals.points[point], welder.points[place])
          or is_near(tolerance, originals.points[point], welder.points[place]))
        and none_is_near(tolerance, originals.points, point, welder.points[place])
    }

    invariant every i, place in places {
      place < welder.points.size
        and key_of(welder.points[place]) == key_of(vertices[i])
        and point_of_vertex[i] == point_of_place[place]
    }

    invariant if are_reachable(vertices, tolerance) { are_reachable(originals.points, tolerance) }
    invariant every i, point in point_of_vertex {
      point < originals.points.size
        and if point == points_in(point_of_vertex[..i]) {
          identical(originals.points[point], vertices[i])
        }
    }

    place = welder.number(vertex)
    spec places += [place]
    if place == point_of_place.size { point_of_place.push(originals.number(vertex)) }
    point_of_vertex.push(point_of_place[place])
  }

  prove every i, point in point_of_vertex {
    if vertices[i].is_finite() {
      originals.points[point] == vertices[i]
        or is_near(tolerance, originals.points[point], vertices[i])
    }
  } by {
    keys_tell_places_apart(welder.points[places[i]], vertices[i])
    same_place_is_as_near(tolerance, originals.points[point], welder.points[places[i]], vertices[i])
  }

  prove every i, point in point_of_vertex {
    if are_reachable(vertices, tolerance) {
      is_earliest_near(tolerance, originals.points, point, vertices[i])
    }
  } by {
    keys_tell_places_apart(welder.points[places[i]], vertices[i])
    same_place_is_as_near(tolerance, originals.points[point], welder.points[places[i]], vertices[i])
    prove every original in originals.points {
      is_near(tolerance, original, welder.points[places[i]])
        == is_near(tolerance, original, vertices[i])
    } by {
      same_place_is_as_near(tolerance, original, welder.points[places[i]], vertices[i])
    }
  }

  prove every i, first in vertices {
    every j, second in vertices {
      if first == second { point_of_vertex[i] == point_of_vertex[j] }
    }
  } by {
    keys_tell_places_apart(first, second)
  }

  (Seams { point_of_vertex, point_count: originals.points.size }, originals.points)
}

// Copies of a point are in the same place.
pub spec fn Seams.are_closed_in(self, vertices: [Point]) -> Bool {
  vertices.size == @point_of_vertex.size and every i, first in @point_of_vertex {
    every j, second in @point_of_vertex {
      if first == second { vertices[i] == vertices[j] }
    }
  }
}

// Puts each vertex at its point.
pub fn Seams.vertices(self, points: [Point]) -> List<Point> {
  proved require points.size == @point_count
  claim result.size == @point_of_vertex.size

  // Copies of a point are in exactly the same place.
  claim every i, first in @point_of_vertex {
    every j, second in @point_of_vertex {
      if first == second { identical(result[i], result[j]) }
    }
  }

  @point_of_vertex.map(point => points[point])
}

// Returns how the triangles join up, counting those that meet at a seam.
pub fn Seams.join(self, triangles: [Triangle]) -> Topology {
  proved require triangles.size <= max_count and corners_exist(triangles, @point_of_vertex.size)
  claim never panics
  claim result.point_count == @point_count and result.triangles.size == triangles.size

  joined: List<Triangle> =
    triangles.map(([a, b, c]) => [@point_of_vertex[a], @point_of_vertex[b], @point_of_vertex[c]])
  Topology(joined, @point_count)
}

pub fn Seams.put(self, edit encoder: Encoder) {
  claim encoder.span() == @span_after((old encoder).span())

  var coder = Coder()
  for at, point in @point_of_vertex {
    invariant coder.at(encoder.span()) == coding_of(@point_of_vertex[..at], (old encoder).span())
    invariant coder.point_count == points_in(@point_of_vertex[..at])

    coder.put(edit encoder, point)
  }
}

pub fn Seams.read(edit decoder: Decoder, vertex_count: Count) -> Seams fails Damaged {
  claim never panics
  claim decoder.bytes == old decoder.bytes
  claim if succeeds { result.point_of_vertex.size == vertex_count }

  // It finds the seams that were put, and then it's where the encoder was.
  spec start = (old decoder).span()
  claim every put: Seams {
    if put.point_of_vertex.size == vertex_count and put.span_after(start).has(decoder.bytes) {
      succeeds and result == put and decoder.span() == put.span_after(start)
    }
  }

  var coder = Coder(), point_of_vertex = List<u32>()
  for at in 0..vertex_count {
    invariant decoder.bytes == old decoder.bytes and point_of_vertex.size == at
    invariant is_in_order(point_of_vertex) and coder.point_count == points_in(point_of_vertex)
    invariant every point in point_of_vertex { point < coder.point_count }
    invariant every put: Seams {
      if put.point_of_vertex.size == vertex_count and put.span_after(start).has(decoder.bytes) {
        point_of_vertex == put.point_of_vertex[..at]
          and coder.at(decoder.span()) == coding_of(put.point_of_vertex[..at], start)
      }
    }

    prove every put: Seams {
      if put.point_of_vertex.size == vertex_count and put.span_after(start).has(decoder.bytes) {
        coder.at(decoder.span()).after(put.point_of_vertex[at]).span.has(decoder.bytes)
      }
    } by {
      vertices_narrow(put.point_of_vertex, start, at + 1, decoder.bytes)
    }

    point_of_vertex.push(u32(coder.read(edit decoder)))
  }

  Seams { point_of_vertex, point_count: coder.point_count }
}

// Each vertex is either the next new point, or a copy that's found from the copy before it.
type Coder {
  flags: Counts,
  distances: Counts,
  point_count: Count = 0,
  last_copied: Count = 0,
  was_copy: Bool = false,
}
  claim @flags.contexts == 2 and @flags.alphabet == 2 and @distances.alphabet == number_lengths

fn Coder.new() -> Coder {
  claim never panics
  claim terminates

  Coder { flags: Counts(2, 2), distances: Counts(1, number_lengths) }
}

fn Coder.put(edit self, edit encoder: Encoder, point: Int) {
  proved require 0 <= point <= @point_count
  claim @at(encoder.span()) == (old self).at((old encoder).span()).after(point)

  is_copy = point < @point_count
  encoder.put_symbol(edit @flags, Int(@was_copy), Int(is_copy))
  @was_copy = is_copy
  if is_copy {
    put_number(edit encoder, edit @distances, 0, point - @last_copied)
    @last_copied = point
  } else {
    @point_count += 1
  }
}

fn Coder.read(edit self, edit decoder: Decoder) -> Count fails Damaged {
  proved require @point_count < max_count
  claim never panics
  claim decoder.bytes == old decoder.bytes
  claim if succeeds {
    result <= old @point_count and @point_count == max(old @point_count, result + 1)
  }

  claim every put: Int {
    if (old self).at((old decoder).span()).after(put).span.has(decoder.bytes) {
      succeeds
        and result == put
        and @at(decoder.span()) == (old self).at((old decoder).span()).after(put)
    }
  }

  prove every put: Int {
    if @at(decoder.span()).after(put).span.has(decoder.bytes) {
      decoder.span()
        .after_symbol(@flags, Int(@was_copy), Int(put < @point_count))
        .has(decoder.bytes)
    }
  } by {
    vertex_narrows(@at(decoder.span()), put, decoder.bytes)
  }

  @was_copy = decoder.symbol(edit @flags, Int(@was_copy)) == 1
  if not @was_copy {
    @point_count += 1
    return @point_count - 1
  }

  point = @last_copied + decoder.number(edit @distances, 0)
  if not 0 <= point < @point_count { fail Damaged {} }
  @last_copied = point
  point
}
