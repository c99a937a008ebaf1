// Why seams read back: the encoder and the decoder go through the same states, vertex by vertex.
part of seams

// How many points these vertices have, if each one is a copy or else the next new point.
spec fn points_in(point_of_vertex: [u32]) -> Int {
  claim 0 <= result <= point_of_vertex.size

  last = point_of_vertex.last() else return 0
  earlier = points_in(point_of_vertex[..point_of_vertex.size - 1])
  if last < earlier { earlier } else { earlier + 1 }
}

spec fn is_in_order(point_of_vertex: [u32]) -> Bool {
  every at, point in point_of_vertex { point <= points_in(point_of_vertex[..at]) }
}

spec data Coding {
  span: Span,
  flags: Counts,
  distances: Counts,
  point_count: Int,
  last_copied: Int,
  was_copy: Bool,
}

spec fn Coder.at(self, span: Span) -> Coding {
  Coding {
    span,
    flags: @flags,
    distances: @distances,
    point_count: @point_count,
    last_copied: @last_copied,
    was_copy: @was_copy,
  }
}

pub spec fn Seams.span_after(self, start: Span) -> Span { coding_of(@point_of_vertex, start).span }

spec fn coding_of(point_of_vertex: [u32], start: Span) -> Coding {
  last = point_of_vertex.last() else return Coder().at(start)
  coding_of(point_of_vertex[..point_of_vertex.size - 1], start).after(last)
}

spec fn Coding.after(self, point: Int) -> Coding {
  if not (0 <= point <= @point_count <= max_count and 0 <= @last_copied <= max_count) {
    return Coding { ..self, span: Span.nowhere() }
  }

  is_copy = point < @point_count
  flagged = Coding {
    ..self,
    span: @span.after_symbol(@flags, Int(@was_copy), Int(is_copy)),
    flags: @flags.after(Int(@was_copy), Int(is_copy)),
    was_copy: is_copy,
  }

  if not is_copy { return Coding { ..flagged, point_count: @point_count + 1 } }
  Coding {
    ..flagged,
    span: flagged.span.after_number(@distances, 0, point - @last_copied),
    distances: @distances.after(0, length_of(point - @last_copied)),
    last_copied: point,
  }
}

proof fn vertex_narrows(coding: Coding, point: Int, bytes: [u8]) {
  require coding.after(point).span.has(bytes)

  spec flagged =
    coding.span.after_symbol(coding.flags, Int(coding.was_copy), Int(point < coding.point_count))
  claim coding.span.has(bytes) and flagged.has(bytes)

  symbol_narrows(
    coding.span,
    coding.flags,
    Int(coding.was_copy),
    Int(point < coding.point_count),
    bytes,
  )
  number_narrows(flagged, coding.distances, 0, point - coding.last_copied, bytes)
}

proof fn vertices_narrow(point_of_vertex: [u32], start: Span, count: Int, bytes: [u8]) {
  require coding_of(point_of_vertex, start).span.has(bytes), 0 <= count <= point_of_vertex.size
  decreases point_of_vertex.size - count
  claim coding_of(point_of_vertex[..count], start).span.has(bytes)

  if count < point_of_vertex.size {
    vertices_narrow(point_of_vertex, start, count + 1, bytes)
    vertex_narrows(coding_of(point_of_vertex[..count], start), point_of_vertex[count], bytes)
  }
}
