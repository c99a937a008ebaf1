// Why triangles read back: the encoder and the decoder go through the same states, corner by
// corner.
part of triangles

spec data Coding { span: Span, history: History, choices: Counts, distances: Counts }

spec fn Coder.at(self, span: Span) -> Coding {
  Coding { span, history: @history, choices: @choices, distances: @distances }
}

spec fn Coder.sightings(self) -> Int { @choices.sightings() + @distances.sightings() }

// These bytes start with the coding of these triangles.
pub spec fn spells(bytes: [u8], triangles: [Triangle], vertex_count: Count) -> Bool {
  corners_exist(triangles, vertex_count)
    and coding_of(triangles, vertex_count, 3 * triangles.size).span.has(bytes)
}

// The state after some corners.
spec fn coding_of(triangles: [Triangle], vertex_count: Count, corners: Int) -> Coding {
  if not 0 < corners <= 3 * triangles.size { return Coder(vertex_count).at(Span.whole()) }
  at = corners - 1
  coding_of(triangles, vertex_count, at).after(at % 3, triangles[at / 3][at % 3])
}

spec fn Coding.after(self, corner: Corner, vertex: Int) -> Coding {
  if not 0 <= vertex < @history.open_to.size { return Coding { ..self, span: Span.nowhere() } }
  choice = @history.choice_for(corner, vertex)
  context = @history.context(corner)
  chosen = Coding {
    span: @span.after_symbol(@choices, context, choice),
    history: @history.after(corner, vertex, choice),
    choices: @choices.after(context, choice),
    distances: @distances,
  }

  if choice != unguessed { return chosen }
  distance = vertex - @history.base(corner)
  Coding {
    ..chosen,
    span: chosen.span.after_number(@distances, corner, distance),
    distances: @distances.after(corner, length_of(distance)),
  }
}

fn History.after(self, corner: Corner, vertex: Count, choice: Choice) -> History {
  claim never panics
  claim terminates

  var next = copy self
  if vertex < @open_to.size { next.record(corner, vertex, choice) }
  next
}

proof fn corner_narrows(coding: Coding, corner: Corner, vertex: Int, bytes: [u8]) {
  require coding.after(corner, vertex).span.has(bytes)
  claim coding.span.has(bytes) and 0 <= vertex < coding.history.open_to.size
  claim coding.span.after_symbol(
    coding.choices,
    coding.history.context(corner),
    coding.history.choice_for(corner, vertex),
  ).has(bytes)

  choice = coding.history.choice_for(corner, vertex)
  context = coding.history.context(corner)
  symbol_narrows(coding.span, coding.choices, context, choice, bytes)
  number_narrows(
    coding.span.after_symbol(coding.choices, context, choice),
    coding.distances,
    corner,
    vertex - coding.history.base(corner),
    bytes,
  )
}

proof fn corners_narrow(bytes: [u8], triangles: [Triangle], vertex_count: Count, corners: Int) {
  require spells(bytes, triangles, vertex_count), 0 <= corners <= 3 * triangles.size
  decreases 3 * triangles.size - corners
  claim coding_of(triangles, vertex_count, corners).span.has(bytes)

  if corners < 3 * triangles.size {
    corners_narrow(bytes, triangles, vertex_count, corners + 1)
    corner_narrows(
      coding_of(triangles, vertex_count, corners),
      corners % 3,
      triangles[corners / 3][corners % 3],
      bytes,
    )
  }
}
