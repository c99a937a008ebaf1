// Codes a list of triangles exactly: their order, their corners' order and their vertex numbers.
//
// Exporters write triangles in strips, fans and rows, so a corner is usually one of a few guesses
// from the triangles before it. Any other is coded as its distance from a recent corner.
import ./entropy {
  Counts, Damaged, Decoder, Encoder, Span, length_of, number_lengths, number_narrows, put_number,
  symbol_narrows,
}
import ./mesh { Count, Triangle, corners_exist, max_count }

part proofs/triangles

const guess_count = 15
const unguessed = guess_count
const choice_count = guess_count + 1
const no_vertex = -1

type Corner = Int where 0 <= it < 3
type Choice = Int where 0 <= it < choice_count

// What the encoder and the decoder both know about the corners so far.
type History {
  recent: [Count; 12] = [0; 12],  // The corners of the last four triangles, latest triangle first.
  current: [Count; 3] = [0; 3],
  choices: [Choice; 6] = [0; 6],  // How the last six corners were coded, latest first.
  first_unused: Count = 0,

  // For each vertex, the other end of a recent edge that has a triangle on one side only.
  open_to: List<i32>,
  open_from: List<i32>,
}
  claim @open_to.size == @open_from.size and @open_to.size <= max_count
  claim @recent[0] < max(@open_to.size, 1)
  claim every vertex in @current { vertex < max(@open_to.size, 1) }

fn History.new(vertex_count: Count) -> History {
  History {
    open_to: List.filled(vertex_count, i32(no_vertex)),
    open_from: List.filled(vertex_count, i32(no_vertex)),
  }
}

// The corner that an unguessed one is measured from.
fn History.base(self, corner: Corner) -> Int {
  if corner == 0 { @recent[0] } else { @current[corner - 1] }
}

fn History.guesses(self, corner: Corner) -> [Int; guess_count] {
  base = @base(corner)
  [
    2 * @recent[3 + corner] - @recent[9 + corner],  // A row of quads moves on by equal steps.
    @recent[0],
    @recent[1],
    @recent[2],
    @first_unused,
    Int(@open_from[base]),
    if corner == 2 { Int(@open_to[@current[0]]) } else { no_vertex },
    @recent[3],
    @recent[4],
    @recent[5],
    @recent[0] + 1,
    @recent[1] + 1,
    @recent[2] + 1,
    base + 1,
    base - 1,
  ]
}

fn History.choice_for(self, corner: Corner, vertex: Int) -> Choice {
  proved require @open_to.size > 0
  claim never panics
  claim result == unguessed or @guesses(corner)[result] == vertex

  @guesses(corner).find(vertex) else unguessed
}

// The choices for the previous corner, and for this corner of the previous quad.
fn History.context(self, corner: Corner) -> Int {
  (corner * choice_count + @choices[0]) * choice_count + @choices[5]
}

fn History.record(edit self, corner: Corner, vertex: Count, choice: Choice) {
  proved require vertex < @open_to.size
  claim never panics

  for i in reverse 1..6 { @choices[i] = @choices[i - 1] }
  @choices[0] = choice
  @current[corner] = vertex
  @first_unused = max(@first_unused, vertex + 1)
  if corner < 2 { return }

  for i in reverse 3..12 { @recent[i] = @recent[i - 3] }
  for k in 0..3 {
    @recent[k] = @current[k]
    @add_edge(@current[k], @current[(k + 1) % 3])
  }
}

fn History.add_edge(edit self, from: Int, to: Int) {
  closes_one = @open_to[to] == from or @open_from[from] == to
  if @open_to[to] == from { @open_to[to] = no_vertex }
  if @open_from[from] == to { @open_from[from] = no_vertex }
  if not closes_one {
    @open_to[from] = i32(to)
    @open_from[to] = i32(from)
  }
}

// All that's learned from the corners so far. The encoder and the decoder keep theirs the same.
type Coder { history: History, choices: Counts, distances: Counts }
  claim @choices.contexts == 3 * choice_count * choice_count and @choices.alphabet == choice_count
  claim @distances.contexts == 3 and @distances.alphabet == number_lengths

fn Coder.new(vertex_count: Count) -> Coder {
  claim never panics
  claim terminates
  claim result.history.open_to.size == vertex_count and result.sightings() == 0

  Coder {
    history: History(vertex_count),
    choices: Counts(3 * choice_count * choice_count, choice_count),
    distances: Counts(3, number_lengths),
  }
}

fn Coder.put(edit self, edit encoder: Encoder, corner: Corner, vertex: Count) {
  proved require vertex < @history.open_to.size and @sightings() < 6 * max_count
  claim never panics
  claim @sightings() <= (old self).sightings() + 2
  claim @at(encoder.span()) == (old self).at((old encoder).span()).after(corner, vertex)
  claim @history.open_to.size == old @history.open_to.size

  choice = @history.choice_for(corner, vertex)
  encoder.put_symbol(edit @choices, @history.context(corner), choice)
  if choice == unguessed {
    put_number(edit encoder, edit @distances, corner, vertex - @history.base(corner))
  }

  @history.record(corner, vertex, choice)
}

fn Coder.read(edit self, edit decoder: Decoder, corner: Corner) -> Count fails Damaged {
  proved require @history.open_to.size > 0
  claim never panics
  claim decoder.bytes == old decoder.bytes and @history.open_to.size == old @history.open_to.size
  claim if succeeds { result < @history.open_to.size }
  claim every put: Int {
    if (old self).at((old decoder).span()).after(corner, put).span.has(decoder.bytes) {
      succeeds
        and result == put
        and @at(decoder.span()) == (old self).at((old decoder).span()).after(corner, put)
    }
  }

  prove every put: Int {
    if @at(decoder.span()).after(corner, put).span.has(decoder.bytes) {
      decoder.span()
        .after_symbol(@choices, @history.context(corner), @history.choice_for(corner, put))
        .has(decoder.bytes)
    }
  } by {
    corner_narrows(@at(decoder.span()), corner, put, decoder.bytes)
  }

  choice = decoder.symbol(edit @choices, @history.context(corner))
  vertex = if choice == unguessed {
    @history.base(corner) + decoder.number(edit @distances, corner)
  } else {
    @history.guesses(corner)[choice]
  }

  if not 0 <= vertex < @history.open_to.size { fail Damaged {} }
  @history.record(corner, vertex, choice)
  vertex
}

pub fn encode(triangles: [Triangle], vertex_count: Count) -> List<u8> {
  proved require triangles.size <= max_count and corners_exist(triangles, vertex_count)
  claim never panics
  claim terminates
  claim spells(result, triangles, vertex_count)

  var encoder = Encoder(), coder = Coder(vertex_count)
  for at, triangle in triangles {
    invariant coder.at(encoder.span()) == coding_of(triangles, vertex_count, 3 * at)
    invariant coder.sightings() <= 6 * at

    for corner in 0..3 {
      invariant coder.at(encoder.span()) == coding_of(triangles, vertex_count, 3 * at + corner)
      invariant coder.sightings() <= 6 * at + 2 * corner

      coder.put(edit encoder, corner, triangle[corner])
    }
  }

  encoder.finish()
}

pub fn decode(bytes: [u8], count: Size, vertex_count: Count) -> List<Triangle> fails Damaged {
  claim never panics
  claim if succeeds { result.size == count and corners_exist(result, vertex_count) }
  claim every put: List<Triangle> {
    if put.size == count and spells(bytes, put, vertex_count) { succeeds and result == put }
  }

  if count > 0 and vertex_count == 0 { fail Damaged {} }
  var decoder = Decoder(bytes), coder = Coder(vertex_count), triangles = List<Triangle>()
  for at in 0..count {
    invariant decoder.bytes == bytes
      and coder.history.open_to.size == vertex_count
      and triangles.size == at
    invariant every put: List<Triangle> {
      if put.size == count and spells(bytes, put, vertex_count) {
        triangles == put[..at] and coder.at(decoder.span()) == coding_of(put, vertex_count, 3 * at)
      }
    }

    var triangle = [u32(0); 3]
    for corner in 0..3 {
      invariant decoder.bytes == bytes and coder.history.open_to.size == vertex_count
      invariant every put: List<Triangle> {
        if put.size == count and spells(bytes, put, vertex_count) {
          triangle[..corner] == put[at][..corner]
            and coder.at(decoder.span()) == coding_of(put, vertex_count, 3 * at + corner)
        }
      }

      prove every put: List<Triangle> {
        if put.size == count and spells(bytes, put, vertex_count) {
          coder.at(decoder.span()).after(corner, put[at][corner]).span.has(bytes)
        }
      } by {
        corners_narrow(bytes, put, vertex_count, 3 * at + corner + 1)
      }

      triangle[corner] = u32(coder.read(edit decoder, corner))
    }

    triangles.push(triangle)
  }

  triangles
}

// Any triangles come back exactly, whatever their order and however they join up.
pub proof fn triangles_read_back(triangles: [Triangle], vertex_count: Count) {
  require triangles.size <= max_count and corners_exist(triangles, vertex_count)
  claim decode(encode(triangles, vertex_count), triangles.size, vertex_count) == triangles
}
