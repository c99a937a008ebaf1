// Codes a list of triangles exactly: their order, their corners' order and their vertex numbers.
//
// Exporters write triangles in strips, fans and rows, so a corner is usually one of a few guesses
// from the triangles before it. Any other is coded as its distance from a recent corner.
import ./entropy { Counts, Damaged, Decoder, Encoder, number_lengths, put_number }
import ./mesh { Count, Triangle, corners_exist, max_count }

const guess_count = 15
const unguessed = guess_count
const choice_count = guess_count + 1
const no_vertex = -1

type Corner = Int where 0 <= it < 3
type Choice = Int where 0 <= it < choice_count

// What the encoder and the decoder both know about the corners so far.
type History {
  recent: [Count; 12] = [0; 12],  // The corners of the last four triangles, latest triangle first.
  current: [Count; 3] = [0; 3],
  choices: [Choice; 6] = [0; 6],  // How the last six corners were coded, latest first.
  first_unused: Count = 0,

  // For each vertex, the other end of a recent edge that has a triangle on one side only.
  open_to: List<i32>,
  open_from: List<i32>,
}
  claim @open_to.size == @open_from.size and @open_to.size <= max_count
  claim @recent[0] < max(@open_to.size, 1)
  claim every vertex in @current { vertex < max(@open_to.size, 1) }

fn History.new(vertex_count: Count) -> History {
  History {
    open_to: List.filled(vertex_count, i32(no_vertex)),
    open_from: List.filled(vertex_count, i32(no_vertex)),
  }
}

// The corner that an unguessed one is measured from.
fn History.base(self, corner: Corner) -> Int {
  if corner == 0 { @recent[0] } else { @current[corner - 1] }
}

fn History.guesses(self, corner: Corner) -> [Int; guess_count] {
  base = @base(corner)
  [
    2 * @recent[3 + corner] - @recent[9 + corner],  // A row of quads moves on by equal steps.
    @recent[0],
    @recent[1],
    @recent[2],
    @first_unused,
    Int(@open_from[base]),
    if corner == 2 { Int(@open_to[@current[0]]) } else { no_vertex },
    @recent[3],
    @recent[4],
    @recent[5],
    @recent[0] + 1,
    @recent[1] + 1,
    @recent[2] + 1,
    base + 1,
    base - 1,
  ]
}

// The choices for the previous corner, and for this corner of the previous quad.
fn History.context(self, corner: Corner) -> Int {
  (corner * choice_count + @choices[0]) * choice_count + @choices[5]
}

fn new_choice_counts() -> Counts { Counts(3 * choice_count * choice_count, choice_count) }

fn History.record(edit self, corner: Corner, vertex: Count, choice: Choice) {
  proved require vertex < @open_to.size
  claim never panics

  for i in reverse 1..6 { @choices[i] = @choices[i - 1] }
  @choices[0] = choice
  @current[corner] = vertex
  @first_unused = max(@first_unused, vertex + 1)
  if corner < 2 { return }

  for i in reverse 3..12 { @recent[i] = @recent[i - 3] }
  for k in 0..3 {
    @recent[k] = @current[k]
    @add_edge(@current[k], @current[(k + 1) % 3])
  }
}

fn History.add_edge(edit self, from: Int, to: Int) {
  closes_one = @open_to[to] == from or @open_from[from] == to
  if @open_to[to] == from { @open_to[to] = no_vertex }
  if @open_from[from] == to { @open_from[from] = no_vertex }
  if not closes_one {
    @open_to[from] = i32(to)
    @open_from[to] = i32(from)
  }
}

pub fn encode(triangles: [Triangle], vertex_count: Count) -> List<u8> {
  proved require corners_exist(triangles, vertex_count)

  var encoder = Encoder(), history = History(vertex_count)
  var choices = new_choice_counts(), distances = Counts(3, number_lengths)
  for triangle in triangles {
    for corner in 0..3 {
      vertex = Int(triangle[corner])
      choice = history.guesses(corner).find(vertex) else unguessed
      encoder.put_symbol(edit choices, history.context(corner), choice)
      if choice == unguessed {
        put_number(edit encoder, edit distances, corner, vertex - history.base(corner))
      }

      history.record(corner, vertex, choice)
    }
  }

  encoder.finish()
}

pub fn decode(bytes: [u8], count: Size, vertex_count: Count) -> List<Triangle> fails Damaged {
  claim never panics
  claim if succeeds { result.size == count and corners_exist(result, vertex_count) }

  if count > 0 and vertex_count == 0 { fail Damaged {} }
  var decoder = Decoder(bytes), history = History(vertex_count), triangles = List<Triangle>()
  var choices = new_choice_counts(), distances = Counts(3, number_lengths)
  for _ in 0..count {
    var triangle = [u32(0); 3]
    for corner in 0..3 {
      choice = decoder.symbol(edit choices, history.context(corner))
      vertex = if choice == unguessed {
        history.base(corner) + decoder.number(edit distances, corner)
      } else {
        history.guesses(corner)[choice]
      }

      if not 0 <= vertex < vertex_count { fail Damaged {} }
      triangle[corner] = u32(vertex)
      history.record(corner, vertex, choice)
    }

    triangles.push(triangle)
  }

  triangles
}
