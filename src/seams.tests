import vectors { vec3 }

// With so few places, most vertices are copies.
type Place = Int where 0 <= it < 6

fn seams_of(places: [Place]) -> Seams { Seams.find(places.map(x => vec3(F64(x), 0.0, 0.0)), 1.0).0 }

test "points are numbered in the order of their first vertices" {
  seams = seams_of([5, 2, 5, 0, 2, 2])
  expect seams.point_of_vertex == [0, 1, 0, 2, 1, 1] and seams.point_count == 3
}

test "seams read back, whatever follows them" (places: List<Place>, rest: u32) {
  seams = seams_of(places)
  var encoder = Encoder()
  seams.put(edit encoder)
  encoder.put_bits(rest, 32)

  bytes = encoder.finish()
  var decoder = Decoder(bytes)
  expect Seams.read(edit decoder, places.size) == seams
  expect decoder.bits(32) == rest
}

fn read_one(bytes: [u8]) -> Seams {
  var decoder = Decoder(bytes)
  Seams.read(edit decoder, 1)
}

test "a copy of a point that doesn't exist yet is refused" {
  var encoder = Encoder(), coder = Coder()
  coder.point_count = 1
  coder.put(edit encoder, 0)
  expect read_one(encoder.finish()) fails Damaged {}
}
