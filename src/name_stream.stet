// Codes a mesh's names. With none, the stream is empty. Otherwise it has:
//
//   a varint   the number of names after the empty one, and then each one's size and bytes
//   a varint   the number of libraries, and then the number of each one's name
//   the rest   each triangle's label, less the one before it, by the range coder
import cursor { Cursor }
import leb128
import ./entropy { Counts, Damaged, Decoder, Encoder, number_lengths, put_number }
import ./mesh { Count }
import ./names { Label, Name, Names, are_numbered, names_exist, unnamed }

pub fn encode(names: Names) -> List<u8> {
  var bytes = List<u8>()
  if names.is_empty() { return bytes }
  put_spellings(edit bytes, names.spellings)
  put_libraries(edit bytes, names.libraries)
  bytes + encode_labels(names.labels)
}

pub fn decode(bytes: [u8], triangle_count: Count) -> Names fails Damaged {
  claim never panics
  claim if succeeds { result.are_for(triangle_count) }

  if bytes.is_empty() { return Names {} }
  var fields = cursor.new(bytes)
  spellings = read_spellings(edit fields) catch _ { fail Damaged {} }
  if spellings.size == 1 { fail Damaged {} }
  libraries = read_libraries(edit fields, spellings.size) catch _ { fail Damaged {} }
  Names { spellings, libraries, labels: decode_labels(fields.rest, triangle_count, spellings.size) }
}

fn put_spellings(edit bytes: List<u8>, spellings: [Name]) {
  leb128.put(edit bytes, u64(spellings.size - 1))
  for name in spellings[1..] { cursor.put_length_prefixed(edit bytes, name) }
}

fn read_spellings(edit fields: Cursor) -> List<Name> {
  claim if succeeds { are_numbered(result) }

  var spellings = Set<Name>.of([[]])
  for _ in 0..fields.varint_size() {
    name = Name.of(copy fields.length_prefixed()) else fail Damaged {}
    if not spellings.put(name) { fail Damaged {} }
  }

  spellings.into_list()
}

fn put_libraries(edit bytes: List<u8>, libraries: [u32]) {
  leb128.put(edit bytes, u64(libraries.size))
  for library in libraries { leb128.put(edit bytes, library) }
}

fn read_libraries(edit fields: Cursor, name_count: Size) -> List<u32> {
  claim if succeeds {
    every library in result { 0 < library < name_count }
  }

  var libraries = Set<u32>()
  for _ in 0..fields.varint_size() {
    library = name_number(fields.varint_size(), name_count)
    if library == 0 or not libraries.add(library) { fail Damaged {} }
  }

  libraries.into_list()
}

// Most triangles have the label of the one before, which soon costs almost nothing.
fn encode_labels(labels: [Label]) -> List<u8> {
  var encoder = Encoder(), lengths = Counts(3, number_lengths), previous = unnamed
  for label in labels {
    for kind in 0..3 {
      put_number(edit encoder, edit lengths, kind, Int(label[kind]) - Int(previous[kind]))
    }

    previous = label
  }

  encoder.finish()
}

fn decode_labels(bytes: [u8], count: Count, name_count: Size) -> List<Label> fails Damaged {
  claim never panics
  claim if succeeds {
    result.size == count and every label in result { names_exist(label, name_count) }
  }

  var decoder = Decoder(bytes), lengths = Counts(3, number_lengths)
  var labels = List<Label>(), label = unnamed
  for _ in 0..count {
    for kind in 0..3 {
      label[kind] = name_number(Int(label[kind]) + decoder.number(edit lengths, kind), name_count)
    }

    labels.push(label)
  }

  labels
}

fn name_number(number: Int, name_count: Size) -> u32 fails Damaged {
  if number >= name_count { fail Damaged {} }
  u32.of(number) else fail Damaged {}
}
