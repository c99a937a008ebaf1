// Codes a mesh's names. With none, the stream is empty. Otherwise it has:
//
//   a varint   the number of names after the empty one, and then each one's size and bytes
//   a varint   the number of libraries, and then the number of each one's name
//   the rest   each triangle's label, less the one before it, by the range coder
import cursor { Cursor }
import leb128
import ./entropy {
  Counts, Damaged, Decoder, Encoder, Number, Span, length_of, number_lengths, number_narrows,
  put_number, symbol_narrows,
}
import ./mesh { Count }
import ./names { Label, Name, Names, are_libraries, are_numbered, names_exist, unnamed }

part proofs/name_stream

pub fn encode(names: Names) -> List<u8> {
  proved require names.spellings.size > 0
  claim spells(result, names)

  var bytes = List<u8>()
  if names.is_empty() { return bytes }
  put_spellings(edit bytes, names.spellings)
  put_libraries(edit bytes, names.libraries)
  bytes + encode_labels(names.labels)
}

pub fn decode(bytes: [u8], triangle_count: Count) -> Names fails Damaged {
  claim never panics
  claim if succeeds { result.are_for(triangle_count) }
  claim every put: Names {
    if put.are_for(triangle_count) and spells(bytes, put) { succeeds and result == put }
  }

  if bytes.is_empty() { return Names {} }
  var fields = cursor.new(bytes)
  spellings = read_spellings(edit fields) catch _ { fail Damaged {} }
  if spellings.size == 1 { fail Damaged {} }
  libraries = read_libraries(edit fields, spellings.size) catch _ { fail Damaged {} }
  Names { spellings, libraries, labels: decode_labels(fields.rest, triangle_count, spellings.size) }
}

fn put_spellings(edit bytes: List<u8>, spellings: [Name]) {
  proved require spellings.size > 0
  claim bytes == old bytes + spellings_table(spellings)

  leb128.put(edit bytes, u64(spellings.size - 1))
  for at in 1..spellings.size { cursor.put_length_prefixed(edit bytes, spellings[at]) }
}

fn read_spellings(edit fields: Cursor) -> List<Name> {
  claim if succeeds { are_numbered(result) }
  claim every put: List<Name> {
    if are_numbered(put) and (old fields.rest).starts_with(spellings_table(put)) {
      succeeds and result == put and fields.rest == (old fields.rest)[spellings_table(put).size..]
    }
  }

  var spellings = Set<Name>.of([[]])
  count = fields.varint_size()
  for at in 0..count {
    invariant spellings.size == at + 1 and spellings.key_at(0).size == 0
    invariant every put: List<Name> {
      if are_numbered(put) and (old fields.rest).starts_with(spellings_table(put)) {
        count == put.size - 1
          and spellings.keys() == put[..at + 1]
          and fields.rest
            == spellings_from(put, at + 1) + (old fields.rest)[spellings_table(put).size..]
      }
    }

    name = Name.of(copy fields.length_prefixed()) else fail Damaged {}
    if not spellings.put(name) { fail Damaged {} }
  }

  spellings.into_list()
}

fn put_libraries(edit bytes: List<u8>, libraries: [u32]) {
  claim bytes == old bytes + libraries_table(libraries)

  leb128.put(edit bytes, u64(libraries.size))
  for library in libraries { leb128.put(edit bytes, library) }
}

fn read_libraries(edit fields: Cursor, name_count: Size) -> List<u32> {
  claim if succeeds { are_libraries(result, name_count) }
  claim every put: List<u32> {
    if are_libraries(put, name_count) and (old fields.rest).starts_with(libraries_table(put)) {
      succeeds and result == put and fields.rest == (old fields.rest)[libraries_table(put).size..]
    }
  }

  var libraries = Set<u32>()
  count = fields.varint_size()
  for at in 0..count {
    invariant libraries.size == at and every number in libraries { 0 < number < name_count }
    invariant every put: List<u32> {
      if are_libraries(put, name_count) and (old fields.rest).starts_with(libraries_table(put)) {
        count == put.size
          and libraries.keys() == put[..at]
          and fields.rest
            == libraries_from(put, at) + (old fields.rest)[libraries_table(put).size..]
      }
    }

    library = name_number(fields.varint_size(), name_count)
    if library == 0 or not libraries.add(library) { fail Damaged {} }
  }

  libraries.into_list()
}

// Most triangles have the label of the one before, which soon costs almost nothing.
fn encode_labels(labels: [Label]) -> List<u8> {
  claim spells_labels(result, labels)

  var encoder = Encoder(), lengths = Counts(3, number_lengths), previous = unnamed
  for at, label in labels {
    invariant previous == label_before(labels, at)
    invariant Coding { span: encoder.span(), lengths } == coding_of(labels, 3 * at)

    for kind in 0..3 {
      invariant Coding { span: encoder.span(), lengths } == coding_of(labels, 3 * at + kind)

      put_number(edit encoder, edit lengths, kind, Int(label[kind]) - Int(previous[kind]))
    }

    previous = label
  }

  encoder.finish()
}

fn decode_labels(bytes: [u8], count: Count, name_count: Size) -> List<Label> fails Damaged {
  claim never panics
  claim if succeeds {
    result.size == count and every label in result { names_exist(label, name_count) }
  }

  claim every put: List<Label> {
    if holds(bytes, put, count, name_count) { succeeds and result == put }
  }

  var decoder = Decoder(bytes), lengths = Counts(3, number_lengths)
  var labels = List<Label>(), label = unnamed
  for at in 0..count {
    invariant decoder.bytes == bytes and labels.size == at and lengths.contexts == 3
    invariant every put: List<Label> {
      if holds(bytes, put, count, name_count) {
        labels == put[..at]
          and label == label_before(put, at)
          and Coding { span: decoder.span(), lengths } == coding_of(put, 3 * at)
      }
    }

    for kind in 0..3 {
      invariant decoder.bytes == bytes and lengths.contexts == 3
      invariant every k in 0..kind { label[k] < name_count }
      invariant every put: List<Label> {
        if holds(bytes, put, count, name_count) {
          Coding { span: decoder.span(), lengths } == coding_of(put, 3 * at + kind)
            and every k in 0..3 {
              label[k] == label_before(put, if k < kind { at + 1 } else { at })[k]
            }
        }
      }

      prove every put: List<Label> {
        if holds(bytes, put, count, name_count) {
          decoder.span().after_number(lengths, kind, difference(put, 3 * at + kind)).has(bytes)
        }
      } by {
        steps_narrow(bytes, put, 3 * at + kind + 1)
      }

      label[kind] = name_number(Int(label[kind]) + decoder.number(edit lengths, kind), name_count)
    }

    labels.push(label)
  }

  labels
}

fn name_number(number: Int, name_count: Size) -> u32 fails Damaged {
  if number >= name_count { fail Damaged {} }
  u32.of(number) else fail Damaged {}
}
