// The name stream, as bytes. `encode` is proved to write it, and `decode` to read it.
part of name_stream

// Any names that are written come back exactly.
pub proof fn names_read_back(names: Names, triangle_count: Count) {
  require names.are_for(triangle_count)
  claim if encode(names) returns bytes { decode(bytes, triangle_count) == names }
}

pub spec fn spells(bytes: [u8], names: Names) -> Bool {
  if names.spellings.size <= 1 { return bytes.size == 0 }
  tables = spellings_table(names.spellings) + libraries_table(names.libraries)
  tables.size <= bytes.size
    and bytes[..tables.size] == tables
    and spells_labels(bytes[tables.size..], names.labels)
}

spec fn spellings_table(spellings: [Name]) -> [u8] {
  leb128.encoding(max(spellings.size - 1, 0)) + spellings_from(spellings, 1)
}

spec fn spellings_from(spellings: [Name], at: Int) -> [u8] {
  decreases spellings.size - at

  name = spellings.get(at) else return []
  leb128.encoding(name.size) + name + spellings_from(spellings, at + 1)
}

spec fn libraries_table(libraries: [u32]) -> [u8] {
  leb128.encoding(libraries.size) + libraries_from(libraries, 0)
}

spec fn libraries_from(libraries: [u32], at: Int) -> [u8] {
  decreases libraries.size - at

  library = libraries.get(at) else return []
  leb128.encoding(library) + libraries_from(libraries, at + 1)
}

spec data Coding { span: Span, lengths: Counts }

spec fn spells_labels(bytes: [u8], labels: [Label]) -> Bool {
  coding_of(labels, 3 * labels.size).span.has(bytes)
}

spec fn holds(bytes: [u8], labels: [Label], count: Int, name_count: Int) -> Bool {
  labels.size == count
    and spells_labels(bytes, labels)
    and every label in labels { names_exist(label, name_count) }
}

spec fn label_before(labels: [Label], at: Int) -> Label { labels.get(at - 1) else unnamed }

// Each label takes three steps, one for each kind of name.
spec fn difference(labels: [Label], step: Int) -> Number {
  Int(label_before(labels, step / 3 + 1)[step.floor_mod(3)])
    - Int(label_before(labels, step / 3)[step.floor_mod(3)])
}

// The coder's state after some steps.
spec fn coding_of(labels: [Label], steps: Int) -> Coding {
  if steps <= 0 {
    return Coding { span: Span.whole(), lengths: Counts(3, number_lengths) }
  }

  step = steps - 1
  before = coding_of(labels, step)
  number = difference(labels, step)
  Coding {
    span: before.span.after_number(before.lengths, step % 3, number),
    lengths: before.lengths.after(step % 3, length_of(number)),
  }
}

proof fn steps_narrow(bytes: [u8], labels: [Label], steps: Int) {
  require spells_labels(bytes, labels), 0 <= steps <= 3 * labels.size
  decreases 3 * labels.size - steps
  claim coding_of(labels, steps).span.has(bytes)

  if steps < 3 * labels.size {
    steps_narrow(bytes, labels, steps + 1)
    before = coding_of(labels, steps)
    number = difference(labels, steps)
    number_narrows(before.span, before.lengths, steps % 3, number, bytes)
    symbol_narrows(before.span, before.lengths, steps % 3, length_of(number), bytes)
  }
}
