import ./names { Kind, Namer }

type Step = set(Kind, List<u8>) | library(List<u8>) | triangle

test "any names come back" (steps: List<Step>) {
  var namer = Namer()
  for step in steps {
    match step {
      :set(kind, bytes) => if Name.of(copy bytes) is some(name) { namer.set(kind, name) }
      :library(bytes) => if Name.of(copy bytes) is some(name) { namer.add_library(name) }
      :triangle => namer.add_triangle()
    }
  }

  names = namer.finish()
  expect decode(encode(names), steps.count(step => step is :triangle)) == names
}

// The spellings and the libraries are given as bytes, and there's one triangle.
fn stream(tables: [u8], label: Label = [1, 0, 0]) -> List<u8> { tables + encode_labels([label]) }

test "the layout, worked by hand" {
  spellings: List<Name> = [[], ['a'], ['b', 'c']]
  expect encode(Names { spellings, libraries: [2], labels: [[1, 0, 0]] })
    == stream([2, 1, 'a', 2, 'b', 'c', 1, 2])
  expect encode(Names {}).is_empty()
}

test "a name with a line end, or that no file could have given, is refused" {
  expect decode(stream([1, 3, 'a', ' ', 'v', 0]), 1).spellings[1] == "a v"
  expect decode(stream([1, 3, 'a', each('\n', '\r'), 'v', 0]), 1) fails Damaged {}
  for name in [" a", "a\t", ""] {
    expect decode(stream(concat([[1, u8(name.size)], name, [0]])), 1) fails Damaged {}
  }
}

test "a name or a library that's missing or repeated is refused" {
  expect decode(stream([0, 0], unnamed), 1) fails Damaged {}
  expect decode(stream([2, 1, 'a', 1, 'a', 0]), 1) fails Damaged {}
  expect decode(stream([1, 1, 'a', 1, each(0, 2)]), 1) fails Damaged {}
  expect decode(stream([1, 1, 'a', 2, 1, 1]), 1) fails Damaged {}
  expect decode(stream([1, 1, 'a', 0], [1, 0, 2]), 1) fails Damaged {}
}

test "a name that recurs costs a few bits each time" {
  spellings: List<Name> = [[], List.filled(1000, u8('a')), List.filled(1000, u8('b'))]
  labels: List<Label> = List.filled_by(8000, at => [1, 1, u32(1 + at % 2)])
  expect encode(Names { spellings, labels }).size < 2000 + 8000 / 4
}
