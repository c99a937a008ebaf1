// The names of a mesh's objects, groups, materials and material libraries.
//
// Each name is kept once, and goes by its number everywhere else. So a long name costs no time or
// space when it recurs, and two names are the same just if their numbers are.

// A name is bytes, in any encoding. It has no line end, so in an OBJ it can't start a statement.
pub type Name = List<u8> where is_name(it)

pub fn is_name(bytes: [u8]) -> Bool {
  not bytes.has('\n') and not bytes.has('\r') and bytes.trim().size == bytes.size
}

pub type Kind = object | group | material

// The numbers of a triangle's names, with one for each Kind. 0 is the empty name, which means none.
pub type Label = [u32; 3]
pub const unnamed: Label = [0; 3]

pub data Names {
  spellings: List<Name> = [[]],
  libraries: List<u32> = [],
  labels: List<Label> = [],  // One for each triangle, unless there are no names at all.
}

pub fn Names.is_empty(self) -> Bool { @spellings.size == 1 }

pub fn Names.label(self, triangle: Size) -> Label {
  if @is_empty() { unnamed } else { @labels[triangle] }
}

pub spec fn names_exist(label: Label, name_count: Int) -> Bool {
  label[0] < name_count and label[1] < name_count and label[2] < name_count
}

pub spec fn are_libraries(libraries: [u32], name_count: Int) -> Bool {
  every i, library in libraries {
    0 < library < name_count and every j in 0..i { libraries[j] != library }
  }
}

// The empty name comes first, and no name comes twice.
pub spec fn are_numbered(spellings: [Name]) -> Bool {
  spellings.size > 0 and spellings[0].size == 0 and every i in 0..spellings.size {
    every j in 0..i { spellings[i] != spellings[j] }
  }
}

pub spec fn Names.are_for(self, triangle_count: Int) -> Bool {
  are_numbered(@spellings)
    and @labels.size == (if @is_empty() { 0 } else { triangle_count })
    and every label in @labels { names_exist(label, @spellings.size) }
    and are_libraries(@libraries, @spellings.size)
}

// Gathers the names while a file is read. Each triangle gets the latest name of each kind.
pub type Namer {
  spellings: Set<Name> = Set.of([[]]),
  libraries: Set<u32> = Set(),
  pub readonly labels: List<Label> = [],
  latest: Label = unnamed,
  unused: [Name?; 3] = [none, none, none],  // A name gets no number until a triangle has it.
}
  claim @spellings.size > 0 and @spellings.key_at(0).size == 0
  claim names_exist(@latest, @spellings.size)
  claim every label in @labels { names_exist(label, @spellings.size) }
  claim every library in @libraries { 0 < library < @spellings.size }

pub fn Namer.new() -> Namer { Namer {} }

pub fn Namer.set(edit self, kind: Kind, take name: Name) { @unused[Int(kind)] = name }

pub fn Namer.add_library(edit self, name: Name) {
  if not name.is_empty() { @libraries.add(@number(name)) }
}

pub fn Namer.add_triangle(edit self) {
  claim @labels.size == old @labels.size + 1

  for kind in 0..3 {
    if @unused[kind].take() is some(name) { @latest[kind] = @number(name) }
  }

  @labels.push(@latest)
}

fn Namer.number(edit self, name: Name) -> u32 {
  @spellings.add(name)
  u32(@spellings.position(name) else panic("it has just been added"))
}

pub fn Namer.finish(take self) -> Names {
  claim result.are_for(old @labels.size)

  if @spellings.size == 1 { return Names {} }
  Namer { spellings, libraries, labels, .. } = take self
  Names { spellings: spellings.into_list(), libraries: libraries.into_list(), labels }
}
