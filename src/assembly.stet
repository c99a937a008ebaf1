// The parts of a mesh. A part goes by the number of its name, which is 0 for the one with no name.
import ./mesh { Mesh }
import ./names { Label }

fn part_of(label: Label) -> u32 {
  [object, group, _] = label
  if object != 0 { object } else { group }
}

// Returns each part's count of triangles, in the order of their first triangles.
pub fn parts_of(mesh: Mesh) -> Map<u32, Int> {
  var counts = Map<u32, Int>()
  for at in 0..mesh.triangles.size { counts.increment(part_of(mesh.names.label(at))) }
  counts
}

pub fn listing(mesh: Mesh) -> Text {
  var text = ""
  for part, count in parts_of(mesh) { text.add("{count}\t{shown(mesh.names.spellings[part])}\n") }
  text
}

// A backslash is escaped too, so that no two names are shown alike.
fn shown(name: [u8]) -> Text {
  var text = "", at = 0
  while at < name.size {
    byte = name[at]
    if byte is not 0..=31 | 127 | '\\' and name.decode_char(at) is some((character, size)) {
      text.push_char(character)
      at += size
    } else {
      text.add("\\x{byte.hex(2)}")
      at += 1
    }
  }

  text
}
