// The parts of a mesh. A part goes by the number of its name, which is 0 for the one with no name.
import ./mesh { Mesh, Point, Triangle, corners_exist, max_count }
import ./names { Label, Names }

fn part_of(label: Label) -> u32 {
  [object, group, _] = label
  if object != 0 { object } else { group }
}

// The numbers of these parts' triangles, up to `end`.
spec fn triangles_in(mesh: Mesh, parts: Set<u32>, end: Int) -> [Int] {
  range_list(0, end).filter(at => parts.has(part_of(mesh.names.label(at))))
}

// Returns each part's count of triangles, in the order of their first triangles.
pub fn parts_of(mesh: Mesh) -> Map<u32, Int> {
  proved require mesh.is_valid()
  claim never panics
  claim every part, _ in result { part < mesh.names.spellings.size }

  var counts = Map<u32, Int>()
  for at in 0..mesh.triangles.size { counts.increment(part_of(mesh.names.label(at))) }
  counts
}

pub fn listing(mesh: Mesh) -> Text {
  proved require mesh.is_valid()
  claim never panics

  var text = ""
  for part, count in parts_of(mesh) { text.add("{count}\t{shown(mesh.names.spellings[part])}\n") }
  text
}

// Finds each part by its name as it's listed.
pub fn parts_by_name(mesh: Mesh) -> Map<List<u8>, u32> {
  proved require mesh.is_valid()
  claim never panics

  Map.of(parts_of(mesh).keys(), part => (shown(mesh.names.spellings[part]).into_bytes(), part))
}

// A backslash is escaped too, so that no two names are shown alike.
fn shown(name: [u8]) -> Text {
  var text = "", at = 0
  while at < name.size {
    byte = name[at]
    if byte is not 0..=31 | 127 | '\\' and name.decode_char(at) is some((character, size)) {
      text.push_char(character)
      at += size
    } else {
      text.add("\\x{byte.hex(2)}")
      at += 1
    }
  }

  text
}

// Returns these parts' triangles, with their names and just the vertices that they use.
pub fn take_out(mesh: Mesh, parts: Set<u32>) -> Mesh {
  proved require mesh.is_valid()
  claim never panics
  claim result.is_valid()
  claim result.names.spellings == mesh.names.spellings
  claim result.names.libraries == mesh.names.libraries

  // Each of their triangles comes once, with its names, and its corners exactly where they were.
  spec wanted = triangles_in(mesh, parts, mesh.triangles.size)
  claim result.triangles.size == wanted.size
  claim every now, was in wanted {
    result.names.label(now) == mesh.names.label(was) and every k in 0..3 {
      identical(result.vertices[result.triangles[now][k]], mesh.vertices[mesh.triangles[was][k]])
    }
  }

  var chosen = List<Size>()
  for at in 0..mesh.triangles.size {
    invariant chosen == triangles_in(mesh, parts, at)

    if parts.has(part_of(mesh.names.label(at))) { chosen.push(at) }
  }

  faces = chosen.map(at => mesh.triangles[at])
  (vertices, numbers) = keep_used(mesh.vertices, faces)
  labels: List<Label> = if mesh.names.is_empty() {
    []
  } else {
    chosen.map(at => mesh.names.labels[at])
  }

  Mesh {
    vertices,
    triangles: faces.map(([a, b, c]) => [numbers[a], numbers[b], numbers[c]]),
    names: Names { spellings: mesh.names.spellings, libraries: mesh.names.libraries, labels },
  }
}

// Returns the vertices that are used, in order, and for each vertex how many of those are before
// it.
fn keep_used(vertices: [Point], faces: [Triangle]) -> (List<Point>, List<u32>) {
  proved require vertices.size <= max_count and corners_exist(faces, vertices.size)
  claim result.0.size <= vertices.size and result.1.size == vertices.size
  claim every face in faces {
    every corner in face {
      result.1[corner] < result.0.size and identical(result.0[result.1[corner]], vertices[corner])
    }
  }

  var is_used = List.filled(vertices.size, false)
  for at, [a, b, c] in faces {
    invariant every face in faces[..at] {
      is_used[face[0]] and is_used[face[1]] and is_used[face[2]]
    }

    (is_used[a], is_used[b], is_used[c]) = (true, true, true)
  }

  var kept = List<Point>(), numbers = List<u32>()
  for at, vertex in vertices {
    invariant kept.size <= at and numbers.size == at
    invariant every earlier in 0..at {
      if is_used[earlier] {
        numbers[earlier] < kept.size and identical(kept[numbers[earlier]], vertices[earlier])
      }
    }

    numbers.push(u32(kept.size))
    if is_used[at] { kept.push(vertex) }
  }

  (kept, numbers)
}
