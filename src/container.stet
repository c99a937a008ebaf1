// The outer layout of a model file. Numbers are little-endian, and counts are LEB128 varints.
//
//   4 bytes   "MPC" and the version's number
//   8 bytes   the tolerance, as a 64-bit float
//   varints   the numbers of vertices and of triangles
//   varint    the size of the triangle stream, and then that stream (triangles.stet)
//   varint    if there are names, the size of the name stream, and then that stream (name_stream.stet)
//   the rest  the vertex stream (codec.stet)
//   4 bytes   the CRC-32 of everything before it
import crc
import cursor
import leb128
import ./entropy { Damaged }
import ./mesh { Count }

part proofs/container

// A range coder can store a regular mesh in almost nothing. So that a tiny forged file can't fill
// the decoder's memory, the triangle stream is padded with zeros to one byte for this many items.
pub const max_items_per_byte = 1024

pub type Tolerance = F64 where it > 0.0 and it.is_finite(), "has to be a number above 0"

pub data Container {
  tolerance: Tolerance,
  vertex_count: Count,
  triangle_count: Count,
  triangle_stream: [u8],
  name_stream: [u8] = [],
  vertex_stream: [u8],

  // There are surfaces, and the encoder left room on them for a binary STL's rounding. Older
  // encoders didn't. A model with no surfaces needs no such mark, so older decoders can read it.
  has_checked_surfaces: Bool = false,
}

// Nothing has changed, except that the triangle stream may have been padded with zeros.
pub spec fn Container.came_from(self, packed: Container) -> Bool {
  @tolerance == packed.tolerance
    and @vertex_count == packed.vertex_count
    and @triangle_count == packed.triangle_count
    and @triangle_stream == packed.triangle_stream + packed.padding()
    and @name_stream == packed.name_stream
    and @vertex_stream == packed.vertex_stream
    and @has_checked_surfaces == packed.has_checked_surfaces
}

table Version | number: u8 | has_names: Bool | has_checked_surfaces: Bool {
  first       | 1          | false           | false
  second      | 2          | true            | false
  third       | 3          | false           | true
  fourth      | 4          | true            | true
}

fn Version.signature(self) -> [u8; 4] { ['M', 'P', 'C', @number] }

fn version_for(has_names: Bool, has_checked_surfaces: Bool) -> Version {
  Version.all.first_where(version => {
    version.has_names == has_names and version.has_checked_surfaces == has_checked_surfaces
  }) else panic("there's a version for each case")
}

fn version_of(bytes: [u8]) -> Version? {
  Version.all.first_where(version => bytes.starts_with(version.signature()))
}

pub fn has_signature(bytes: [u8]) -> Bool { version_of(bytes) is not none }

// How many bytes of the file this triangle stream fills, with its padding.
pub fn padded_size(triangle_stream: [u8], vertex_count: Count, triangle_count: Count) -> Size {
  max(triangle_stream.size, (vertex_count + triangle_count).ceil_div(max_items_per_byte))
}

// How many bytes this name stream adds to the file.
pub fn names_size(name_stream: [u8]) -> Size {
  claim every file: Container {
    if file.name_stream == name_stream {
      pack(file).size == pack(Container { ..file, name_stream: [] }).size + result
    }
  }

  if name_stream.is_empty() { return 0 }
  var size_field = List<u8>()
  leb128.put(edit size_field, u64(name_stream.size))
  size_field.size + name_stream.size
}

pub fn pack(container: Container) -> List<u8> {
  claim container.is_in(result)

  has_names = not container.name_stream.is_empty()
  var bytes = copy version_for(has_names, container.has_checked_surfaces).signature()[..]
  bytes.put_le64(container.tolerance.bits())
  leb128.put(edit bytes, u64(container.vertex_count))
  leb128.put(edit bytes, u64(container.triangle_count))

  var padded = copy container.triangle_stream
  padded.grow_to(padded_size(padded, container.vertex_count, container.triangle_count), 0)
  cursor.put_length_prefixed(edit bytes, padded)

  if has_names {
    cursor.put_length_prefixed(edit bytes, container.name_stream)
  }

  bytes.extend(container.vertex_stream)
  bytes.put_le32(crc.crc32(0, bytes))
  bytes
}

pub fn unpack(bytes: [u8]) -> Container fails Damaged {
  claim never panics

  // A small file can't announce a huge mesh.
  claim if succeeds {
    result.vertex_count + result.triangle_count <= max_items_per_byte * bytes.size
  }

  claim every packed: Container {
    if packed.is_in(bytes) { succeeds and result.came_from(packed) }
  }

  if bytes.size < 4 { fail Damaged {} }
  body = bytes[..bytes.size - 4]
  if bytes.load_le32(body.size) != crc.crc32(0, body) { fail Damaged {} }

  version = version_of(body) else fail Damaged {}
  container = read_fields(body[4..], version) catch _ { fail Damaged {} }
  items = container.vertex_count + container.triangle_count
  if items > max_items_per_byte * container.triangle_stream.size { fail Damaged {} }
  container
}

fn read_fields(bytes: [u8], version: Version) -> Container {
  claim every packed: Container {
    if bytes == packed.fields()
        and version.has_names == packed.has_names()
        and version.has_checked_surfaces == packed.has_checked_surfaces {
      succeeds and result.came_from(packed)
    }
  }

  var fields = cursor.new(bytes)
  tolerance = Tolerance.of(F64.from_bits(fields.le64())) else fail Damaged {}
  vertex_count = Count.of(fields.varint_size()) else fail Damaged {}
  triangle_count = Count.of(fields.varint_size()) else fail Damaged {}
  triangle_stream = fields.length_prefixed()
  name_stream: [u8] = if version.has_names { fields.length_prefixed() } else { [] }
  if version.has_names and name_stream.is_empty() { fail Damaged {} }
  Container {
    tolerance,
    vertex_count,
    triangle_count,
    triangle_stream,
    name_stream,
    vertex_stream: fields.rest,
    has_checked_surfaces: version.has_checked_surfaces,
  }
}
