fn sample(vertex_count: Count, name_stream: [u8] = []) -> List<u8> {
  pack(Container {
    tolerance: 0.5,
    vertex_count,
    triangle_count: 1,
    triangle_stream: "ab".bytes,
    name_stream,
    vertex_stream: "cde".bytes,
  })
}

// A checksum only stops accidents. This mends it after some bytes have changed, as a forger would.
pub fn with_new_checksum(take bytes: List<u8>) -> List<u8> {
  bytes.store_le32(bytes.size - 4, crc.crc32(0, bytes[..bytes.size - 4]))
  bytes
}

test "the layout, worked by hand" {
  bytes = sample(3)
  expect bytes[..bytes.size - 4]
    == concat(["MPC", [1], [0, 0, 0, 0, 0, 0, 0xe0, 0x3f], [3, 1, 2], "abcde"])
  expect pack(unpack(bytes)) == bytes
}

test "the layout with names, which can't be empty" {
  bytes = sample(3, "xy")
  expect bytes[..bytes.size - 4]
    == concat(["MPC", [2], [0, 0, 0, 0, 0, 0, 0xe0, 0x3f], [3, 1, 2], "ab", [2], "xycde"])
  expect pack(unpack(bytes)) == bytes

  var forged = copy bytes
  forged[17] = 0
  expect unpack(with_new_checksum(forged)) fails Damaged {}
}

test "checked surfaces change only the version, and a later version is refused" {
  (names, version) = each(("", u8(3)), ("xy", u8(4)))
  var bytes = sample(3, names)
  checked = pack(Container { ..unpack(bytes), has_checked_surfaces: true })
  expect unpack(checked).has_checked_surfaces and not unpack(bytes).has_checked_surfaces

  bytes[3] = version
  expect checked == with_new_checksum(bytes)
  bytes[3] = each(0, 5)
  expect not has_signature(bytes)
  expect unpack(with_new_checksum(bytes)) fails Damaged {}
}

test "any flipped bit, and any cut, is noticed" {
  bytes = sample(3, each("", "xy"))
  for size in 0..bytes.size { expect unpack(bytes[..size]) fails Damaged {} }
  for bit in 0..8 * bytes.size {
    var flipped = copy bytes
    flipped[bit / 8] ^= u8(1) << (bit % 8)
    expect unpack(flipped) fails Damaged {}
  }
}

test "a large mesh is padded, and a forged count is refused" {
  expect unpack(sample(5000)).triangle_stream == ['a', 'b', 0, 0, 0]

  var forged = sample(2000)
  forged[13] = 0x7f
  expect unpack(with_new_checksum(forged)) fails Damaged {}
}

test "a negative tolerance is refused" {
  var forged = sample(3)
  forged[11] |= 0x80
  expect unpack(with_new_checksum(forged)) fails Damaged {}
}
