// The file's layout, as bytes. `pack` is proved to write it, and `unpack` to read it.
part of container

pub spec fn Container.padding(self) -> [u8] {
  claim every byte in result { byte == 0 }

  least = (@vertex_count + @triangle_count).ceil_div(max_items_per_byte)
  repeated_byte(0, max(least - @triangle_stream.size, 0))
}

spec fn Container.has_names(self) -> Bool { @name_stream.size > 0 }

spec fn Container.fields(self) -> [u8] {
  padded = @triangle_stream + @padding()
  @tolerance.bits().le_bytes()[..]
    + leb128.encoding(@vertex_count)
    + leb128.encoding(@triangle_count)
    + leb128.encoding(padded.size)
    + padded
    + (if @has_names() { leb128.encoding(@name_stream.size) + @name_stream } else { [] })
    + @vertex_stream
}

pub spec fn Container.is_in(self, bytes: [u8]) -> Bool {
  if bytes.size < 4 { return false }
  body = bytes[..bytes.size - 4]
  body == version_for(@has_names(), @has_checked_surfaces).signature()[..] + @fields()
    and bytes.load_le32(body.size) == crc.crc32(0, body)
}
