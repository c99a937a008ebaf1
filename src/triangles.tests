test "any triangles read back, even repeated and collapsed ones" (corners: List<[u8; 3]>) {
  triangles: List<Triangle> = corners.map(([a, b, c]) => [u32(a), u32(b), u32(c)])
  expect decode(encode(triangles, 256), triangles.size, 256) == triangles
}

test "a regular grid takes under half a bit for each triangle" {
  var triangles = List<Triangle>()
  for row in 0..50 {
    for column in 0..99 {
      at = u32(row * 100 + column)
      triangles.extend([[at, at + 1, at + 101], [at, at + 101, at + 100]])
    }
  }

  bytes = encode(triangles, 5100)
  expect decode(bytes, triangles.size, 5100) == triangles
  expect bytes.size * 8 < triangles.size / 2
}

test "a corner beyond the last vertex is refused" {
  expect decode(encode([[0, 1, 9]], 10), 1, each(0, 9)) fails Damaged {}
}
