# Notes

## Open questions about the spec
- **What is "within tolerance"?** We take the straight-line distance from the original vertex, in
  the mesh's own units. Mesh files don't name their units, so the tolerance has no default.
- **How unchanged are "unchanged" triangles?** We take the strictest reading: the same triangles in
  the same order, with the same corners and vertex numbers. Reordering would give smaller files.
- **May a sliver turn over?** We take "unchanged" to be about a triangle's corners, so it may. If it's
  at most two tolerances wide, moves that are within tolerance can flatten it or flip its normal. At
  0.01, (0, 0, 0), (10, 0.26, 0), (5, 0.132, 0) faces +z and comes back facing -z. On a fine mesh
  that's common: at 0.1, it happens to 12% of the sample scan's triangles (detail 4), and at 0.01 to
  none. Preventing it would need finer cells for some vertices, and so a new version of the format.
- **Is a vertex "shared" if its copies differ by a rounding error?** We say only exact copies are.
  If an exporter's faces disagree by even 1e-12, each rounds its own copy, and the seam can open by up
  to two tolerances, with no warning. On a hub at 0.01, every seam opened, by up to 0.012, and the
  model was nearly four times as large. The alternative is to join vertices that are within a small
  part of the tolerance, which would also close real gaps that small.
- **Will people decode models from strangers?** We assume not. A model that's forged with a good
  checksum can exhaust memory: 100 KB took 4 GB and gave an 800 MB mesh. The alternatives are a limit
  on the mesh's size when decoding, or a new version of the format with more padding.
- **Do two-sided meshes matter?** We assume not. If each triangle is followed by its own back, the
  pair are taken for each other's only neighbors, so no bore or taper is found. The mesh comes back
  right, from a model about four times as large. Pairing them better needs a new version of the format.
- **Saves bits compared with what?** With the same file, but with that surface's vertices in
  ordinary coordinates. The surface pays for its dimensions, and for saying which area it covers.
- **Which formats?** The spec names none. We read OBJ and STL. We write only OBJ, because STL's
  32-bit numbers would round each vertex again, and could push it out of tolerance.

## Rules that must always hold
1. No vertex comes back further from where it was than the tolerance that I asked for.
2. No cracks appear: corners that met in my mesh still meet exactly.
3. I get the same triangles back, in the same order, each with its corners in the same order. One
   that's more than two tolerances wide, measured from its longest side to the opposite corner, still
   faces the same way: its normal turns by less than a right angle. A narrower one may not.
4. A surface is used only if the file would be larger without it, and the report says truly which
   ones were used and what they saved.
5. A damaged download is refused. It never gives a wrong part or crashes the decoder.
6. A run never overwrites its input, or leaves half a file behind.

## Other rules that a user would notice
- A surface has to save at least 9 bits, so that the file is at least a byte smaller.
- Vertices in exactly the same place are stored once, and keep their own numbers in the OBJ that comes
  back. Vertices that are merely close aren't joined, so a gap may change by up to two tolerances.
- An STL file has no vertex numbers, so its vertices are numbered in the order that they first appear.
- Normals, textures, colors, groups, lines and materials aren't kept. Unused vertices, and collapsed or
  repeated triangles, are kept.
- A face with more than three corners is refused, and so are an unknown OBJ statement and a file with
  no triangles. So is a mesh with more than 715 million vertices or triangles.
- Lines may end with LF, CR LF or CR. A text STL's statements may share a line, but a solid's name is
  the rest of its line, so a facet there is refused.
- A tolerance that 64-bit floats can't meet is refused. That's one below about a trillionth of the
  largest coordinate.
- A vertex belongs to an area if it's within 0.55 tolerances of the fitted shape, so a scan's surfaces
  are only found if its noise is well under the tolerance.
- The report lists areas of 16 triangles or more, and flats of 2 or more that have creases all round.
  A bore or a taper needs at least eight sides to a full turn, or its sides are taken for flats.
- A vertex that several surfaces share goes to the one that stores vertices most cheaply. The hub of a
  very large fan always has ordinary coordinates.
- A model is written even if it's larger than the mesh, as it can be for just a few triangles.
- An existing output file is replaced. The model is saved before the report is printed.
