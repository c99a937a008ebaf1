# Notes

## Open questions about the spec
None.

## Rules that must always hold
1. No vertex, joined or not, comes back further from where it was in my file than the tolerance that I
   asked for, in a straight line, on a surface or off one.
2. No cracks appear: a copy, exact or near, comes back in exactly the same place as its original.
   README.md says which vertices are copies.
3. I get the same triangles back, in the same order, each with its corners in the same order. One
   that's more than two tolerances wide, measured from its longest side to the opposite corner, still
   faces the same way: its normal turns by less than a right angle. A narrower one may not.
4. A surface is used only if the file would be larger without it, and the report says truly which
   ones were used and what they saved.
5. A damaged download is refused. It never gives a wrong part or crashes the decoder.
6. A run never overwrites its input, or leaves half a file behind.
7. Joining never makes a mesh fail that would encode without it.

## Other rules that a user would notice
- The tolerance has no default, since mesh files don't name their units.
- A surface has to save at least 9 bits, so that the file is at least a byte smaller. That's against
  the same file with that surface's vertices in ordinary coordinates.
- A near copy costs no more than an exact one: the model is the one that the mesh would give with each
  copy moved onto its original. But if a surface would then leave a copy out of tolerance, that vertex
  gets ordinary coordinates, and any surface that no longer pays is dropped.
- A triangle stays even if its corners are joined.
- An STL file has no vertex numbers, so its vertices are numbered in the order that they first appear.
  Corners in exactly the same place are one vertex, and a near copy has a number of its own.
- A mesh in which each triangle is followed by its own back comes back right, but its bores and tapers
  aren't found, so its model is larger.
- Normals, textures, colors, groups, lines and materials aren't kept. Unused vertices, and collapsed or
  repeated triangles, are kept.
- A face with more than three corners is refused, and so are an unknown OBJ statement and a file with
  no triangles. So is a mesh with more than 715 million vertices or triangles.
- Lines may end with LF, CR LF or CR. A text STL's statements may share a line, but a solid's name is
  the rest of its line, so a facet there is refused.
- A tolerance that 64-bit floats can't meet is refused. That's one below about a trillionth of the
  largest coordinate.
- A vertex belongs to an area if it's within 0.55 tolerances of the fitted shape, so a scan's surfaces
  are only found if its noise is well under the tolerance.
- The report lists areas of 16 triangles or more, and flats of 2 or more that have creases all round.
  A bore or a taper needs at least eight sides to a full turn, or its sides are taken for flats.
- A vertex that several surfaces share goes to the one that stores vertices most cheaply. The hub of a
  very large fan always has ordinary coordinates.
- A model is written even if it's larger than the mesh, as it can be for just a few triangles.
- An existing output file is replaced. The model is saved before the report is printed.
