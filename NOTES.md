# Notes

## Open questions about the spec
None.

## Rules that must always hold
1. No vertex, joined or not, comes back further from where it was in my file than the tolerance that I
   asked for, in a straight line, on a surface or off one, in an OBJ or an STL, from a new model
   or a published one.
2. No cracks appear: a copy, exact or near, comes back in exactly the same place as its original.
   README.md says which vertices are copies.
3. I get the same triangles back, in the same order, each with its corners in the same order. One
   that's more than two tolerances wide, measured from its longest side to the opposite corner, still
   faces the same way: its normal turns by less than a right angle. A narrower one may not.
4. A surface is used only if the file would be larger without it, and the report says truly which
   ones were used and what they saved. No model is larger than it would be with no surfaces.
5. A damaged download is refused. It never gives a wrong part or crashes the decoder.
6. A run never overwrites its input, or leaves half a file behind, except that one that's killed while
   saving can leave a hidden file, which the next save to that name removes.
7. Joining never makes a mesh fail that would encode without it.
8. Unless I leave names out, every triangle comes back with the object, group and material that it had,
   in the whole or in a part. Asking for STL is a way of leaving them out.
9. A part taken out has each vertex exactly where the whole has it, so parts taken out separately still
   meet.
10. Damage to a model's names is refused like any other damage, and no model, even a forged one, can add
    a vertex or a face through a name.
11. An STL has the triangles that the OBJ would have, in the same order, each with its corners in the same
    order.
12. Any STL that `decode` writes is read by `encode` as those triangles.

## Other rules that a user would notice
- The tolerance has no default, since mesh files don't name their units.
- A surface has to save at least 9 bits, so that the file is at least a byte smaller. That's against
  the same file with that surface's vertices in ordinary coordinates.
- A near copy costs no more than an exact one: the model is the one that the mesh would give with each
  copy moved onto its original. But if a surface would then leave a copy out of tolerance, that vertex
  gets ordinary coordinates, and any surface that no longer pays is dropped. If the rest no longer pay
  together, they're chosen again, starting from none.
- A vertex isn't stored on a surface if a binary STL's rounding would then leave it, or a copy of it, out of
  tolerance.
- A triangle stays even if its corners are joined.
- An STL file has no vertex numbers, so its vertices are numbered in the order that they first appear.
  Corners in exactly the same place are one vertex, and a near copy has a number of its own.
- A mesh in which each triangle is followed by its own back comes back right, but its bores and tapers
  aren't found, so its model is larger.
- Normals, textures, colors, smoothing groups and lines aren't kept. Unused vertices, and collapsed or
  repeated triangles, are kept.
- A name is the rest of its line, byte for byte, without the spaces, tabs and form feeds at its ends. So
  `g a b` is one group, `mtllib a.mtl b.mtl` is one name, and `o#2` names the object `#2`.
- Names that no triangle has are dropped, but each distinct `mtllib` name is kept, in order.
- A text STL's solids name its objects if there are two or more, counting empty ones. A facet that's
  outside every solid has no object.
- Names change no vertex, triangle or surface, and each is stored once, even if it's of several kinds.
  With `--no-names`, or with none to keep, the model and the report have no trace of them.
- An object, and a group of the same name that's in no object, are one part.
- The `names:` line counts the part with no name too, and says `1 parts` as other lines say
  `1 triangles`. The size on the `model:` line includes the names, and `saved:` doesn't depend on them.
- `--part` takes only the spelling that `list` shows, so `\x41` isn't `A`.
- If a decoded OBJ or text STL would pass for a binary STL, the file ends with a blank line.
- Whether an STL is binary or text depends on all of the model's triangles, even with `--part`, so that
  its parts meet. Unused vertices don't count. A binary STL's corners are the OBJ's rounded to the nearest
  32-bit floats, so parts are only sure to meet exactly if they're all STL or all OBJ.
- A binary STL's header is all zeros, and a text STL is one solid with no name.
- A facet has no area only if its corners, as written, are exactly in line. The thinnest sliver has a normal.
- A face with more than three corners is refused, and so are an unknown OBJ statement and a file with
  no triangles. So is a mesh with more than 715 million vertices or triangles.
- Lines may end with LF, CR LF or CR. A text STL's statements may share a line, but a solid's name is
  the rest of its line, so a facet there is refused.
- A tolerance that 64-bit floats can't meet is refused. That's one below about a trillionth of the
  largest coordinate.
- A vertex belongs to an area if it's within 0.55 tolerances of the fitted shape, so a scan's surfaces
  are only found if its noise is well under the tolerance.
- The report lists areas of 16 triangles or more, and the smaller flats that README.md describes. It may
  list other flats of 2 or more that have creases all round.
- A bore or a taper needs at least eight sides to a full turn, or its sides are taken for flats.
- A flat with sharp sides gets its row even if that cuts a cylinder in two, and so costs a few bytes.
- A taper whose radii differ by about a tolerance or less may be listed as one cylinder.
- A vertex that several surfaces share goes to the one that stores vertices most cheaply. The hub of a
  very large fan always has ordinary coordinates.
- A model is written even if it's larger than the mesh, as it can be for just a few triangles.
- An existing output file is replaced. The model is saved before the report is printed.
