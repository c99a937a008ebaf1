# Notes

## Rules that must always hold
1. No vertex, joined or not, comes back further from where it was in my file than the tolerance that I
   asked for, in a straight line, on a surface or off one, in an OBJ or an STL, from a new model
   or a published one.
2. No cracks appear: a copy, exact or near, comes back in exactly the same place as its original.
   README.md says which vertices are copies.
3. I get the same triangles back, in an OBJ or an STL, and `encode` reads any such STL as those triangles.
   They're in the same order, each with its corners in the same order, even if it's repeated or collapsed,
   or its corners are joined. One that's more than two tolerances wide, measured from its longest side to
   the opposite corner, still faces the same way: its normal turns by less than a right angle. A narrower
   one may not.
4. A surface is used only if the file would be larger without it, and the report says truly which
   ones were used and what they saved. No model is larger than it would be with no surfaces.
5. A damaged download is refused, even if only its names are damaged. It never gives a wrong part or crashes
   the decoder. No model, even a forged one, can add a vertex or a face through a name.
6. A run never overwrites its input, or leaves half a file behind, except that one that's killed while
   saving can leave a hidden file, which the next save to that name removes.
7. Joining never makes a mesh fail that would encode without it.
8. Unless I leave names out, every triangle comes back with the object, group and material that it had,
   in the whole or in a part. Asking for STL is a way of leaving them out.
9. A part taken out has each vertex exactly where the whole has it, so parts taken out separately still
   meet.

## Other rules that a user would notice

### Reading a mesh
- A face with more than three corners is refused, and so are an unknown OBJ statement and a file with
  no triangles. So is a mesh with more than 715 million vertices or triangles.
- Normals, textures, colors, smoothing groups and lines aren't kept. Unused vertices are.
- Lines may end with LF, CR LF or CR. A text STL's statements may share a line, but a solid's name is
  the rest of its line, so a facet there is refused.
- Text STLs can be joined end to end, but a bad join isn't noticed. If the first has no final line end, the
  second's name is lost, and with just two solids both are. If it's cut short between facets, it's accepted.
- An STL file has no vertex numbers, so its vertices are numbered in the order that they first appear.
  Corners in exactly the same place are one vertex, and a near copy has a number of its own.
- The tolerance has no default, since mesh files don't name their units. One that 64-bit floats can't meet
  is refused. That's one below about a trillionth of the largest coordinate.

### Finding surfaces
- A vertex belongs to an area if it's within 0.55 tolerances of the fitted shape, so a scan's surfaces
  are only found if its noise is well under the tolerance.
- The report lists areas of 16 triangles or more, and the smaller flats that README.md describes. It may
  list other flats of 2 or more, if each side is a border or bends by more than about 35 degrees.
- A bore or a taper needs at least eight sides to a full turn, or its sides are taken for flats.
- A short, coarse bore or taper whose two rims' vertices don't line up may be missed or come in pieces.
- A flat whose sides bend by more than 50 degrees gets its row even if that cuts a cylinder in two, and so
  costs a few bytes.
- A taper whose radii differ by about a tolerance or less may be listed as one cylinder.
- A mesh in which each triangle is followed by its own back comes back right, but its bores and tapers
  aren't found, so its model is larger.

### Choosing surfaces
- A surface has to save at least 9 bits, so that the file is at least a byte smaller. That's against
  the same file with that surface's vertices in ordinary coordinates.
- A vertex that several surfaces share goes to the one that stores vertices most cheaply. The hub of a
  very large fan always has ordinary coordinates.
- A near copy costs no more than an exact one: the model is the one that the mesh would give with each
  copy moved onto its original. But if a surface would then leave a copy out of tolerance, that vertex
  gets ordinary coordinates, and any surface that no longer pays is dropped. If the rest no longer pay
  together, they're chosen again, starting from none.
- A vertex isn't stored on a surface if a binary STL's rounding would then leave it, or a copy of it, out of
  tolerance.

### Names and parts
- A name is the rest of its line, byte for byte, without the spaces, tabs and form feeds at its ends. So
  `g a b` is one group, `mtllib a.mtl b.mtl` is one name, and `o#2` names the object `#2`.
- Names that no triangle has are dropped, but each distinct `mtllib` name is kept, in order. Each name is
  stored once, even if it's of several kinds.
- An empty solid counts toward the two that a text STL needs for its solids to be objects. A facet that's
  outside every solid has no object.
- An object, and a group of the same name that's in no object, are one part.
- The `names:` line counts the part with no name too, and says `1 parts` as other lines say
  `1 triangles`. The size on the `model:` line includes the names, and `saved:` doesn't depend on them.
- `--part` takes no other spelling than the one that `list` shows, so `\x41` isn't `A`.

### Writing files
- An existing output file is replaced. The model is saved before the report is printed.
- A model that's sent to `/dev/stdout` needs `--quiet`, or the report follows it and it's refused as damaged.
- A model is written even if it's larger than the mesh, as it can be for just a few triangles.
- If a decoded OBJ or text STL would pass for a binary STL, the file ends with a blank line.
- An unused vertex has no say in whether an STL is binary or text.
- A binary STL's corners are the OBJ's rounded to the nearest 32-bit floats, so parts are only sure to meet
  exactly if they're all STL or all OBJ.
- A text STL is one solid with no name.
- A facet has no area only if its corners, as written, are exactly in line. The thinnest sliver has a normal.
