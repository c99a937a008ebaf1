# Notes

## Open questions about the spec
- **What is "within tolerance"?** We take the straight-line distance from the original vertex, in
  the mesh's own units. Mesh files don't name their units, so the tolerance has no default.
- **How unchanged are "unchanged" triangles?** We take the strictest reading: the same triangles in
  the same order, with the same corners and vertex numbers. Reordering would give smaller files.
- **Saves bits compared with what?** With the same file, but with that surface's vertices in
  ordinary coordinates. The surface pays for its dimensions, and for saying which area it covers.
- **Which formats?** The spec names none. We read OBJ and STL. We write only OBJ, because STL's
  32-bit numbers would round each vertex again, and could push it out of tolerance.

## Rules that must always hold
1. No vertex comes back further from where it was than the tolerance that I asked for.
2. No cracks appear: corners that met in my mesh still meet exactly.
3. I get the same triangles back, in the same order and facing the same way.
4. A surface is used only if the file would be larger without it, and the report says truly which
   ones were used and what they saved.
5. A damaged download is refused. It never gives a wrong part or crashes the decoder.
6. A run never overwrites its input, or leaves half a file behind.
