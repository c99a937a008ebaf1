# partcoder

partcoder makes the triangle mesh of a machined part small enough to download quickly. It encodes an OBJ
or STL file as a compact *model*, and decodes that model back to a mesh. You get the same triangles back,
and no vertex moves further than a tolerance that you choose.

It works by finding the part's flat, cylindrical and conical areas. It rounds the dimensions of those
*surfaces*, and stores their vertices with two coordinates each. Other vertices keep their three *ordinary*
coordinates. A surface is used only if it *pays*, which means that the model is smaller with it.

## Encoding and decoding
Run these commands from the project's top folder. They build partcoder, make a sample mesh, encode it,
and decode the model to OBJ and to STL. The later examples use the same build.

    stet build -o tmp/partcoder
    python3 test/sample_parts.py flange tmp/flange.obj
    tmp/partcoder encode tmp/flange.obj tmp/flange.mpc --tolerance 0.01
    tmp/partcoder decode tmp/flange.mpc tmp/decoded.obj
    tmp/partcoder decode tmp/flange.mpc tmp/decoded.stl

`encode` reads an OBJ file, or a binary or text STL. The tolerance is how far a vertex may move, in the
mesh's units. `decode` writes STL if the output's name ends in `.stl`, in any mix of cases, and otherwise OBJ.

The exit code is 1 for a mesh or a model that can't be used or a part that isn't there, and 2 for a wrong
command line or a file that can't be read or written.

**An older partcoder can't read a new model that uses a surface,** so update your customers' decoders before
you publish one. "Versions of the format" below has the details.

## The report
`encode` prints a report, unless it's given `--quiet`. This is the flange's, with 3 of its 33 rows:

    surface   paid  triangles  vertices  description  positions  ordinary  saved  dimensions
    cone      yes         192       192          436        554      4675   3685  radius 28 at (0, 0, 10), …
    cylinder  yes         192        96          548        225      2215   1441  radius 12, axis (0, 0, 1) …
    plane     no          192         0          379          0         0   -379  normal (0, 0, 1), offset 10

    mesh:      4002 vertices, 3936 triangles, 193126 bytes
    surfaces:  33 found, 20 paid
    vertices:  1968 stored on surfaces, 0 ordinary
    model:     2727 bytes, of which 612 are triangles
    saved:     2749 bytes against ordinary coordinates alone

The mesh's 193,126 bytes became 2,727. Each row is a surface that was found, and says whether it paid.

| Column | What it means |
|-|-|
| vertices | The surface would store this many vertices. The plane has none left, as curved faces took its rims. |
| description | Its dimensions, and saying which triangles and vertices it has, take this many bits. |
| positions | Its vertices' positions along it take this many bits. |
| ordinary | The rest of the file would grow by this many bits if those vertices had ordinary coordinates. |
| saved | This is `ordinary` less the other two. Each is for one surface given the others, so they don't add up to the total. |

The `vertices:` line counts a vertex and its copies as one, as "Seams and near copies" below describes. If
any copies aren't exactly where their originals are, a line after `mesh:` counts them, as in
`joined:    2 of 6 vertices, as near copies`. If any names are kept, a line after `model:` says what they
added to it, as in `names:     6 parts, 71 bytes`.

## Names and parts
A model keeps each triangle's object, group and material, from the latest `o`, `g` and `usemtl` lines
above its face, and the `mtllib` names, whose files are never opened. In a text STL with two or more
solids, each solid is an object. `decode` writes them all back to an OBJ. To keep them private, give
`encode` the option `--no-names`.

Names are written byte for byte. Some other programs misread an OBJ with a name that ends in a backslash
or holds a form feed. Encoding with `--no-names`, or decoding to STL, avoids this.

A triangle's *part* is named by its object, or by its group if it has no object. Triangles with neither
form a part whose name is empty. This example lists the parts of a sample assembly, and takes two of them out:

    python3 test/sample_parts.py assembly tmp/assembly.obj
    tmp/partcoder encode tmp/assembly.obj tmp/assembly.mpc --tolerance 0.01 --quiet
    tmp/partcoder list tmp/assembly.mpc
    tmp/partcoder decode tmp/assembly.mpc tmp/studs.obj --part 'Stud #1' --part 'Stud #2'

`list` prints each part's count of triangles, a tab and its name, in the order of their first
triangles. It shows a backslash, an ASCII control or a byte that isn't valid UTF-8 as `\x` and two hex
digits. `--part` takes a name as it's shown there, or `''` for the empty one. It writes just those
parts' triangles and the vertices that they use, in the model's order. An OBJ keeps every `mtllib` line.

## STL output
An STL has a facet for each triangle, in order, and no names or unused vertices. A facet's normal has
length 1 and follows its corners as they're written, or is 0 0 0 if it has no area.

It's binary unless that could put a vertex out of tolerance. A binary STL has only 32-bit floats. If
they'd move any corner of the model by more than a five-hundredth of the tolerance, or one is over a
billion tolerances out along an axis, `decode` writes a text STL. That has the OBJ's exact coordinates,
and is about five times as large. In any usual units, a new model within 33,000 tolerances of the origin
is always binary, which is 330 mm at a tolerance of 0.01 mm. So to get binary, encode the part nearer to
the origin or with a coarser tolerance. A part that's taken out is of the same kind as the whole.
An older model may get text for another reason, which the next section gives.

## Versions of the format
partcoder reads a model in any of the four versions. A new model that uses a surface is in version 3, or 4
with names, and an older partcoder can't read it. One that uses none is in version 1, or 2 with names. A
partcoder from before it had names can't read version 2 either.

A model in version 1 or 2 gets a text STL if it uses any surface, since its encoder may have left no room
there for a binary STL's rounding. Encode the mesh again to get binary.

## Limits
### Slivers
Triangles keep their order and the order of their corners. But a sliver, at most two tolerances wide
at its narrowest, can come back flat or facing the other way. If that matters, choose a tolerance
under half the width of your narrowest triangle.

### Seams and near copies
Corners that meet still do, even if their copies differ by a rounding error. Taking the vertices in
order, one that's at most a five-hundredth of the tolerance from an earlier *original* is a *copy* of
the earliest such original, and any other is an original. A copy keeps its number, and comes back in
exactly the same place as its original, within tolerance of where it was itself.

That has two limits. A real gap that small is closed too. And a seam whose ends aren't joined is rounded
separately on each side, so it can still open by two tolerances. If your exporter leaves such seams, weld
the mesh first.

### Which surfaces are found
A flat of two or more triangles that's wider than a sliver gets its own row if each of its sides is a
border or bends by more than 50 degrees, in any order of triangles. A gentler flat may pass for a side
of a bore, as a chamfered square bar's do. A taper of about 0.1 degree or less, between two cylinders, may
merge with them or come in pieces. Where more than two triangles share an edge, a face may be missed or come
in pieces. These limits affect the report and the model's size, but never the tolerance.

### Time and memory
On one core, a million triangles take 3 to 4 seconds and 300 MB to encode, or up to about 15 seconds
if they're all rough casting. A million triangles in loose quads take about 1 GB to encode. Three million
vertices that crowd into one spot take up to about 8 seconds and 1 GB. A million triangles take under a
second to decode or list, even in 100,000 parts, or just over a second and 250 MB as a text STL.

[NOTES.md](NOTES.md) has the rules that must always hold, and the finer points of how partcoder behaves.

## What's proved, checked and tested
The proofs and checks start from the mesh as it was read, and end with the mesh as it's decoded. Reading
a mesh file, and writing an OBJ or a text STL, are only tested, except where a rule below says more.

Here *ordinary sizes* means a tolerance from 1e-12 to 1e12, and vertices within a trillion tolerances of 0.

### Proved
The compiler proves these rules for every input that they cover, without relying on the checks below. It
isn't proved that a model decodes at all, or that the decoder arrives at the positions that the encoder chose.
Both are left to those checks.
- *Tolerance.* The position that the encoder chooses for a vertex, on a surface or off one, is within
  tolerance of that vertex and of each of its copies. If it finds no such position, the mesh is refused.
  At ordinary sizes that never happens, and the distance is a straight line, to a part in a trillion.
- *Copies.* At ordinary sizes, each vertex gets the original that the rule under "Seams and near copies" names, with
  distances worked out in 64-bit floats.
- *Triangles and cracks.* A model that `encode` wrote gives back the same triangles, in the same order and
  with the same corners, and as many vertices. Vertices that were in exactly one place still are, and
  each copy is where its original is.
- *Names.* Such a model gives back the same `mtllib` names, and each triangle's object, group and material.
- *Parts.* Taking parts out gives just their triangles, once each and in order, with the names that they
  have in the whole, and each corner exactly where the whole has it. Which part a triangle is in, and
  which part an option names, are only tested.
- *STL.* At ordinary sizes, the chosen positions are still within tolerance in a binary STL, if the model
  gets one. A binary STL has a facet for each triangle, in order, with its corners in order as the nearest
  32-bit floats. Its header and spare bytes are zeros. Neither kind of STL that `decode` writes can be
  mistaken by `encode` for the other. The normals, which file names get STL, that an older model with a
  surface gets text, and that it's otherwise binary whenever it can be, are only tested.
- *Forged files.* No file crashes the decoder or keeps it going forever, unless memory runs out. Nor does
  one crash listing its parts, taking them out, or writing an OBJ or STL. None decodes to a triangle with
  a missing corner, or to more than 1,024 vertices and triangles for each of its bytes. That limit is
  loose: a forged file of 100 KB can take 4 GB of memory, or far more if it has a long name to be written
  before every face.
- *Forged names.* A name is written on one line, and can't make an OBJ pass for a binary STL. So it adds
  no vertex or face when partcoder reads that OBJ. Other programs may end lines differently.
- *Saving.* A run saves only to a path that it has found to be a different file from its input.

### Checked on every run
`encode` stops, and saves nothing, unless all of these hold. It's proved that
it returns no model without passing the first two.
- The model decodes, every vertex is within tolerance, in a binary STL too if it would get one, exact
  copies are together, and the triangles and names are identical.
- Each surface saves more than a byte, given all the others. The check works that out without writing
  the file again, and its own arithmetic isn't proved.
- The model is no larger than it would be with no surfaces.

### Only tested
Tests try these rules on examples and on generated inputs, but nothing proves them.
- Valid meshes pass those checks, with near copies or without.
- Near copies give the very model that exact ones would, unless it leaves a vertex out of tolerance,
  and the report counts them rightly.
- Beyond ordinary sizes, copies follow the same rule and never cause a mesh to be refused.
- The real file is larger without any one of its surfaces, by what the report says to within a byte.
  The tests write it again without each one, for five sample meshes, at tolerances from 1 to 1e-6, and for
  surfaces that only just pay.
- A triangle that's more than two tolerances wide faces the same way. That follows from the tolerance
  by geometry, but no claim or check is about it.
- The faces of sample meshes are found, with the right dimensions, in any pose and under scanner noise.
  So are those of exact steps with 8 to 600 sides, and of meshes whose triangles face both ways.
  The samples are generated, and none came from a real CAD program or scanner.
- In any order of triangles, an exact taper with 64 to 256 sides and 2 to 20 rows is one cone, a bore
  through a rough casting is found, and a flat whose sides bend by over 50 degrees has its own row.
- Damaged models are refused, with names or without, and a model from each version still decodes.
- Names change no vertex, triangle or surface, `--no-names` leaves none behind, and the report says
  what they added.
- `list` counts and shows the parts rightly. A part has no vertex that it doesn't use, and its vertices
  keep their order.
- `encode` reads either kind of STL back as the triangles that were written. Parts that are decoded to STL
  separately still meet. An older model's STL is within tolerance too.
- Meshes are read and written correctly, however their lines end, and a failed run leaves no
  half-written output. One that's killed while saving can leave a hidden file, which the next save removes.

## The code
The modules are in `src/`, and `codec` is the place to start.

| Job | Where it's done |
|-|-|
| Running a command | `main` reads the command line and the files, and `report` writes the report. |
| Reading and writing meshes | `mesh_file` chooses between `obj` and `stl`, and between binary and text STL. `normal` works out a facet's normal, and `mesh` has the types. |
| Preparing a mesh | `survey` gathers what the encoder needs. `weld` finds exact copies, `originals` finds near ones, and `topology` finds each triangle's neighbors. |
| Finding regions | `regions` leads the search, and `seeds` tracks where to start. `geometry` measures triangles and edges, `grower` collects triangles, and `flats` judges flat faces. `fitter` fits a `shape` to triangles, using `fit` and `linear`. |
| Choosing surfaces | `surface` rounds a shape, and `patch` stores points on it. `selection` decides which pay, using `ledger`. |
| Coding | `codec` writes and reads a model, using `route`, `cells`, `triangles`, `seams` and `entropy`. `container` has the file's layout and its versions. |
| Names and parts | `names` gathers the names, `name_stream` codes them, and `assembly` lists parts and takes them out. |
| Checking each run | `fidelity` checks the decoded mesh, and `audit` checks that each surface pays. |

`src/proofs/` has the lemmas, and describes what each coder writes, so a change to a coder's steps has
to be made there too. The range coder, the triangles, the copies, the names and the file's layout are
proved to read back. The surfaces' dimensions, the walks over their triangles and the sequence of rounded
positions, or *cells*, aren't.

A module's tests are in the `.tests` file beside it. `src/main.tests` and `src/end_to_end/` run the whole
command on a simulated machine, with a file for each subject. `src/samples.tests` has the sample meshes, and
`src/kept_models.tests` has a model from each version. The scripts in `test/` run the built program, on meshes
of up to a million triangles. These two commands check the proofs and run all the tests:

    stet prove --thorough
    stet test --thorough --scripts
