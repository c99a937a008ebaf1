# Reviews

## 2027-01-09, of 157c0a6
Two bugs, both in which surfaces are recognized. I found no lost or changed triangle, no vertex out of
tolerance in a new model, and no panic.

**Tried**
- 50,000 random meshes through `encode`, `decode` to OBJ and STL, and `encode` again, checked by a
  separate script. They had turned, flat, noisy, frayed, shuffled and doubled parts, in very odd units too.
- 16 kinds of mesh of about a million triangles, such as fans, threads, noisy scans, 20,000 pins and one
  triangle repeated. None took over 10 seconds.
- About 5,000 shapes with known faces: drill points, slots, fillets, cross holes, dishes, tapers and bars.
- Odd numbers and statements, files cut short or joined, names that look like options or keywords, links,
  pipes, a full standard output, and a small model cut at each byte and with a bit flipped in each.

**Bugs,** worst first. Save this as `strip.py`, and run `python3 strip.py 'SHAPE' > s.obj` and then
`partcoder encode s.obj s.mpc --tolerance 0.01`.

```python
import sys
from math import *
def taper(r0, r1, h, turn, n, rows):
    return [[((r := r0 + (r1 - r0) * i / rows) * cos(tau * turn * j / n), r * sin(tau * turn * j / n), h * i / rows)
             for j in range(n + 1)] for i in range(rows + 1)]
def bar(outline, h):
    return [[(x, y, z) for x, y in outline + outline[:1]] for z in (0, h)]
def d_shaft(r, flat, n):
    a = acos(flat / r)
    return [(r * cos(t), r * sin(t)) for j in range(n + 1) for t in [a + (tau - 2 * a) * j / n]]
grid = eval(sys.argv[1]); w = len(grid[0])
for p in sum(grid, []): print("v %.6f %.6f %.6f" % p)
for a in range(1, w * (len(grid) - 1)):
    if a % w: print(f"f {a} {a + 1} {a + w + 1}\nf {a} {a + w + 1} {a + w}")
```

1. **An exact, finely divided taper can be missed altogether, so its model is several times too large.**
   - Input: `taper(5,15,100,1,256,20)`, a plain taper from radius 5 to 15, with 256 sides and 20 rows.
   - Right: one cone of 10,240 triangles, which pays. SPEC.md has the command recognize conical areas, and
     none of NOTES.md's exceptions applies. At the finer tolerance of 0.005 the program does find it, and
     that model, which is also within 0.01, is 435 bytes.
   - Seen: no cone, 58 tilted cylinders that the part doesn't have, none paid, and 3,077 bytes.
   - `taper(5,25,20,1,192,10)`, `taper(5,35,100,1,512,5)` and the quarter turn `taper(5,25,20,0.25,48,20)`
     get no cone either. Of 300 exact full tapers with 128 to 512 sides and 2 to 40 rows, 6 got none.
2. **A flat with creases all round is left out of the report, and counted as part of a cylinder.** This
   costs no accuracy and little if any size, but the report describes the wrong part.
   - Input: `bar(d_shaft(5,3,32),30)`, a 10 mm shaft with a flat that's 8 mm wide and 2 mm deep. The
     creases at its sides are 57 degrees.
   - Right: a cylinder of 64 triangles, and a plane of 2 at offset 3. NOTES.md says that the report lists
     "flats of 2 or more that have creases all round", and it does so for `d_shaft(5,2.5,32)`.
   - Seen: `1 found`, a cylinder of 66 triangles. A shaft with end caps, or two flats, loses its flats too.
   - A 20 mm square bar with 1 mm chamfers has eight flats and nothing round. It's reported as one
     cylinder of radius 13.4525:
     `bar([(10,-9),(10,9),(9,10),(-9,10),(-10,9),(-10,-9),(-9,-10),(9,-10)],100)`.

**For the owner to decide.** I saw each of these. All but the last two are gaps that README.md or NOTES.md
names.
- A published model's binary STL can be out of tolerance, with no warning. The encoder from before STL
  output (b6cbfda), on a noisy bore of radius 250 at 0.01, gave a corner 0.0100015 from its vertex.
- A forged model of 100 KB took 3.9 GB and 8 seconds just to `list`. That matters if strangers can give
  you models.
- The sample flange's STL is text at a tolerance of 0.001: 1,001,676 bytes, against 196,884 as binary at
  0.01. Nothing says so when it's written.
- At 0.01, a seam whose sides were 0.00003 apart opened to 0.0115, and a sliver came back facing the other
  way. Neither gets a warning.
- A mesh in which each triangle is followed by its own back took 539 bytes, against 182 with the backs
  at the end.
- If two text STLs are joined by `cat`, and the first has no final line end, `endsolid asolid b` is taken
  for the end of one solid. Every triangle is kept, but both parts' names are lost without a word.
- `encode part.obj /dev/stdout -t 0.01` exits with 0, but the report follows the model in the same stream,
  so `list` refuses it as damaged. With `--quiet` it works.

## 2027-01-09, a second review, of 70dfcdf
Four more bugs. The code hasn't changed since the review above, so its two still stand. I found no wrong
name, part or STL facet.

**Tried**
- The same triangles in different orders, bores through rough castings, parts that touch, and a part twice.
- 6,000 bores and tapers with staggered, slanted, saddle-shaped or unevenly divided rims. About 3% weren't
  found whole. Those that I looked at were nearly all coarse bands whose two rims don't line up, and I
  don't count them.
- Surfaces that only just pay, together with near copies at the very edge of the tolerance.
- 6,000 OBJs and text STLs with random bytes in their names, through `list`, `--part`, OBJ and STL. A separate
  script checked the names, corners and normals.
- Ten more kinds of million-triangle mesh, at six tolerances each. None took over 13 seconds. 500,000 loose
  quads took 1 GB, where README.md gives 300 MB for a million triangles.
- Signals and a size limit during a save, closed standard streams, other routes from the output to the
  input, and odd tolerances.

**Bugs,** worst first.

1. **An exact bore through a rough casting is missed if its triangles come after the casting's.**
   - Input: `python3 boss.py last > b.obj`, and then `partcoder encode b.obj b.mpc --tolerance 0.01`. It's a
     bore of radius 10 with 64 sides, between two cast faces that are rough by 0.1.

     ```python
     # boss.py
     import sys
     from math import *
     n, rings = 64, 5
     for z in 0, 30:
         for k in range(rings * n):
             r, a = 10 + 2 * (k // n), tau * k / n
             print("v %.6f %.6f %.6f" % (r * cos(a), r * sin(a), z + 0.1 * sin(k * k)))
     def band(p, q):
         return "".join(f"f {p + j} {p + k} {q + k}\nf {p + j} {q + k} {q + j}\n"
                        for j in range(1, n + 1) for k in [j % n + 1])
     bore = band(0, rings * n)
     cast = "".join(band(p, p + n) for p in range(0, 2 * rings * n, n) if (p // n + 1) % rings)
     print(bore + cast if sys.argv[1] == "first" else cast + bore)
     ```
   - Right: a cylinder of 128 triangles, which pays. A bore in a casting is the case that SPEC.md describes,
     and none of NOTES.md's exceptions applies. `boss.py first` has the same triangles with the bore's first,
     and gets that cylinder and 1,472 bytes.
   - Seen: `0 found`, and 1,643 bytes. It's the same with 32, 48 or 128 sides. Of 480 such bores with random
     roughness, 345 were missed when they came last, and none when they came first or were shuffled.
2. **Near copies can make `encode` panic on a valid mesh.** I built this input for the purpose. It needs a
   vertex in the last five-hundredth of the tolerance, so it should be very rare in real parts.
   - Input: `python3 flats.py 0.0019 > f.obj`, and then `partcoder encode f.obj f.mpc --tolerance 1`. It's two
     slightly bumpy flats, each with one vertex that has a copy 0.0019 away.

     ```python
     # flats.py
     import sys
     n, bumps, gap = 9, [20, 12, 1, 60, 68, 79], float(sys.argv[1])
     def vertex(x, k, out=1):
         dx, dy = (0.5822 * out, 0.574 * out) if k in bumps else (0.07, 0)
         print("v %.6f %.6f %.6f" % (x + dx, 23 * (k // n) + dy, 23 * (k % n) + dy))
     for x in 0.5, 23.5:
         for k in range(n * n): vertex(x, k)
     for x in 0.5, 23.5: vertex(x, bumps[0], 1 + gap)
     for a in range(1, 2 * n * n):
         if a % n and (a - 1) // n % n < n - 1: print(f"f {a} {a + 1} {a + n + 1}\nf {a} {a + n + 1} {a + n}")
     ```
   - Right: a model, by NOTES.md's rule 7, "Joining never makes a mesh fail that would encode without it".
     The mesh encodes with exact copies (`flats.py 0`), and with ones just too far to join (`flats.py 0.0021`).
   - Seen: `Panic at src/codec.stet:64 "the surfaces made the model larger"`, exit code 101, and no model.
3. **A plain wedge's three rectangular flats aren't reported if its ends come first.** No accuracy is lost.
   - Input: these lines, with a line end for each comma, at a tolerance of 0.01:
     `v 0 0 0, v 40 0 0, v 0 30 0, v 0 0 20, v 40 0 20, v 0 30 20, f 1 3 2, f 4 5 6, f 1 2 5, f 1 5 4, f 2 3 6, f 2 6 5, f 3 1 4, f 3 4 6`
   - Right: three planes of 2 triangles, since NOTES.md has the report list "flats of 2 or more that have
     creases all round". It does so if the first two faces are moved to the end.
   - Seen: `0 found`. Unlike in the earlier review's second bug, no cylinder takes their place.
4. **Ctrl-C during a save leaves half a file, under a hidden name.** The output itself is never partial, and
   the next save to that name removes the leftover.
   - Input: encode `test/sample_parts.py flange big.obj 16` at 0.001, and decode it to `x.stl`. Send SIGINT,
     SIGTERM or SIGHUP once a file appears in the output's folder.
   - Right: nothing left, since by NOTES.md's rule 6 a run never "leaves half a file behind".
   - Seen: `.x.stl.719dd540dfc52a08.saving~`, with 4 MB of the 225.

**For the owner to decide.** I saw each of these. Only the first is a gap that README.md names.
- A forged model of 55 KB, with a long name on every other face, decoded to a 1 GB OBJ and took 1 GB of memory.
- A text STL that's cut short between two facets is refused. But with another solid joined after it, it's
  accepted without a word, though its own `endsolid` never came.
- If two parts share a face's vertices, as a bush in its bore does, and their triangles are shuffled together,
  the shared bore is reported as fragments of 16 to 44 triangles. With one part after the other, it's found.
