# Reviews

## 2027-01-09, of 157c0a6
Two bugs, both in which surfaces are recognized. I found no lost or changed triangle, no vertex out of
tolerance in a new model, and no panic.

**Tried**
- 50,000 random meshes through `encode`, `decode` to OBJ and STL, and `encode` again, checked by a
  separate script. They had turned, flat, noisy, frayed, shuffled and doubled parts, in very odd units too.
- 16 kinds of mesh of about a million triangles, such as fans, threads, noisy scans, 20,000 pins and one
  triangle repeated. None took over 10 seconds.
- About 5,000 shapes with known faces: drill points, slots, fillets, cross holes, dishes, tapers and bars.
- Odd numbers and statements, files cut short or joined, names that look like options or keywords, links,
  pipes, a full standard output, and a small model cut at each byte and with a bit flipped in each.

**Bugs,** worst first. Save this as `strip.py`, and run `python3 strip.py 'SHAPE' > s.obj` and then
`partcoder encode s.obj s.mpc --tolerance 0.01`.

```python
import sys
from math import *
def taper(r0, r1, h, turn, n, rows):
    return [[((r := r0 + (r1 - r0) * i / rows) * cos(tau * turn * j / n), r * sin(tau * turn * j / n), h * i / rows)
             for j in range(n + 1)] for i in range(rows + 1)]
def bar(outline, h):
    return [[(x, y, z) for x, y in outline + outline[:1]] for z in (0, h)]
def d_shaft(r, flat, n):
    a = acos(flat / r)
    return [(r * cos(t), r * sin(t)) for j in range(n + 1) for t in [a + (tau - 2 * a) * j / n]]
grid = eval(sys.argv[1]); w = len(grid[0])
for p in sum(grid, []): print("v %.6f %.6f %.6f" % p)
for a in range(1, w * (len(grid) - 1)):
    if a % w: print(f"f {a} {a + 1} {a + w + 1}\nf {a} {a + w + 1} {a + w}")
```

1. **An exact, finely divided taper can be missed altogether, so its model is several times too large.**
   - Input: `taper(5,15,100,1,256,20)`, a plain taper from radius 5 to 15, with 256 sides and 20 rows.
   - Right: one cone of 10,240 triangles, which pays. SPEC.md has the command recognize conical areas, and
     none of NOTES.md's exceptions applies. At the finer tolerance of 0.005 the program does find it, and
     that model, which is also within 0.01, is 435 bytes.
   - Seen: no cone, 58 tilted cylinders that the part doesn't have, none paid, and 3,077 bytes.
   - `taper(5,25,20,1,192,10)`, `taper(5,35,100,1,512,5)` and the quarter turn `taper(5,25,20,0.25,48,20)`
     get no cone either. Of 300 exact full tapers with 128 to 512 sides and 2 to 40 rows, 6 got none.
2. **A flat with creases all round is left out of the report, and counted as part of a cylinder.** This
   costs no accuracy and little if any size, but the report describes the wrong part.
   - Input: `bar(d_shaft(5,3,32),30)`, a 10 mm shaft with a flat that's 8 mm wide and 2 mm deep. The
     creases at its sides are 57 degrees.
   - Right: a cylinder of 64 triangles, and a plane of 2 at offset 3. NOTES.md says that the report lists
     "flats of 2 or more that have creases all round", and it does so for `d_shaft(5,2.5,32)`.
   - Seen: `1 found`, a cylinder of 66 triangles. A shaft with end caps, or two flats, loses its flats too.
   - A 20 mm square bar with 1 mm chamfers has eight flats and nothing round. It's reported as one
     cylinder of radius 13.4525:
     `bar([(10,-9),(10,9),(9,10),(-9,10),(-10,9),(-10,-9),(-9,-10),(9,-10)],100)`.

**For the owner to decide.** I saw each of these. All but the last two are gaps that README.md or NOTES.md
names.
- A published model's binary STL can be out of tolerance, with no warning. The encoder from before STL
  output (b6cbfda), on a noisy bore of radius 250 at 0.01, gave a corner 0.0100015 from its vertex.
- A forged model of 100 KB took 3.9 GB and 8 seconds just to `list`. That matters if strangers can give
  you models.
- The sample flange's STL is text at a tolerance of 0.001: 1,001,676 bytes, against 196,884 as binary at
  0.01. Nothing says so when it's written.
- At 0.01, a seam whose sides were 0.00003 apart opened to 0.0115, and a sliver came back facing the other
  way. Neither gets a warning.
- A mesh in which each triangle is followed by its own back took 539 bytes, against 182 with the backs
  at the end.
- If two text STLs are joined by `cat`, and the first has no final line end, `endsolid asolid b` is taken
  for the end of one solid. Every triangle is kept, but both parts' names are lost without a word.
- `encode part.obj /dev/stdout -t 0.01` exits with 0, but the report follows the model in the same stream,
  so `list` refuses it as damaged. With `--quiet` it works.
