"""Writes a sample mesh, in millimeters: sample_parts.py PART FILE [DETAIL]

PART is flange, assembly, scan or casting. FILE ends in .obj or .stl. A larger DETAIL gives more triangles.
"""
import math
import random
import struct
import sys

vertices, triangles = [], []
turned_starts = []  # The number of each turned piece's first triangle.
object_at = {}  # The name of the object that starts at a triangle.
rng = random.Random(1)


def add_grid(rows, columns, place):
    """Each face has its own vertices, and diagonals that run either way, as in a CAD export."""
    first = len(vertices)
    vertices.extend(place(i, j) for i in range(rows + 1) for j in range(columns + 1))
    for i in range(rows):
        for j in range(columns):
            a = first + i * (columns + 1) + j
            c = a + columns + 1
            if rng.random() < 0.5:
                triangles.extend([(a, a + 1, c + 1), (a, c + 1, c)])
            else:
                triangles.extend([(a, a + 1, c), (a + 1, c + 1, c)])


def add_turned(profile, segments, rows, x=0.0, y=0.0):
    """Turns a profile of (radius, height) about an upright axis."""
    turned_starts.append(len(triangles))
    for (r0, z0), (r1, z1) in zip(profile, profile[1:]):

        def place(i, j):
            t, angle = i / rows, math.tau * (j % segments) / segments
            r = r0 * (1 - t) + r1 * t
            return x + r * math.cos(angle), y + r * math.sin(angle), z0 * (1 - t) + z1 * t

        add_grid(rows, segments, place)


HUB = [(12, 0), (60, 0), (60, 9), (59, 10), (28, 10), (22, 45), (13, 45), (12, 44), (12, 0)]


def flange(detail):
    """A hub with a bore, a taper and chamfers, and five hollow studs."""
    add_turned(HUB, 96 * detail, detail)
    stud = [(3, 10), (6, 10), (6, 29), (5, 30), (3, 30), (3, 10)]
    for k in range(5):
        angle = math.tau * k / 5
        add_turned(stud, 48 * detail, detail, 45 * math.cos(angle), 45 * math.sin(angle))


def assembly(detail):
    """The flange, with its hub and each stud as a named object. Only an OBJ file has the names."""
    flange(detail)
    object_at.update(zip(turned_starts, ["Hub", *(f"Stud #{k}" for k in range(1, 6))], strict=True))


def scan(detail):
    """The hub at an angle, as a scanner sees it: many small triangles, and 0.001 mm of noise."""
    add_turned(HUB, 96 * detail, 6 * detail)
    moved = {}
    for x, y, z in vertices:
        tilted = (0.8 * x + 0.6 * z, -0.168 * x + 0.96 * y + 0.224 * z, -0.576 * x - 0.28 * y + 0.768 * z)
        moved[x, y, z] = tuple(n + rng.gauss(0, 0.001) for n in tilted)
    vertices[:] = [moved[vertex] for vertex in vertices]


def casting(detail):
    """A smooth, wavy sheet, on which only small areas are near any simple shape."""
    size = 70 * detail

    def place(i, j):
        x, y = (200 * (n + 0.4 * rng.random()) / size for n in (i, j))
        return x, y, 6 * math.sin(x / 9) * math.cos(y / 13) + 2 * math.sin((x + 2 * y) / 7)

    add_grid(size, size, place)


def write(path):
    with open(path, "wb") as file:
        if path.endswith(".stl"):
            file.write(bytes(80) + struct.pack("<I", len(triangles)))
            for a, b, c in triangles:
                file.write(struct.pack("<12x9f2x", *vertices[a], *vertices[b], *vertices[c]))
        else:
            file.writelines(b"v %.6f %.6f %.6f\n" % vertex for vertex in vertices)
            for at, (a, b, c) in enumerate(triangles):
                if at in object_at:
                    file.write(f"o {object_at[at]}\n".encode())
                file.write(b"f %d %d %d\n" % (a + 1, b + 1, c + 1))


part, path, *detail = sys.argv[1:]
samples = {"flange": flange, "assembly": assembly, "scan": scan, "casting": casting}
samples[part](int(detail[0]) if detail else 1)
write(path)
