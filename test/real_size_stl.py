#!/usr/bin/env python3
"""Has the built program, $PROGRAM, decode large parts to STL, and reads them with code of its own."""
import math
import os
import struct
import subprocess
import sys

PROGRAM = os.environ["PROGRAM"]
SAMPLE_PARTS = os.path.join(os.path.dirname(os.path.abspath(__file__)), "sample_parts.py")


def run(*arguments):
    return subprocess.run([PROGRAM, *arguments], check=True, capture_output=True, text=True, timeout=60).stdout


def read_sample(part, detail):
    """Returns each triangle's corners."""
    subprocess.run([sys.executable, SAMPLE_PARTS, part, "in.obj", str(detail)], check=True)
    vertices, triangles = [None], []
    with open("in.obj") as file:
        for keyword, a, b, c in map(str.split, file):
            if keyword == "v":
                vertices.append((float(a), float(b), float(c)))
            else:
                triangles.append((vertices[int(a)], vertices[int(b)], vertices[int(c)]))
    return triangles


def binary_facets(data):
    """Each facet is its normal and its three corners."""
    assert not data.startswith(b"solid") and len(data) == 84 + 50 * struct.unpack_from("<I", data, 80)[0]
    for facet in struct.iter_unpack("<12fH", data[84:]):
        assert facet[12] == 0
        yield facet[0:3], facet[3:6], facet[6:9], facet[9:12]


def text_facets(data):
    assert data.startswith(b"solid \n") and data.endswith(b"endfacet\nendsolid \n")
    for facet in data.split(b"facet normal")[1:]:
        words = facet.split()
        yield [tuple(map(float, words[at:at + 3])) for at in (0, 6, 10, 14)]


def check(triangles, tolerance, read_facets):
    """The triangles are those in in.obj."""
    run("encode", "in.obj", "model", "--tolerance", str(tolerance))
    run("decode", "model", "out.stl")
    with open("out.stl", "rb") as file:
        data = file.read()

    for (was_a, was_b, was_c), (normal, a, b, c) in zip(triangles, read_facets(data), strict=True):
        assert max(math.dist(was_a, a), math.dist(was_b, b), math.dist(was_c, c)) <= tolerance
        ux, uy, uz, vx, vy, vz = b[0] - a[0], b[1] - a[1], b[2] - a[2], c[0] - a[0], c[1] - a[1], c[2] - a[2]
        x, y, z = uy * vz - uz * vy, uz * vx - ux * vz, ux * vy - uy * vx
        length = math.hypot(x, y, z) or 1
        assert math.dist(normal, (x / length, y / length, z / length)) < 1e-6, f"{a} {b} {c} has {normal}"

    report = run("encode", "out.stl", "again", "--tolerance", str(tolerance))
    assert f" {len(triangles)} triangles, {len(data)} bytes" in report
    print(f"{len(triangles)} triangles at {tolerance}: an STL of {len(data)} bytes")


flange = read_sample("flange", 16)  # A million triangles.
check(flange, 0.01, binary_facets)
check(flange, 0.001, text_facets)
check(read_sample("scan", 4), 0.1, binary_facets)  # Some of its slivers collapse or turn over.
