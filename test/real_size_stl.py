#!/usr/bin/env python3
"""Has the built program, $PROGRAM, decode large parts to STL, and reads them with code of its own."""
import math
import struct

from support import corners_of, normal_of, read_sample, run


def sample_triangles(part, detail):
    """Returns each triangle's corners."""
    vertices, faces = read_sample(part, detail)
    return [corners_of(face, vertices) for face in faces]


def binary_facets(data):
    """Each facet is its normal and its three corners."""
    assert not data.startswith(b"solid") and len(data) == 84 + 50 * struct.unpack_from("<I", data, 80)[0]
    for facet in struct.iter_unpack("<12fH", data[84:]):
        assert facet[12] == 0
        yield facet[0:3], facet[3:6], facet[6:9], facet[9:12]


def text_facets(data):
    assert data.startswith(b"solid \n") and data.endswith(b"endfacet\nendsolid \n")
    for facet in data.split(b"facet normal")[1:]:
        words = facet.split()
        yield [tuple(map(float, words[at:at + 3])) for at in (0, 6, 10, 14)]


def check(triangles, tolerance, read_facets):
    """The triangles are those in in.obj."""
    run("encode", "in.obj", "model", "--tolerance", str(tolerance))
    run("decode", "model", "out.stl")
    with open("out.stl", "rb") as file:
        data = file.read()

    for (was_a, was_b, was_c), (normal, a, b, c) in zip(triangles, read_facets(data), strict=True):
        assert max(math.dist(was_a, a), math.dist(was_b, b), math.dist(was_c, c)) <= tolerance
        x, y, z = normal_of(a, b, c)
        length = math.hypot(x, y, z) or 1
        assert math.dist(normal, (x / length, y / length, z / length)) < 1e-6, f"{a} {b} {c} has {normal}"

    report = run("encode", "out.stl", "again", "--tolerance", str(tolerance))
    assert f" {len(triangles)} triangles, {len(data)} bytes" in report
    print(f"{len(triangles)} triangles at {tolerance}: an STL of {len(data)} bytes")


flange = sample_triangles("flange", 16)  # A million triangles.
check(flange, 0.01, binary_facets)
check(flange, 0.001, text_facets)
check(sample_triangles("scan", 4), 0.1, binary_facets)  # Some of its slivers collapse or turn over.
