#!/usr/bin/env python3
"""Runs the built program, $PROGRAM, on large parts, and checks the rules with code of its own."""
import collections
import filecmp
import math
import os
import random
import re

from support import corners_of, normal_of, read_obj, read_sample, run


def check_facing(faces, vertices, decoded, tolerance):
    """Only a triangle that's at most two tolerances wide may turn over."""
    for face in faces:
        a, b, c = corners_of(face, vertices)
        was, now = normal_of(a, b, c), normal_of(*corners_of(face, decoded))
        if was[0] * now[0] + was[1] * now[1] + was[2] * now[2] <= 0:
            longest = max(math.dist(a, b), math.dist(b, c), math.dist(c, a))
            assert math.hypot(*was) <= 2 * tolerance * longest, f"{face.strip()} turned over"


def write_input(vertices, faces):
    with open("in.obj", "w") as file:
        file.writelines("v %r %r %r\n" % vertex for vertex in vertices)
        file.writelines(faces)


def round_trip(vertices, faces, tolerance):
    """The mesh is the one in in.obj. Returns the report and the decoded vertices."""
    report = run("encode", "in.obj", "model", "--tolerance", str(tolerance))
    run("decode", "model", "out.obj")

    decoded, decoded_faces = read_obj("out.obj")
    assert decoded_faces == faces and len(decoded) == len(vertices), "the triangles changed"
    decoded_at = {}
    for was, now in zip(vertices, decoded):
        assert math.dist(was, now) <= tolerance, f"{was} moved to {now}"
        assert decoded_at.setdefault(was, now) == now, f"there's a crack at {was}"
    return report, decoded


def check(part, detail, tolerance, min_saved_share):
    vertices, faces = read_sample(part, detail)
    report, decoded = round_trip(vertices, faces, tolerance)
    check_facing(faces, vertices, decoded, tolerance)

    size = os.path.getsize("model")
    saved = int(re.search(r"^saved: +(\d+)", report, re.M)[1])
    print(f"{part}: {len(faces)} triangles in {size} bytes, and surfaces saved {saved}")
    assert size < os.path.getsize("in.obj") / 10
    assert saved >= min_saved_share * (size + saved)


def check_frayed(part, detail, tolerance):
    """With an error of 1e-12 in each seam's copies, a part comes back just as it did without."""
    vertices, faces = read_sample(part, detail)
    _, expected = round_trip(vertices, faces, tolerance)
    size = os.path.getsize("model")

    first_at = {}
    for i, (x, y, z) in enumerate(vertices):
        if first_at.setdefault((x, y, z), i) != i:
            vertices[i] = (x + 1e-12, y - 1e-12, z + 1e-12)
    write_input(vertices, faces)
    report, decoded = round_trip(vertices, faces, tolerance)
    assert decoded == expected and os.path.getsize("model") == size
    assert f"joined:    {len(vertices) - len(first_at)} of {len(vertices)} vertices" in report


def check_crowd(width):
    """A million triangles in a cube that's `width` tolerances wide. Comparing pairs would time out."""
    rng, side = random.Random(1), 709
    vertices = [tuple(1 + width * rng.random() for _ in range(3)) for _ in range(side * side)]
    corners = (side * i + j + 1 for i in range(side - 1) for j in range(side - 1))
    faces = [f"f {a} {b} {a + side + 1}\n" for a in corners for b in (a + 1, a + side)]
    write_input(vertices, faces)
    report, _ = round_trip(vertices, faces, 1)
    print(f"crowd {width} wide:", re.search(r"^joined: .*", report, re.M)[0])


def read_named(path):
    """Returns each triangle's object, group and material, and where its corners are."""
    names, vertices, triangles = {"o": "", "g": "", "usemtl": ""}, [], []
    with open(path) as file:
        for line in file:
            keyword, _, rest = line.rstrip("\n").partition(" ")
            if keyword == "v":
                vertices.append(rest)
            elif keyword == "f":
                triangles.append((*names.values(), *(vertices[int(n) - 1] for n in rest.split())))
            else:
                names[keyword] = rest
    return triangles


def check_assembly(part_count):
    """A million triangles, in parts that each come twice, with a new material every third face."""
    vertices, faces = read_sample("flange", 16)
    labels = [(f"stud {at * 2 * part_count // len(faces) % part_count}", "", f"zinc {at // 3 % 2}")
              for at in range(len(faces))]
    write_input(vertices, (f"o {o}\nusemtl {m}\n{face}" for (o, _, m), face in zip(labels, faces)))
    report = run("encode", "in.obj", "model", "--tolerance", "0.001")
    added = int(re.search(rf"^names: +{part_count} parts, (\d+) bytes", report, re.M)[1])
    print(f"assembly: {part_count} parts' names in {added} bytes")
    assert added < 16 * part_count

    counts = collections.Counter(label[0] for label in labels)
    assert run("list", "model") == "".join(f"{count}\t{name}\n" for name, count in counts.items())

    run("decode", "model", "out.obj")
    whole = read_named("out.obj")
    assert [triangle[:3] for triangle in whole] == labels, "the names changed"

    wanted = set(list(counts)[::20])
    run("decode", "model", "out.obj", *(f"--part={name}" for name in wanted))
    assert read_named("out.obj") == [triangle for triangle in whole if triangle[0] in wanted]


def check_long_name():
    """Copying or comparing the object's name for each face would time out."""
    name = "x" * 4_000_000
    faces = [f"o {name}\n"] + ["g a\nf 1 2 3\ng b\nf 1 2 3\n"] * 100_000
    write_input([(0, 0, 0), (23, 0, 0), (0, 23, 0)], faces)
    run("encode", "in.obj", "model", "--tolerance", "1")
    assert run("list", "model") == f"200000\t{name}\n"
    run("decode", "model", "out.obj")
    assert filecmp.cmp("in.obj", "out.obj", shallow=False)


check("flange", 1, 0.01, min_saved_share=0.45)
check("flange", 16, 0.001, min_saved_share=0.2)  # A million triangles.
check("scan", 4, 0.01, min_saved_share=0.2)
check("scan", 4, 0.1, min_saved_share=0.2)  # Some of its slivers turn over.
check("casting", 3, 0.01, min_saved_share=0)
check_frayed("flange", 4, 0.01)
check_crowd(0.001)  # One original, with half a million near copies.
check_crowd(0.2)  # As many originals as copies.
check_assembly(100_000)
check_long_name()
