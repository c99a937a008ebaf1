#!/usr/bin/env python3
"""Runs the built program, $PROGRAM, on large parts, and checks the rules with code of its own."""
import math
import os
import re
import subprocess
import sys

PROGRAM = os.environ["PROGRAM"]
SAMPLE_PARTS = os.path.join(os.path.dirname(os.path.abspath(__file__)), "sample_parts.py")


def read_obj(path):
    with open(path) as file:
        lines = file.readlines()
    vertices = [tuple(map(float, line.split()[1:])) for line in lines if line[0] == "v"]
    return vertices, [line for line in lines if line[0] == "f"]


def normal_of(a, b, c):
    """Its length is twice the triangle's area."""
    ux, uy, uz, vx, vy, vz = b[0] - a[0], b[1] - a[1], b[2] - a[2], c[0] - a[0], c[1] - a[1], c[2] - a[2]
    return uy * vz - uz * vy, uz * vx - ux * vz, ux * vy - uy * vx


def check_facing(faces, vertices, decoded, tolerance):
    """Only a triangle that's at most two tolerances wide may turn over."""
    for face in faces:
        i, j, k = (int(word) - 1 for word in face.split()[1:])
        a, b, c = vertices[i], vertices[j], vertices[k]
        was, now = normal_of(a, b, c), normal_of(decoded[i], decoded[j], decoded[k])
        if was[0] * now[0] + was[1] * now[1] + was[2] * now[2] <= 0:
            longest = max(math.dist(a, b), math.dist(b, c), math.dist(c, a))
            assert math.hypot(*was) <= 2 * tolerance * longest, f"{face.strip()} turned over"


def check(part, detail, tolerance, min_saved_share):
    subprocess.run([sys.executable, SAMPLE_PARTS, part, "in.obj", str(detail)], check=True)
    encode = [PROGRAM, "encode", "in.obj", "model", "--tolerance", str(tolerance)]
    report = subprocess.run(encode, check=True, capture_output=True, text=True).stdout
    subprocess.run([PROGRAM, "decode", "model", "out.obj"], check=True)

    vertices, faces = read_obj("in.obj")
    decoded, decoded_faces = read_obj("out.obj")
    assert decoded_faces == faces and len(decoded) == len(vertices), "the triangles changed"
    decoded_at = {}
    for was, now in zip(vertices, decoded):
        assert math.dist(was, now) <= tolerance, f"{was} moved to {now}"
        assert decoded_at.setdefault(was, now) == now, f"there's a crack at {was}"
    check_facing(faces, vertices, decoded, tolerance)

    size = os.path.getsize("model")
    saved = int(re.search(r"^saved: +(\d+)", report, re.M)[1])
    print(f"{part}: {len(faces)} triangles in {size} bytes, and surfaces saved {saved}")
    assert size < os.path.getsize("in.obj") / 10
    assert saved >= min_saved_share * (size + saved)


check("flange", 1, 0.01, min_saved_share=0.45)
check("flange", 16, 0.001, min_saved_share=0.2)  # A million triangles.
check("scan", 4, 0.01, min_saved_share=0.2)
check("scan", 4, 0.1, min_saved_share=0.2)  # Some of its slivers turn over.
check("casting", 3, 0.01, min_saved_share=0)
