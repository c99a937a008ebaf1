"""What the scripts that run the built program, $PROGRAM, have in common."""
import os
import subprocess
import sys

PROGRAM = os.environ["PROGRAM"]
SAMPLE_PARTS = os.path.join(os.path.dirname(os.path.abspath(__file__)), "sample_parts.py")


def run(*arguments):
    """Returns what the program prints."""
    return subprocess.run([PROGRAM, *arguments], check=True, capture_output=True, text=True, timeout=60).stdout


def read_obj(path):
    """Returns the vertices, and the faces' lines as they're written."""
    with open(path) as file:
        lines = file.readlines()
    vertices = [tuple(map(float, line.split()[1:])) for line in lines if line[0] == "v"]
    return vertices, [line for line in lines if line[0] == "f"]


def read_sample(part, detail):
    """Writes the sample to in.obj, and reads it from there."""
    subprocess.run([sys.executable, SAMPLE_PARTS, part, "in.obj", str(detail)], check=True)
    return read_obj("in.obj")


def corners_of(face, vertices):
    _, a, b, c = face.split()
    return vertices[int(a) - 1], vertices[int(b) - 1], vertices[int(c) - 1]


def normal_of(a, b, c):
    """Its length is twice the triangle's area."""
    ux, uy, uz, vx, vy, vz = b[0] - a[0], b[1] - a[1], b[2] - a[2], c[0] - a[0], c[1] - a[1], c[2] - a[2]
    return uy * vz - uz * vy, uz * vx - ux * vz, ux * vy - uy * vx
