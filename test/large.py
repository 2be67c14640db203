#!/usr/bin/env python3
"""Runs the built program on a large stope with a rough scan of a million triangles.

The volumes are compared with the meshes' own, which are worked out here without any voxels. Then
the scan is given a second time, which must change nothing.
"""
import math
import os
import shutil
import subprocess
import sys

ORIGIN = (512_345.678, 7_012_345.678, -412.3)


def tube(around, up, radius_at):
    """Returns a leaning, capped solid that's 60 m high and about 30 m by 20 m."""
    points = []
    for ring in range(up + 1):
        z = 60 * ring / up
        for step in range(around):
            angle = 2 * math.pi * step / around
            radius = radius_at(angle, z)
            points.append((15 * radius * math.cos(angle) + z / 4, 10 * radius * math.sin(angle), z))
    points += [(0, 0, 0), (15, 0, 60)]
    faces = []
    for step in range(around):
        after = (step + 1) % around
        faces.append((len(points) - 2, after, step))
        faces.append((len(points) - 1, up * around + step, up * around + after))
        for low in range(0, up * around, around):
            faces.append((low + step, low + after, low + around + after))
            faces.append((low + step, low + around + after, low + around + step))
    return points, faces


def save(path, points, faces):
    """Writes a mesh, and returns its volume."""
    with open(path, "w") as file:
        for x, y, z in points:
            file.write(f"v {x + ORIGIN[0]:.3f} {y + ORIGIN[1]:.3f} {z + ORIGIN[2]:.3f}\n")
        file.writelines(f"f {a + 1} {b + 1} {c + 1}\n" for a, b, c in faces)
    volume = 0
    for i, j, k in faces:
        a, b, c = points[i], points[j], points[k]
        volume += ((b[0] - a[0]) * (c[1] - a[1]) - (b[1] - a[1]) * (c[0] - a[0])) * (a[2] + b[2] + c[2])
    return volume / 6


def rough(angle, z):
    return 1.02 + 0.1 * math.sin(3 * angle) * math.sin(z / 5) + 0.01 * math.sin(61 * angle + 5 * z)


def run():
    return subprocess.run([os.environ["PROGRAM"], "stope"], check=True, stdout=subprocess.PIPE, text=True).stdout


def rows(table):
    return [line.replace(",", "").split() for line in table.splitlines()[1:]]


os.mkdir("stope")
designed = save("stope/design.obj", *tube(64, 20, lambda angle, z: 1))
scanned = save("stope/scan.obj", *tube(1000, 500, rough))
report = run()
sys.stdout.write(report)
_, classes, levels, walls, _ = report.split("\n\n")

both, over, under, outside, whole = (
    next(int(word) for word in row if word.isdigit()) for row in rows(classes)
)
assert both + over + under + outside == whole
# A voxel is a liter, and the counts must be within one part in 10,000.
assert abs(both + under - 1000 * designed) < designed / 10, designed
assert abs(both + over - 1000 * scanned) < scanned / 10, scanned
for table in (levels, walls):
    *parts, total = [[int(cell.replace(".", "")) for cell in row[-2:]] for row in rows(table)]
    assert [sum(column) for column in zip(*parts)] == total == [over, under]

shutil.copy("stope/scan.obj", "stope/scan2.obj")
assert run() == report.replace("scan.obj", "scan.obj, scan2.obj")
