#!/usr/bin/env python3
"""Measures a large stope with a rough scan of a million triangles.

The volumes, levels and spots are compared with the meshes' own, which are worked out here without
any voxels.
"""
import math

from stopes import DESIGN_SIDES, ORIGIN, design, report_on, rough, rough_scan, rows, save, voxel_counts


def volume_of(points, faces):
    volume = 0
    for i, j, k in faces:
        a, b, c = points[i], points[j], points[k]
        volume += ((b[0] - a[0]) * (c[1] - a[1]) - (b[1] - a[1]) * (c[0] - a[0])) * (a[2] + b[2] + c[2])
    return volume / 6


def design_radius(angle):
    half_side = math.pi / DESIGN_SIDES
    return math.cos(half_side) / math.cos(angle % (2 * half_side) - half_side)


def breakage_between(low, high):
    """Returns the cubic meters of overbreak and of underbreak between two heights."""
    over = under = 0
    for tenth in range(max(round(10 * low), 0), min(round(10 * high), 600)):
        for step in range(1000):
            angle = 2 * math.pi * step / 1000
            wedge = (rough(angle, (tenth + 0.5) / 10) ** 2 - design_radius(angle) ** 2) * 15 * math.pi / 1000
            over, under = over + max(wedge, 0), under + max(-wedge, 0)
    return over, under


def minus(a, b):
    return [p - q for p, q in zip(a, b)]


def dot(a, b):
    return sum(p * q for p, q in zip(a, b))


def cross(a, b):
    return [a[1] * b[2] - a[2] * b[1], a[2] * b[0] - a[0] * b[2], a[0] * b[1] - a[1] * b[0]]


def distance_to_triangle(point, a, b, c):
    normal = cross(minus(b, a), minus(c, a))
    sides = [(minus(end, start), minus(point, start)) for start, end in ((a, b), (b, c), (c, a))]
    if all(dot(cross(side, offset), normal) >= 0 for side, offset in sides):
        return abs(dot(minus(point, a), normal)) / math.hypot(*normal)
    return min(
        math.dist(offset, [part * min(max(dot(offset, side) / dot(side, side), 0), 1) for part in side])
        for side, offset in sides
    )


corners, faces = design()
scan = rough_scan()
save("stope/design.obj", corners, faces)
save("stope/scan.obj", *scan)
report = report_on("stope")
print(report)
_, classes, levels, walls, spots = report.split("\n\n")

designed, scanned = volume_of(corners, faces), volume_of(*scan)
both, over, under, outside, whole = voxel_counts(classes)
assert both + over + under + outside == whole
# A voxel is a liter, and the counts must be within one part in 10,000.
assert abs(both + under - 1000 * designed) < designed / 10, designed
assert abs(both + over - 1000 * scanned) < scanned / 10, scanned
for table in (levels, walls):
    *parts, total = [[int(cell.replace(".", "")) for cell in row[-2:]] for row in rows(table)]
    assert [sum(column) for column in zip(*parts)] == total == [over, under]

# Each layer has about 2 m3 of overbreak or more, so one that's on the wrong level would show.
assert len(rows(levels)) == 13 + 1
for floor, _, top, *volumes in rows(levels)[:-1]:
    expected = breakage_between(float(floor) - ORIGIN[2], float(top) - ORIGIN[2])
    assert all(abs(miss) < 0.5 for miss in minus(map(float, volumes), expected)), (floor, expected)

# A spot is as thick as it says, give or take the rounding of the design's corners and of the report.
# It's also on the right side of the design, and within about a voxel of the scan's surface.
assert len(rows(spots)) >= 16
for kind, wall, thickness, *position in rows(spots):
    x, y, z = point = minus(map(float, position), ORIGIN)
    depth = min(distance_to_triangle(point, *(corners[at] for at in face)) for face in faces)
    assert abs(depth + 0.05 - float(thickness)) < 0.0015, (kind, wall, depth)
    angle, radius = math.atan2(y / 10, (x - z / 4) / 15), math.hypot(y / 10, (x - z / 4) / 15)
    assert (radius > design_radius(angle)) == (kind == "overbreak"), (kind, wall)
    assert abs(radius - rough(angle, z)) < 0.01, (kind, wall)
