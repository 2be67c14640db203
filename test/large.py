#!/usr/bin/env python3
"""Runs the built program on a large stope with a rough scan of a million triangles.

The volumes, levels and spots are compared with the meshes' own, which are worked out here without
any voxels. Then the scan is given a second time, which must change nothing, and nor
must cutting the design into two lifts. Next, a long drive is given as a prior void. Last, the scan
is given with specks in it, and then two-sided.
"""
import math
import os
import shutil
import subprocess
import sys

ORIGIN = (512_345.678, 7_012_345.678, -412.3)


def tube(around, up, radius_at):
    """Returns a leaning, capped solid that's 60 m high and about 30 m by 20 m."""
    points = []
    for ring in range(up + 1):
        z = 60 * ring / up
        for step in range(around):
            angle = 2 * math.pi * step / around
            radius = radius_at(angle, z)
            points.append((15 * radius * math.cos(angle) + z / 4, 10 * radius * math.sin(angle), z))
    points += [(0, 0, 0), (15, 0, 60)]
    faces = []
    for step in range(around):
        after = (step + 1) % around
        faces.append((len(points) - 2, after, step))
        faces.append((len(points) - 1, up * around + step, up * around + after))
        for low in range(0, up * around, around):
            faces.append((low + step, low + after, low + around + after))
            faces.append((low + step, low + around + after, low + around + step))
    return points, faces


def save(path, points, faces):
    """Writes a mesh, and returns its volume."""
    with open(path, "w") as file:
        for x, y, z in points:
            file.write(f"v {x + ORIGIN[0]:.3f} {y + ORIGIN[1]:.3f} {z + ORIGIN[2]:.3f}\n")
        file.writelines(f"f {a + 1} {b + 1} {c + 1}\n" for a, b, c in faces)
    volume = 0
    for i, j, k in faces:
        a, b, c = points[i], points[j], points[k]
        volume += ((b[0] - a[0]) * (c[1] - a[1]) - (b[1] - a[1]) * (c[0] - a[0])) * (a[2] + b[2] + c[2])
    return volume / 6


def rough(angle, z):
    return 1.02 + 0.1 * math.sin(3 * angle) * math.sin(z / 5) + 0.01 * math.sin(61 * angle + 5 * z)


def design_radius(angle):
    half_side = math.pi / 64
    return math.cos(half_side) / math.cos(angle % (2 * half_side) - half_side)


def breakage_between(low, high):
    """Returns the cubic meters of overbreak and of underbreak between two heights."""
    over = under = 0
    for tenth in range(max(round(10 * low), 0), min(round(10 * high), 600)):
        for step in range(1000):
            angle = 2 * math.pi * step / 1000
            wedge = (rough(angle, (tenth + 0.5) / 10) ** 2 - design_radius(angle) ** 2) * 15 * math.pi / 1000
            over, under = over + max(wedge, 0), under + max(-wedge, 0)
    return over, under


def minus(a, b):
    return [p - q for p, q in zip(a, b)]


def dot(a, b):
    return sum(p * q for p, q in zip(a, b))


def cross(a, b):
    return [a[1] * b[2] - a[2] * b[1], a[2] * b[0] - a[0] * b[2], a[0] * b[1] - a[1] * b[0]]


def distance_to_triangle(point, a, b, c):
    normal = cross(minus(b, a), minus(c, a))
    sides = [(minus(end, start), minus(point, start)) for start, end in ((a, b), (b, c), (c, a))]
    if all(dot(cross(side, offset), normal) >= 0 for side, offset in sides):
        return abs(dot(minus(point, a), normal)) / math.hypot(*normal)
    return min(
        math.dist(offset, [part * min(max(dot(offset, side) / dot(side, side), 0), 1) for part in side])
        for side, offset in sides
    )


def run():
    return subprocess.run([os.environ["PROGRAM"], "stope"], check=True, stdout=subprocess.PIPE, text=True).stdout


def rows(table):
    return [line.replace(",", "").split() for line in table.splitlines()[1:]]


os.mkdir("stope")
corners, faces = tube(64, 20, lambda angle, z: 1)
designed = save("stope/design.obj", corners, faces)
scanned = save("stope/scan.obj", *tube(1000, 500, rough))
report = run()
sys.stdout.write(report)
_, classes, levels, walls, spots = report.split("\n\n")

both, over, under, outside, whole = (
    next(int(word) for word in row if word.isdigit()) for row in rows(classes)
)
assert both + over + under + outside == whole
# A voxel is a liter, and the counts must be within one part in 10,000.
assert abs(both + under - 1000 * designed) < designed / 10, designed
assert abs(both + over - 1000 * scanned) < scanned / 10, scanned
for table in (levels, walls):
    *parts, total = [[int(cell.replace(".", "")) for cell in row[-2:]] for row in rows(table)]
    assert [sum(column) for column in zip(*parts)] == total == [over, under]

# Each layer has about 2 m3 of overbreak or more, so one that's on the wrong level would show.
assert len(rows(levels)) == 13 + 1
for floor, _, top, *volumes in rows(levels)[:-1]:
    expected = breakage_between(float(floor) - ORIGIN[2], float(top) - ORIGIN[2])
    assert all(abs(miss) < 0.5 for miss in minus(map(float, volumes), expected)), (floor, expected)

# A spot is as thick as it says, give or take the rounding of the design's corners and of the report.
# It's also on the right side of the design, and within about a voxel of the scan's surface.
assert len(rows(spots)) >= 16
for kind, wall, thickness, *position in rows(spots):
    x, y, z = point = minus(map(float, position), ORIGIN)
    depth = min(distance_to_triangle(point, *(corners[at] for at in face)) for face in faces)
    assert abs(depth + 0.05 - float(thickness)) < 0.0015, (kind, wall, depth)
    angle, radius = math.atan2(y / 10, (x - z / 4) / 15), math.hypot(y / 10, (x - z / 4) / 15)
    assert (radius > design_radius(angle)) == (kind == "overbreak"), (kind, wall)
    assert abs(radius - rough(angle, z)) < 0.01, (kind, wall)

shutil.copy("stope/scan.obj", "stope/scan2.obj")
assert run() == report.replace("scan.obj", "scan.obj, scan2.obj")

# The lifts meet at the design's middle ring, and each closes it with a fan from a different hub.
os.remove("stope/scan2.obj")
ring = [10 * 64 + step for step in range(64)]
sides = list(zip(ring, ring[1:] + ring[:1]))
join = [(len(corners), a, b) for a, b in sides] + [(len(corners) + 1, b, a) for a, b in sides]
save("stope/design.obj", corners + [(7.5, 0, 30), (11, 3, 30)], faces + join)
assert run() == report


def drive(lengths, rings, around):
    """Returns a 4 m square drive that runs east for 5 km, as separate lengths that touch."""
    points, faces = [], []
    side = [4 * step / (around / 4) for step in range(around // 4)]
    profile = [(at, 0) for at in side] + [(4, at) for at in side]
    profile += [(4 - y, 4 - z) for y, z in profile]
    for length in range(lengths):
        first = len(points)
        for ring in range(rings + 1):
            x = 5000 * (length + ring / rings) / lengths - 2500
            points += [(x, y + 8.022, z + 5) for y, z in profile]
        last = len(points) - around
        points += [(points[first][0], 10, 7), (points[last][0], 10, 7)]
        for step in range(around):
            after = (step + 1) % around
            faces.append((last + around, first + after, first + step))
            faces.append((last + around + 1, last + step, last + after))
            for low in range(first, last, around):
                faces.append((low + step, low + after, low + around + after))
                faces.append((low + step, low + around + after, low + around + step))
    return points, faces


# A 200,000-triangle drive clips the north wall. However it's drawn, it has the report of one box.
save("stope/design.obj", corners, faces)
save("stope/prior.obj", *drive(1, 1, 4))
less = run()
_, kept, opened, _, walls, _ = less.split("\n\n")
for whole_count, *parts in zip((both, over, under), rows(kept), rows(opened)):
    left, taken = (next(int(word) for word in row if word.isdigit()) for row in parts)
    assert taken > 0 and left + taken == whole_count
assert rows(walls)[-2][:2] == ["prior", "void"]
for cut in (1, 2500, 40), (1250, 1, 40):
    save("stope/prior.obj", *drive(*cut))
    assert run() == less, cut

os.remove("stope/prior.obj")

# Each speck is around a voxel's center, and faces inward.
points, faces = tube(1000, 500, rough)
specks, speck_faces = [], []
for at in range(2000):
    x, y, z = 4.072 + at % 40 / 10, at // 40 / 10 - 0.028, 20.05
    a, b, c, d = (len(points) + 4 * at + corner for corner in range(4))
    specks += [(x + dx / 1000, y + dy / 1000, z + dx * dy / 4000) for dx in (-2, 2) for dy in (-2, 2)]
    speck_faces += [(a, c, b), (a, b, d), (b, c, d), (c, a, d)]
save("stope/scan.obj", points + specks, faces + speck_faces)
assert run() == report

save("stope/scan.obj", points, faces + [(a, c, b) for a, b, c in faces])
refusal = subprocess.run([os.environ["PROGRAM"], "stope"], capture_output=True, text=True)
assert refusal.returncode == 1 and "encloses nothing" in refusal.stderr, refusal
