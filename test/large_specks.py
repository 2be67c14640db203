#!/usr/bin/env python3
"""Putting 2,000 specks in a scan of a million triangles changes nothing."""
from stopes import design, report_on, rough_scan, save


def with_specks(points, faces):
    """Each speck is around a voxel's center, and faces inward."""
    specks, speck_faces = [], []
    for at in range(2000):
        x, y, z = 4.072 + at % 40 / 10, at // 40 / 10 - 0.028, 20.05
        a, b, c, d = (len(points) + 4 * at + corner for corner in range(4))
        specks += [(x + dx / 1000, y + dy / 1000, z + dx * dy / 4000) for dx in (-2, 2) for dy in (-2, 2)]
        speck_faces += [(a, c, b), (a, b, d), (b, c, d), (c, a, d)]
    return points + specks, faces + speck_faces


scan = rough_scan()
save("clean/design.obj", *design())
save("clean/scan.obj", *scan)
save("specked/design.obj", *design())
save("specked/scan.obj", *with_specks(*scan))
assert report_on("specked") == report_on("clean")
