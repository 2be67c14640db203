#!/usr/bin/env python3
"""Takes a 5 km drive of 200,000 triangles out of a large stope, whose north wall it clips.

However the drive is drawn, it has the report of one box.
"""
import shutil

from stopes import design, report_on, rough_scan, rows, save, voxel_counts


def drive(lengths, rings, around):
    """Returns a 4 m square drive that runs east for 5 km, as separate lengths that touch."""
    points, faces = [], []
    side = [4 * step / (around / 4) for step in range(around // 4)]
    profile = [(at, 0) for at in side] + [(4, at) for at in side]
    profile += [(4 - y, 4 - z) for y, z in profile]
    for length in range(lengths):
        first = len(points)
        for ring in range(rings + 1):
            x = 5000 * (length + ring / rings) / lengths - 2500
            points += [(x, y + 8.022, z + 5) for y, z in profile]
        last = len(points) - around
        points += [(points[first][0], 10, 7), (points[last][0], 10, 7)]
        for step in range(around):
            after = (step + 1) % around
            faces.append((last + around, first + after, first + step))
            faces.append((last + around + 1, last + step, last + after))
            for low in range(first, last, around):
                faces.append((low + step, low + after, low + around + after))
                faces.append((low + step, low + around + after, low + around + step))
    return points, faces


def report_less(folder, prior):
    shutil.copytree("plain", folder)
    save(f"{folder}/prior.obj", *prior)
    return report_on(folder, "design.obj against scan.obj, less prior.obj")


save("plain/design.obj", *design())
save("plain/scan.obj", *rough_scan())
uncut = report_on("plain").split("\n\n")[1]

less_box = report_less("box", drive(1, 1, 4))
_, kept, opened, _, walls, _ = less_box.split("\n\n")
for whole, left, taken in zip(voxel_counts(uncut)[:3], voxel_counts(kept), voxel_counts(opened)):
    assert taken > 0 and left + taken == whole
assert rows(walls)[-2][:2] == ["prior", "void"]

assert report_less("rings", drive(1, 2500, 40)) == less_box
assert report_less("lengths", drive(1250, 1, 40)) == less_box
