"""Helpers for the scripts here. They run the built program, and draw the large stope."""
import math
import os
import subprocess

ORIGIN = (512_345.678, 7_012_345.678, -412.3)
DESIGN_SIDES, DESIGN_BANDS = 64, 20


def tube(around, up, radius_at):
    """Returns a leaning, capped solid that's 60 m high and about 30 m by 20 m."""
    points = []
    for ring in range(up + 1):
        z = 60 * ring / up
        for step in range(around):
            angle = 2 * math.pi * step / around
            radius = radius_at(angle, z)
            points.append((15 * radius * math.cos(angle) + z / 4, 10 * radius * math.sin(angle), z))
    points += [(0, 0, 0), (15, 0, 60)]
    faces = []
    for step in range(around):
        after = (step + 1) % around
        faces.append((len(points) - 2, after, step))
        faces.append((len(points) - 1, up * around + step, up * around + after))
        for low in range(0, up * around, around):
            faces.append((low + step, low + after, low + around + after))
            faces.append((low + step, low + around + after, low + around + step))
    return points, faces


def rough(angle, z):
    return 1.02 + 0.1 * math.sin(3 * angle) * math.sin(z / 5) + 0.01 * math.sin(61 * angle + 5 * z)


def design():
    return tube(DESIGN_SIDES, DESIGN_BANDS, lambda angle, z: 1)


def rough_scan():
    """Returns a scan of a million triangles, which wanders in and out of the design."""
    return tube(1000, 500, rough)


def save(path, points, faces):
    """Writes a mesh at UTM coordinates, and makes its folder."""
    os.makedirs(os.path.dirname(path), exist_ok=True)
    with open(path, "w") as file:
        for x, y, z in points:
            file.write(f"v {x + ORIGIN[0]:.3f} {y + ORIGIN[1]:.3f} {z + ORIGIN[2]:.3f}\n")
        file.writelines(f"f {a + 1} {b + 1} {c + 1}\n" for a, b, c in faces)


def run(*arguments):
    return subprocess.run([os.environ["PROGRAM"], *arguments], capture_output=True, text=True)


def report_on(folder, files="design.obj against scan.obj"):
    """Checks that the report's first line names the folder and those files, and returns the rest."""
    result = run(folder)
    assert result.returncode == 0, result
    heading, rest = result.stdout.split("\n", 1)
    assert heading == f"Stope {folder}: {files}", heading
    return rest


def rows(table):
    return [line.replace(",", "").split() for line in table.splitlines()[1:]]


def voxel_counts(table):
    return [next(int(word) for word in row if word.isdigit()) for row in rows(table)]
