#!/usr/bin/env python3
"""Runs the built program on a raise of 720 sides, whole and then in two lifts with a crack between."""
import math
import os

from stopes import report_on, rows


def save_raise(path, radius, sides, lifts):
    """Writes an upright raise around the origin, with fans for the ends of its lifts."""
    angles = [2 * math.pi * side / sides for side in range(sides)]
    plan = [f"{radius * math.cos(angle):.3f} {radius * math.sin(angle):.3f}" for angle in angles]
    low, high = -2 * sides, -sides
    with open(path, "w") as file:
        for ends in lifts:
            file.writelines(f"v {corner} {z}\n" for z in ends for corner in plan)
            for side in range(sides):
                after = (side + 1) % sides
                file.write(f"f {low + side} {low + after} {high + after}\n")
                file.write(f"f {low + side} {high + after} {high + side}\n")
                if 0 < side < after:
                    file.write(f"f {low} {low + after} {low + side}\n")
                    file.write(f"f {high} {high + side} {high + after}\n")


os.mkdir("raise")
save_raise("raise/scan.obj", 1.3, 60, [(0, 20)])
save_raise("raise/design.obj", 1, 720, [(0, 20)])
whole = report_on("raise")
save_raise("raise/design.obj", 1, 720, [(0, 10), (10.001, 20)])
assert report_on("raise") == whole

walls, spots = map(rows, whole.split("\n\n")[-2:])
assert [row[1] for row in walls] == 8 * ["5.600"] + ["44.800"], walls
assert spots[0][2] == "0.348", spots
