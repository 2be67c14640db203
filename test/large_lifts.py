#!/usr/bin/env python3
"""Cutting a large design into two lifts changes nothing."""
import shutil

from stopes import DESIGN_BANDS, DESIGN_SIDES, design, report_on, rough_scan, save


def in_two_lifts(points, faces):
    """The lifts meet at the middle ring, and each closes it with a fan from a different hub."""
    ring = [DESIGN_BANDS // 2 * DESIGN_SIDES + step for step in range(DESIGN_SIDES)]
    sides = list(zip(ring, ring[1:] + ring[:1]))
    join = [(len(points), a, b) for a, b in sides] + [(len(points) + 1, b, a) for a, b in sides]
    return points + [(7.5, 0, 30), (11, 3, 30)], faces + join


save("whole/design.obj", *design())
save("lifts/design.obj", *in_two_lifts(*design()))
save("whole/scan.obj", *rough_scan())
shutil.copy("whole/scan.obj", "lifts")
assert report_on("lifts") == report_on("whole")
