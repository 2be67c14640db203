#!/usr/bin/env python3
"""A scan of a million triangles is refused if each of them is written both ways."""
from stopes import design, rough_scan, run, save

points, faces = rough_scan()
save("stope/design.obj", *design())
save("stope/scan.obj", points, faces + [(a, c, b) for a, b, c in faces])
refusal = run("stope")
assert refusal.returncode == 1 and "encloses nothing" in refusal.stderr, refusal
