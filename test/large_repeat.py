#!/usr/bin/env python3
"""Giving a scan of a million triangles a second time changes nothing."""
import shutil

from stopes import design, report_on, rough_scan, save

save("once/design.obj", *design())
save("once/scan.obj", *rough_scan())
shutil.copytree("once", "twice")
shutil.copy("twice/scan.obj", "twice/scan2.obj")
assert report_on("twice", "design.obj against scan.obj, scan2.obj") == report_on("once")
