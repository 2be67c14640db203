# Notes

## Open questions about the spec

- **What is a wall?** The spec doesn't say. Here it's the part of the design that faces one of the
  eight compass points, or the back, or the floor. Nothing is called a hangingwall or a footwall,
  since the meshes don't say which way the ore dips.
- **Which wall does a voxel count against, and how thick is it there?** Here it's the nearest face
  of the design, and the distance from it. So a tall block left at the top of a narrow stope counts
  mostly against the side walls, and is about half the stope's width thick.
- **What is a level?** Here it's a band of elevation of a fixed height.
- **What does a second, different scan do?** Here it adds to the first, as when a stope is scanned
  from two drives: rock is broken if any scan says so. A later scan doesn't replace an earlier one.

## Rules that must always hold

1. Every voxel in a stope's grid is counted exactly once, as inside both, overbreak, underbreak or
   outside both. The four counts add up to the grid's size.
2. A voxel is inside a solid just when its center is, and no part of a solid is left off the grid.
3. A volume is a count of voxels times the voxel's volume in whole cubic millimeters. It's never
   rounded.
4. The levels add up to the stope's totals, and so do the walls.
5. Feeding the same scan twice changes nothing.
6. A mesh with a hole in it is refused, and never measured.
