# Notes

## Rules that must always hold

1. Every voxel in a stope's grid is counted exactly once, as inside both, overbreak, underbreak or
   outside both. The four counts add up to the grid's size.
2. A voxel is inside a solid just when its center is, and no part of a design or a scan is left off
   the grid. Prior files never change the grid's place or size.
3. A volume is a count of voxels times the voxel's volume in whole cubic millimeters. It's never
   rounded.
4. The levels add up to the stope's totals, and so do the walls.
5. Giving a scan or a prior file twice, or in another order, changes no figure.
6. A mesh with a hole in it is refused, and never measured.
7. Shells that share only corners get the same report, or the same refusal, in any order.
8. A wall has design on one side only. However a design is cut into solids, it has the walls and spots
   of the whole. A crack of up to 2 mm at a join draws no underbreak, and causes no thick spot,
   however finely the design's faces are divided. A wider gap has walls, even if it's only a warped join
   that leaves it. README.md's limits say where this rule falls short, as for a pillar in an overlap.
9. A prior void never adds overbreak or underbreak. For inside both, overbreak and underbreak, the
   count plus what's already open is exactly the count with no prior files.
10. A total in tonnes is the nearest to its volume times its density, and a half goes up. Its rows add
    up to it, and none is as much as a tonne from its own weight. The rows that are rounded up are those
    with the largest fractions, and of equal fractions the one that's printed first.
11. A density changes no count, volume or spot.
12. A surface encloses nothing if its average thickness is under 2 mm, and under a fiftieth of a voxel.
    It gets its file refused wherever it is, unless it's a speck, a flat sliver or a thin lift beside a
    real shell. That goes for a part that touches a good shell too, though if they share an edge, it
    need only hold where they're written one after another.
13. A speck or a flat sliver that encloses nothing, and touches no real shell, changes nothing but the
    grid's size and what's outside both, in any file. Rule 8 comes first for a lift between two cracks.

## Other rules that a user would notice

### Files and options

- Coordinates are rounded to the nearest millimeter as they're read, and a half may go either way.
  Corners that round to the same point are the same corner.
- A folder that's named like a scan or a prior file in another format, such as `scan2.dtm`, stops its
  stope too.
- A `--prior` file has to end in .obj or .stl itself. A converted copy beside it doesn't stand in.
- A density or a level's height goes by its value, so 2.7000 is taken as 2.7, and 2.7001 is refused. If
  a density is given twice, only the last is read.

### Voxels, walls and spots

- A center that's exactly on a surface goes with the side that's east of it, or failing that north,
  or else above. One that's on a level's floor belongs to that level.
- A design that holds no voxel's center is refused for that, even if it has a prior void.
- A face that dips less than 30 degrees is the back or the floor.
- Off a corner of the design, a voxel goes to the wall that it's more squarely in front of. A tie goes
  to the back, then the floor, and then clockwise from north.
- A wall with no overbreak or underbreak isn't listed.
- A spot's thickness is from its wall, which may be the prior void, to its voxel's center, plus half a
  voxel. A half millimeter goes up. If the voxel's size is odd, a spot's position is rounded down by
  half a millimeter.
- Of equally thick spots on one wall, the lowest is given, then the most southerly, and then the most
  westerly. In a tie between walls, `prior void` is listed last.
- The distance to a prior void is to what's left of it once its pillars are taken away, and is
  compared with the design's to the micrometer.

### Cracks

- A crack is a gap of up to 2 mm between faces of two solids that are parallel, to within rounding or
  about half a degree. A wider notch is a wall right into its corner. A strip of wall under 5 mm wide
  that runs into a crack is part of it. That goes by the wall's width, and not by its triangles'. Where
  triangles under about 10 mm wide carry a crack on, it may open to just under 5 mm.
- A voxel whose center is in a crack is outside the design. If it's broken, it's overbreak on the
  crack's nearer side, and about half a voxel thick.

### Shells and pillars

- Triangles that face against most of their shell are turned to agree with it, except at a join whose
  lifts share their corners. If it's half and half, the lowest triangle decides.
- Where a file's shells overlap, the rock counts once, and so it does where its pillars overlap.
- A shell that faces against the file's largest is a pillar if it's inside the shells that don't, and
  is turned to agree if it's outside them. If it has voxels both inside and outside, the file is
  refused. Of equally large shells, one that faces outward counts as the largest.
- In telling a pillar, a voxel in a crack between the other shells counts as inside them, and so does
  one in a slot that's as narrow. But a shell that's up to 2 mm thick, and has no other voxel inside
  them, is turned.
- In a prior file, only the grid's voxels say whether a reversed shell is a pillar, is turned or is
  refused, so a pillar may stick out where it's off the grid. One that holds none of those voxels is a
  pillar where it's inside the file's other shells, and void elsewhere.

### Surfaces that enclose nothing

- A surface's average thickness is twice its volume, less its pillars, over its area. That area includes
  its pillars', and rock that's in two pillars is taken away once.
- A surface is flat if every corner is less than half a voxel from the plane of its largest triangle.
  Slivers that share a corner are one surface.
- A speck or a flat sliver is a thin lift, and part of the solid, if it has a point in common with a
  real shell's surface, or has only a crack between it and that surface on both of its sides. If it
  faces against the file's largest real shell, it's part of any pillar that it touches, and otherwise
  it's turned. Thin lifts and panels may meet at an angle, so long as each is flat and has more than
  four triangles, and they average at least half a millimeter thick. A flat slab that's written both
  ways is passed over even if it touches.
