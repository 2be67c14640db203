# Voxel Stope Solid

Compares each scanned stope with its design, and reports overbreak (rock broken outside the design)
and underbreak (rock left inside it) by level and by wall, with the thickest spots.

Build it with `stet build`, which needs a C compiler. That writes tmp/main, and beside it the folder
main.foreign, which has to stay with it.

    $ tmp/main example
    Stope example: design.obj against scan.obj
    Grid: 110 x 200 x 150 voxels of 100 mm, from (4995.000, 12000.000, 940.000)

    Class            Voxels         Volume mm3  Volume m3  Of design
    inside both   1,711,600  1,711,600,000,000  1,711.600      95.1%
    overbreak       188,320    188,320,000,000    188.320      10.5%
    underbreak       88,400     88,400,000,000     88.400       4.9%
    outside both  1,311,680  1,311,680,000,000  1,311.680
    whole grid    3,300,000  3,300,000,000,000  3,300.000

    Level               Overbreak m3  Underbreak m3
    950.000 to 955.000        62.788         17.760
    945.000 to 950.000        85.599         38.352
    940.000 to 945.000        39.933         32.288
    total                    188.320         88.400

    Wall   Overbreak m3  Underbreak m3
    east        188.320          0.000
    west          0.000         88.400
    total       188.320         88.400

    Thickest spot     Thickness m   Easting   Northing  Elevation
    overbreak, east         1.758  5004.450  12011.850    950.050
    underbreak, west        0.809  4999.450  12007.750    944.050

## Running it

Name a folder for each stope. It holds one `design*.obj` or `design*.stl`, and one or more
`scan*.obj` or `scan*.stl`. Several scans add up to one void. A `scan*` that ends in .ply, .dxf, .dwg,
.dtm or .00t stops its stope, unless a converted .obj or .stl of the same name is beside it. Letter
case doesn't matter. The folder may hold prior files too (see below). Any other file is ignored, and
the report's first line lists those that were used.

Each file is a closed, one-sided triangle mesh in meters, with x east, y north and z up. STL may be
text or binary, but binary STL keeps only seven digits, so it's refused if any coordinate is more than
100,000 m from zero. Use OBJ or text STL for UTM.

A file may hold several shells. One that faces the other way, inside the rest, is a pillar, and
pillars may overlap. Shells that share only corners may be written in any order. Those that share an
edge are only sure to be told apart if they're written one after another. Otherwise the file may be
refused, or they may be taken as one shell. A part that's inside out then cancels any rock that it
overlaps, and where two such parts overlap, as pillars may, the rock counts as inside.

Pillars have two limits:
- Each pillar takes away one shell, so it doesn't hold where two of the file's other shells overlap
  around it. Draw those shells so that they only touch, or as one, or write the pillar once for each.
- The largest shell says which way is out. If a pillar is larger than each of the lifts around it, the
  lifts are taken to face the wrong way, and the file is refused. Join the lifts into one shell, or cut
  the pillar into pieces that are each smaller than the largest lift.

A design may be drawn as lifts or panels that touch or overlap. Its walls are those of the one solid
that they make together, even if rounding has left a crack of up to 2 mm at a join, and however finely
their faces are divided. Only a voxel within about a centimeter of a crack may get a neighboring wall,
or a depth that's a few millimeters out.

A pillar may run through such a crack, in any file. One that crosses a wider gap, or sticks out, gets
the file refused if it has a voxel's center there. Rounding a tilted join can add up to 2 mm to any gap
that was drawn, so draw lifts to touch.

    tmp/main --voxel 50 --level-height 7.5 --datum 940 example

| Option | Meaning | Default |
|-|-|-|
| `--voxel MM` | The side of a voxel, in whole millimeters | 100 |
| `--level-height M` | The height of a level, in meters | 5 |
| `--datum M` | The elevation of any one level's floor, in meters | 0 |
| `--prior FILE` | A void that was open before the blast, for every stope. It may be repeated | none |
| `--density T` | The ore's density in t/m3, for every stope. It adds tonnes to the report | none |
| `--waste-density T` | The waste's density in t/m3. It needs `--density` | the ore's |

A voxel is inside a solid if its center is, so a smaller voxel follows the meshes more closely.
Volumes are exact for the voxels, in cubic meters too. Percentages, spots and tonnes are rounded.
Breakage counts against the nearest face of the design, and walls are named by the compass, along with
the back and the floor. NOTES.md has the fine points.

A grid may be 2 km across, and takes two bits a voxel. A 28,000 m3 stope with a million-triangle scan
takes about 4 seconds at 100 mm. The time grows with the number of voxels of breakage, and with the
design's detail: a million-triangle design takes about half a minute, or more if it's in lifts. A
crack between two fans of hundreds of triangles is slow: 500 on each side take about 12 seconds, and
1,000 take minutes.

It exits with 1 if a stope couldn't be measured, after reporting the others, with 2 for a wrong
command line, and with 3 if its output was lost.

## Two-sided surfaces, specks and slivers

Some exporters write each face both ways. Such a surface is closed even with a hole, but it holds no
rock, so it has to be refused. A surface **encloses nothing** if its average thickness is under 2 mm,
and also under a fiftieth of a voxel. That's twice its volume, less its pillars, over its area.

- Such a surface gets its file refused, even if it's one part of a file and touches a good shell.
- But a speck or a flat sliver beside a real shell is passed over, whichever way it faces and wherever
  it is. It's no wall, and holds and takes away no voxel, though the grid is still laid around it. Flat
  means that every corner is less than half a voxel from the plane of the largest triangle.
- One that touches a real shell's surface is a thin lift, and counts as part of that solid. So does one
  with only a crack on each side. Thin lifts and panels may meet at an angle.

These rules have limits:
- A sliver that touches is a wall wherever it sticks out. Move it clear, or delete it.
- A two-sided part that shares an edge with a good shell is only sure to be refused if they're written
  one after another. If their triangles are mixed, it looks like a join, and may be left out.
- A two-sided quad whose back has the other diagonal is a solid if a corner is more than about 12 mm out
  of its plane. A surface that's that rough all over may be measured as nearly empty.
- What's thin and what's flat both go by the voxel. At `--voxel 20`, a 1 mm plate is a real shell.
- Slivers that share a corner are one surface. Unless they're thin lifts and panels, each drawn as a
  solid, they're refused if they aren't flat together.
- A million triangles whose shells nearly cancel can take a minute or two to refuse.

## Drives and voids that were already open

A scanner sees every opening that joins the stope. To leave those out, put their as-builts in the
stope's folder as `prior*.obj` or `prior*.stl`, or give a level's to every stope:

    tmp/main --prior levels/940.obj --prior levels/965.obj 940-12 940-13

Together they make the stope's prior void. They follow the rules for scans, and one that's missing or
refused stops each stope that it's given for. They don't change the grid. They may miss it, or reach up
to 10 km beyond it along each axis, but no further.

A voxel whose center is in the prior void is outside both, whether or not the scanner saw it. Levels,
walls, spots and "Of design" go by what's left, and a stope is refused if none of its design is. The
report's first line names the prior files, and a table says how much was taken out of each class:

    Already open  Voxels       Volume mm3  Volume m3
    inside both      800  100,000,000,000    100.000
    overbreak          0                0      0.000
    underbreak     1,120  140,000,000,000    140.000
    total          1,920  240,000,000,000    240.000

Drives slough too. Overbreak that's more than 2 mm nearer to the prior void than to the design goes to
the wall `prior void`, and its thickness is measured from that void, even from a part that's off the
grid. All other breakage goes by the design as drawn. Only distance decides, so **a wall that fails
more than halfway to a drive shares its overbreak with it,** and its own spot stops at about halfway.

An as-built that's 5 km long, of 200,000 triangles, adds 1 to 5 seconds at 100 mm. It can add a minute
or more if tens of thousands of its triangles each run its whole length.

## Tonnes

With a density, the level and wall tables give tonnes too. Overbreak is weighed as waste, on the
`prior void` wall as well, and underbreak as ore. A density is more than 0 and at most 25, with at most
three decimal places.

    $ tmp/main --density 3.4 --waste-density 2.7 example
    ...
    Density: ore 3.400 t/m3, waste 2.700 t/m3
    ...
    Level               Overbreak m3  Underbreak m3  Overbreak t  Underbreak t
    950.000 to 955.000        62.788         17.760          169            60
    945.000 to 950.000        85.599         38.352          231           131
    940.000 to 945.000        39.933         32.288          108           110
    total                    188.320         88.400          508           301

Tonnes are the volume times the density, to the nearest whole tonne, and a half goes up. But the rows
always add up to their total, so **where the nearest tonnes wouldn't, the rows that are nearest to a
half are rounded the other way.** Above, 169.53 t is given as 169, and 130.40 t as 131. A total is
always the nearest, and no figure is as much as a tonne out.

## How sure it is

The grid is kept by the C module in c/, which uses only C's standard library and runs in a sandbox.
Nothing is proved about the C.

**Proved**

The proofs are about what C is given, and what's done with its answers. They don't cover reading the
command line, finding and parsing the files, or printing the report, which are only tested.

- A coordinate within a billion meters of zero is accepted, and goes to the nearest millimeter, give
  or take a micrometer. Binary STL's limit of 100,000 m is only tested.
- A mesh counts as closed just when it isn't empty, and every side of a triangle meets another that
  runs the other way. If a side meets no other, as at the rim of a hole, the mesh is refused.
  **A surface whose faces are each written twice, once each way, counts as closed even with a hole.**
  Refusing it is only tested.
- The mesh that's measured has the triangles that were read, though some may be turned over. Which are
  turned, which shells are pillars, are passed over or are refused, and whether their order matters,
  are only tested.
- The grid is the smallest that holds the design and the scans, with its voxels' faces on multiples of
  their size. A stope is only refused as too wide if no such grid is within the limit. That the limit
  is 2 km is only tested.
- Giving a scan again, or the scans in another order, doesn't change the grid's place or size.
- No scan or prior file is left out, whether it's in the folder or given by `--prior`. C is given the
  design and each of those files once, with every triangle in its place, and with the marks for
  pillars and for what's passed over. Telling which files are OBJ or STL, ignoring the others and
  refusing other formats are only tested.
- A prior file doesn't change the grid's place or size. It's refused as too far just when it has a
  corner more than 10 km beyond the grid.
- The volume of a number of voxels is that number times the cube of the voxel's side.
- A report's counts and walls are the ones that C gave. Each layer of voxels goes to the one level that
  its center is in, and there are no other levels.
- Each wall with overbreak has one spot for it, and likewise for underbreak. The spot is at the voxel
  that C named, and its thickness is C's depth plus half a voxel, to the nearest millimeter. The
  thickest of each kind come first.
- A total in tonnes is the nearest to its volume times its density, and a half goes up. The rows add up
  to it, and each is less than a tonne from its own exact weight. If the rows' nearest tonnes add up to
  the total, those are the ones given. Which rows are rounded the other way if not is only tested, and
  so is giving each column the right volumes and density.

**Checked on every run,** which stops with exit code 101 instead of printing a report that fails
- The four counts from C aren't negative, and add up to the grid's size.
- C gives figures for just as many layers as the grid has, and for all eleven walls. None is negative.
- A prior void adds nothing to inside both, overbreak or underbreak.
- The layers add up to the stope's totals, and so do the walls.
- Each thickest spot is in the grid, and its depth isn't negative.

The tests spoil C's answers to see these checks stop them, except for a negative count or depth on a
wall. Given the checks, it's proved that a report's levels and walls add up to its totals. It's also
proved that for inside both, overbreak and underbreak, the count plus what's already open is C's count
from before the prior void was taken out.

**Only tested**
- Which class, layer and wall each voxel gets, and which is the deepest. C is compared with a slow
  model on generated solids, in grids of up to 268 voxels along any one side. Single spots are tried
  out to the two millionth voxel. A million-triangle scan's volumes, levels and spots are compared
  with its meshes' own.
- That a design has the walls and spots of the whole, however it's cut. Generated boxes, pillars and
  slanted cuts are compared with the model, which is given the whole's surface. Where there are
  cracks, depths are held to 3 mm of the whole's, and a voxel that's nearly tied may go either way.
  Cracked raises with triangles down to 2 mm wide are compared exactly with the whole, on voxels whose
  centers are over 12 mm from the crack.
- Which surfaces enclose nothing. Generated two-sided surfaces are refused at any tilt, alone or among
  good shells, and voids that their pillars nearly fill are tried on both sides of the limits. Generated
  specks and slivers leave the report as it was, and generated pillars cross cracks and wider gaps.
- Which voxels a prior void takes out, which overbreak goes to it, and that a repeated or reordered
  prior file changes nothing. Generated solids, pillars and reversed shells are compared with the
  model, on the grid and up to 10 km off it. A 5 km drive of 200,000 triangles is compared with the
  same drive drawn as one box.
- That a repeated scan changes none of C's answers. It's tried on generated solids up to 400 voxels
  long, on a grid that has already been counted, hundreds of times over, and on the large scan.
- Reading the command line and the files, naming walls, and refusing a grid that doesn't fit in
  memory.
- That a density changes no count, volume or spot. Generated stopes are printed with and without one.
- Printing the report. The tests read its tables back, and add them up.
