# Voxel Stope Solid

This command is for the surveyors of an underground mine. It compares the scan of each blasted stope
with its design. It reports overbreak, which is rock that was broken outside the design, and underbreak,
which is rock that was left inside it. Both are given by level and by wall, with the thickest spots.

## Measuring a stope

Build the program with `stet build`, which needs a C compiler. That writes tmp/main, and beside it the
folder main.foreign, which has to stay with it. Then give it a folder for each stope. The examples here
all run from the top of this project.

    $ tmp/main example
    Stope example: design.obj against scan.obj
    Grid: 110 x 200 x 150 voxels of 100 mm, from (4995.000, 12000.000, 940.000)

    Class            Voxels         Volume mm3  Volume m3  Of design
    inside both   1,711,600  1,711,600,000,000  1,711.600      95.1%
    overbreak       188,320    188,320,000,000    188.320      10.5%
    underbreak       88,400     88,400,000,000     88.400       4.9%
    outside both  1,311,680  1,311,680,000,000  1,311.680
    whole grid    3,300,000  3,300,000,000,000  3,300.000

    Level               Overbreak m3  Underbreak m3
    950.000 to 955.000        62.788         17.760
    945.000 to 950.000        85.599         38.352
    940.000 to 945.000        39.933         32.288
    total                    188.320         88.400

    Wall   Overbreak m3  Underbreak m3
    east        188.320          0.000
    west          0.000         88.400
    total       188.320         88.400

    Thickest spot     Thickness m   Easting   Northing  Elevation
    overbreak, east         1.758  5004.450  12011.850    950.050
    underbreak, west        0.809  4999.450  12007.750    944.050

The program lays a grid of voxels over the design and the scans, and a voxel is inside a solid if its
center is. So a smaller voxel follows the meshes more closely. Volumes are exact for the voxels, in
cubic meters too, while percentages, spots and tonnes are rounded. Breakage counts against the nearest
face of the design. The walls are named by the compass, along with the back and the floor.

The program exits with 1 if a stope couldn't be measured, after it has reported the others. It exits
with 2 for a wrong command line, and with 3 if its output was lost.

### Options

| Option | Meaning | Default |
|-|-|-|
| `--voxel MM` | The side of a voxel, in whole millimeters | 100 |
| `--level-height M` | The height of a level, in meters | 5 |
| `--datum M` | The elevation of any one level's floor, in meters | 0 |
| `--prior FILE` | A void that was open before the blast, for every stope. It may be repeated | none |
| `--density T` | The ore's density in t/m3, for every stope. It adds tonnes to the report | none |
| `--waste-density T` | The waste's density in t/m3. It needs `--density` | the ore's |

This example uses smaller voxels, and levels that are 7.5 m high with a floor at 940 m.

    $ tmp/main --voxel 50 --level-height 7.5 --datum 940 example
    ...
    Level               Overbreak m3  Underbreak m3
    947.500 to 955.000    107.221875      34.172000
    940.000 to 947.500     78.608125      51.678000
    total                 185.830000      85.850000
    ...

### A stope's files

A stope's folder holds one `design*.obj` or `design*.stl`, and one or more `scan*.obj` or `scan*.stl`.
Several scans add up to one void. A `scan*` that ends in .ply, .dxf, .dwg, .dtm or .00t stops its
stope, unless a converted .obj or .stl of the same name is beside it. Letter case doesn't matter. The
folder may also hold prior files, which the next section describes. Any other file is ignored, and the
report's first line lists those that were used.

Each file is a closed, one-sided triangle mesh in meters, with x east, y north and z up. STL may be text
or binary. A file may hold several shells, each of which is closed by itself.

- A design may be drawn as lifts or panels that touch or overlap. Its walls are those of the one solid
  that they make together, even if rounding has left a crack of up to 2 mm at a join.
- A shell that's inside the others, and faces the other way, is a pillar. Pillars may overlap, and may
  run through a crack.
- Some exporters write each face both ways. Such a surface is closed even with a hole, but it encloses
  nothing, so its file is refused.
- A speck or a flat sliver that's clear of the real shells is passed over.

[Limits](#limits) lists the files that may be refused or misread, and NOTES.md has the exact rules.

## Drives and voids that were already open

A scanner sees every opening that joins the stope. To leave those out, put their as-builts in the
stope's folder as `prior*.obj` or `prior*.stl`, or give a level's to every stope with `--prior`.

    $ tmp/main --prior example/drive-940.obj example
    Stope example: design.obj against scan.obj, less example/drive-940.obj
    ...
    Already open   Voxels       Volume mm3  Volume m3
    inside both   316,400  316,400,000,000    316.400
    overbreak       3,406    3,406,000,000      3.406
    underbreak          0                0      0.000
    total         319,806  319,806,000,000    319.806
    ...
    Wall        Overbreak m3  Underbreak m3
    east             173.706          0.000
    west               0.000         88.400
    prior void        11.208          0.000
    total            184.914         88.400
    ...

Together these files make the stope's prior void. They follow the rules for scans, and one that's
missing or refused stops each stope that it's given for. They don't change the grid, and may run off it
or miss it.

A voxel whose center is in the prior void is outside both, whether or not the scanner saw it. The table
"Already open" says how much was taken out of each class. Levels, walls, spots and "Of design" go by
what's left, and a stope is refused if none of its design is.

Drives slough too. Overbreak that's more than 2 mm nearer to the prior void than to the design goes to
the wall `prior void`, and its thickness is measured from that void, even from a part that's off the
grid. All other breakage goes by the design as drawn.

## Tonnes

With a density, the level and wall tables give tonnes too. Overbreak is weighed as waste, on the
`prior void` wall as well, and underbreak as ore. A density is more than 0 and at most 25, with at most
three decimal places.

    $ tmp/main --density 3.4 --waste-density 2.7 example
    ...
    Density: ore 3.400 t/m3, waste 2.700 t/m3
    ...
    Level               Overbreak m3  Underbreak m3  Overbreak t  Underbreak t
    950.000 to 955.000        62.788         17.760          169            60
    945.000 to 950.000        85.599         38.352          231           131
    940.000 to 945.000        39.933         32.288          108           110
    total                    188.320         88.400          508           301
    ...

Tonnes are the volume times the density, to the nearest whole tonne, and a half goes up. But the rows
always add up to their total, so **where the nearest tonnes wouldn't, the rows that are nearest to a
half are rounded the other way.** Above, 169.53 t is given as 169, and 130.40 t as 131. A total is
always the nearest, and no figure is as much as a tonne out.

## Limits

Many of these give a wrong figure with no warning, so it's worth checking a new source of files against
them.

### Files

- **Files are picked by name alone.** A `scan2.las` or `scan2.e57` is passed over, so its rock is
  underbreak, and so is a scan in a subfolder. A `design_v2.dxf` is passed over for an older
  `design.obj`, and `priority_zone.obj` is taken as a prior void. Convert, move or rename such files,
  and check the list on the report's first line.
- **A link that leads out of the stope's folder gets the stope refused,** with "access is denied" and
  some advice that's meant for a programmer. Copy the file in, or give an as-built by `--prior`, which
  follows links.
- **STL may not keep enough digits for UTM.** Binary STL keeps seven, so it's refused if any coordinate
  is more than 100,000 m from zero. Text STL is only safe if it keeps its digits. A northing that's
  written as `7.012345e+06` isn't refused, and can put a wall half a meter out. Export OBJ or text STL,
  and see that it has three decimal places.

### Lifts, joins and cracks

- **A gap of more than 2 mm has walls.** Rounding a tilted join can add up to 2 mm to any gap that was
  drawn, so draw lifts to touch.
- **A warped join can leave a wall between two lifts,** if each cuts it along a different diagonal. One
  corner that's 20 mm low is enough. Make the join flat, give both lifts the same triangles there, or
  overlap them.
- **A face that's the wrong way round at a join gets the file refused,** if the lifts share their
  corners there. Elsewhere it would be mended. Turn the face over, near the edge that the refusal
  names.
- **Figures aren't exact within about a centimeter of a crack.** A voxel there may get a neighboring
  wall, or a depth that's a few millimeters out. Draw the design as one shell if that matters.
- **A crack between two scans can give a thick spot.** A layer of voxels whose centers are in it is
  underbreak, as thick as it's far from a wall. Let the scans overlap.

### Pillars

- **A pillar that sticks out, or crosses a gap of more than 2 mm, gets the file refused** if it has a
  voxel's center there. Rounding usually does that to a pillar that runs from floor to back in a tilted
  design. Cut the pillar out of the design in your planning tool, and export one shell.
- **A pillar that stops just short of a wall leaves a skin that counts as a wall,** and rounding can
  leave one where a tilted pillar was drawn flush. That moves breakage between walls, and makes spots
  thinner. Cut the pillar out of the design, or if neither is tilted, draw it exactly flush.
- **A pillar is lost where two shells overlap around it,** since it takes away only one of them. Draw
  those shells so that they only touch, or as one, or write the pillar once for each.
- **A pillar that's larger than each of the lifts around it is misread,** since the largest shell says
  which way is out. A design or a scan is then refused. A prior file isn't always, and its slough may go
  to the design's walls. Join the lifts into one shell, or cut the pillar into pieces that are each
  smaller than the largest lift.
- **A pillar that faces outward is taken as part of the void,** so if it was left standing, it's
  underbreak. Turn it to face inward.
- **In a prior file, a crosscut that's inside out can be taken for a pillar,** if all of it that's on
  the grid is inside a drive. That part of the drive then counts as overbreak. Turn the crosscut to
  face outward, or put it in a file of its own.

### Shells that share an edge or cross themselves

- **Shells that share an edge are only sure to be told apart if they're written one after another.** If
  their triangles are mixed, the file may be refused, or they may be taken as one shell. A part that's
  inside out then cancels any rock that it overlaps, and where two such parts overlap, as pillars may,
  the rock counts as inside. A two-sided part looks like a join, and may be left out. Export each solid
  as an object of its own, and don't sort the triangles.
- **A shell that runs through itself isn't mended.** Where a scan's walls cross, the part that's inside
  out counts as broken. A design's buried faces may count as walls. Repair the mesh before you export
  it.

### Two-sided surfaces and slivers

- **A two-sided surface that's rough all over may be measured as nearly empty.** A quad whose back has
  the other diagonal is a solid if a corner is more than about 12 mm out of its plane. Export one side
  only, and suspect this if a stope is nearly all underbreak.
- **A sliver that touches a real shell is a wall wherever it sticks out.** Move it clear, or delete it.
- **Slivers that share a corner are refused if they aren't flat together,** unless they're thin lifts
  and panels that are each drawn as a solid. Delete them, near the corner that the refusal names.
- **What's thin and what's flat both go by the voxel.** At `--voxel 20`, a 1 mm plate is a real shell.
  Delete slivers before you measure with voxels that fine.

### Prior voids

- **A wall that fails more than halfway to a drive shares its overbreak with it,** since only distance
  decides. A 4 m slab is given as 2 m on its wall and 2 m on `prior void`. Read those two rows together.
- **A prior file may reach up to 10 km beyond the grid along each axis,** and is refused past that. Clip
  a longer one.

### Size and time

A 28,000 m3 stope with a million-triangle scan takes about 4 seconds at 100 mm. An as-built that's 5 km
long, of 200,000 triangles, adds 1 to 5 seconds.

- **A grid may be 2 km across, and takes two bits a voxel.** The time grows with the number of voxels of
  breakage. Use a larger `--voxel` if a stope is slow or doesn't fit, and split one that's wider.
- **A detailed design is slow.** A million triangles take about half a minute, or more if they're in
  lifts. Simplify the design.
- **Long, thin triangles are slow.** A leaning design of 4,000 that each run its whole height takes a
  minute and a half. An as-built can add a minute or more if tens of thousands run its whole length.
  Draw the outline with fewer points, or divide the triangles along their length.
- **A crack between two fans of triangles is slow.** With 500 on each side it takes about 12 seconds,
  and with 1,000 it takes minutes. Draw the design as one shell.
- **A million triangles whose shells nearly cancel can take a minute or two to refuse.** Export one side
  only.

## How sure it is

The grid is kept by the C module in c/, which uses only C's standard library and runs in a sandbox.
Nothing is proved about the C.

### Proved

The proofs are about what C is given, and what's done with its answers. They don't cover reading the
command line, finding and parsing the files, or printing the report, which are only tested.

- A coordinate within a billion meters of zero is accepted, and goes to the nearest millimeter, give
  or take a micrometer. Binary STL's limit of 100,000 m is only tested.
- A mesh counts as closed just when it isn't empty, and every side of a triangle meets another that
  runs the other way. If a side meets no other, as at the rim of a hole, the mesh is refused.
  **A surface whose faces are each written twice, once each way, counts as closed even with a hole.**
  Refusing it is only tested.
- The mesh that's measured has the triangles that were read, though some may be turned over. Which are
  turned, which shells are pillars, are passed over or are refused, and whether their order matters,
  are only tested.
- The grid is the smallest that holds the design and the scans, with its voxels' faces on multiples of
  their size. A stope is only refused as too wide if no such grid is within the limit. That the limit
  is 2 km is only tested.
- Giving a scan again, or the scans in another order, doesn't change the grid's place or size.
- No scan or prior file is left out, whether it's in the folder or given by `--prior`. C is given the
  design and each of those files once, with every triangle in its place, and with the marks for
  pillars and for what's passed over. Telling which files are OBJ or STL, ignoring the others and
  refusing other formats are only tested.
- A prior file doesn't change the grid's place or size. It's refused as too far just when it has a
  corner more than 10 km beyond the grid.
- The volume of a number of voxels is that number times the cube of the voxel's side.
- A report's counts and walls are the ones that C gave. Each layer of voxels goes to the one level that
  its center is in, and there are no other levels.
- Each wall with overbreak has one spot for it, and likewise for underbreak. The spot is at the voxel
  that C named, and its thickness is C's depth plus half a voxel, to the nearest millimeter. The
  thickest of each kind come first.
- A total in tonnes is the nearest to its volume times its density, and a half goes up. The rows add up
  to it, and each is less than a tonne from its own exact weight. If the rows' nearest tonnes add up to
  the total, those are the ones given. Which rows are rounded the other way if not is only tested, and
  so is giving each column the right volumes and density.

### Checked on every run

If one of these fails, the program stops with exit code 101, and doesn't print that report.

- The four counts from C aren't negative, and add up to the grid's size.
- C gives figures for just as many layers as the grid has, and for all eleven walls. None is negative.
- A prior void adds nothing to inside both, overbreak or underbreak.
- The layers add up to the stope's totals, and so do the walls.
- Each thickest spot is in the grid, and its depth isn't negative.

The tests spoil C's answers to see these checks stop them, except for a negative count or depth on a
wall. Given the checks, it's proved that a report's levels and walls add up to its totals. It's also
proved that for inside both, overbreak and underbreak, the count plus what's already open is C's count
from before the prior void was taken out.

### Only tested

- Tests check which class, layer and wall each voxel gets, and which is the deepest. C is compared with
  a slow model on generated solids, in grids of up to 268 voxels along any one side. Single spots are
  tried out to the two millionth voxel. A million-triangle scan's volumes, levels and spots are
  compared with its meshes' own.
- They check that a design has the walls and spots of the whole, however it's cut. Generated boxes,
  pillars and slanted cuts are compared with the model, which is given the whole's surface. Where there
  are cracks, depths are held to 3 mm of the whole's, and a voxel that's nearly tied may go either way.
  Cracked raises with triangles down to 2 mm wide are compared exactly with the whole, on voxels whose
  centers are over 12 mm from the crack.
- They check which surfaces enclose nothing. Generated two-sided surfaces are refused at any tilt,
  alone or among good shells, and voids that their pillars nearly fill are tried on both sides of the
  limits. Generated specks and slivers leave the report as it was, and generated pillars cross cracks
  and wider gaps.
- They check which voxels a prior void takes out, which overbreak goes to it, and that a repeated or
  reordered prior file changes nothing. Generated solids, pillars and reversed shells are compared with
  the model, on the grid and up to 10 km off it. A 5 km drive of 200,000 triangles is compared with the
  same drive drawn as one box.
- They check that a repeated scan changes none of C's answers. It's tried on generated solids up to 400
  voxels long, on a grid that has already been counted, hundreds of times over, and on the large scan.
- They cover reading the command line and the files, naming walls, and refusing a grid that doesn't fit
  in memory.
- They check that a density changes no count, volume or spot. Generated stopes are printed with and
  without one.
- They read the printed report's tables back, and add them up. A script runs this page's examples.
