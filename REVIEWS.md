# Reviews

## 2027-01-07, of 56b99a7

Four bugs, and only the first gives a wrong figure. Below, `(0,0,0)-(10,10,20)` is a box of 12
triangles between those corners, in meters, facing outward. Files are OBJ, and options are the defaults.

### What I tried

- 600 generated stopes with two scans, two prior solids, odd voxels, levels and densities, some at UTM
  coordinates, against a separate brute-force calculation. Three were refused as all prior void. In the
  rest, every level, wall, thickness and tonne agreed.
- 1,400 tilted designs in lifts and panels, against the same design drawn whole. 21 differed. The ten
  that I looked into were near ties, or had a wall within a degree of the line between two names.
- 2,500 designs and prior files of overlapping, nearly coincident and 1 mm thin solids. None crashed.
- Small OBJ and STL files cut short at every byte, written twice, and in other encodings. A dangling
  link, names that aren't UTF-8, and some 30 odd command lines. Nothing was wrong.
- A scan of 3 million triangles (11 s), a prior file of a million (12 s), and 300 stopes in one run.

### Bugs, worst first

**1. A two-sided part that touches a good shell is dropped without a word, even if it has a hole.**
- Input: the design is `(0,0,0)-(10,10,20)`. The scan is `(0,0,0)-(10,10,10)`, and then
  `(0,0,10)-(10,10,20)` without its roof, with each of its 10 triangles written once facing each way.
- Right: a refusal. Rule 6 says that a mesh with a hole is never measured, and README.md that a file is
  one-sided. It is refused if the lower box stops 1 mm short. NOTES.md only promises this of a
  "separate" surface, but lifts usually share corners.
- Seen: exit 0, with 1,000 m3 of underbreak (50%), 5 m thick. One shared corner is enough. A design
  does it too: with its whole upper lift two-sided, a perfect scan gets 1,000 m3 of overbreak.

**2. A design is refused if a pillar runs through a crack between two lifts.**
- Input: the design is `(0,0,0)-(10,10,10.05)`, `(0,0,10.051)-(10,10,20)` and the pillar
  `(3,3,5)-(7,7,15)`, facing inward. The scan is `(0,0,0)-(10,10,20)` with the same pillar.
- Right: a report with no underbreak. By rule 8 and README.md, lifts with a crack of up to 2 mm are one
  solid, and the pillar is well inside it. README.md's two limits on pillars don't cover this, and it
  advises drawing lifts so that they only touch.
- Seen: exit 1, "a shell is partly inside others that face the opposite way". It's measured without the
  pillar, without the crack, or with `--voxel 200`. Rounding alone does it: of 60 tilts of two stepped
  lifts that touch exactly, with a pillar through the join, 10 were refused.

**3. Lifts that share their corners are refused if a face at the join is the wrong way round.**
- Input: the design is `(0,0,0)-(10,10,10)` and then `(0,0,10)-(10,10,20)`, with the two triangles of
  the upper one's floor facing up. The scan is `(0,0,0)-(10,10,20)`.
- Right: "the scan matches the design". NOTES.md says that triangles that face against most of their
  shell are turned, and README.md that shells written one after another are told apart.
- Seen: exit 1, "its triangles disagree about which side is out". It's mended if the lifts are 1 mm
  apart, or if the wrong triangle is in a wall.

**4. A design of 4,000 long triangles takes a minute and a half.**
- Input: the design is an ellipse of 20 by 30 m, drawn with 1,000 points, and joined to a copy that's
  60 m up, 30 m east and 15 m north. Its ends are fans. The scan is the same with 60 points, and 1 m
  wider all round. That's 28,278 m3, with 4,837 m3 of overbreak, and no joins.
- Right: seconds. README.md gives 4 s for a stope of this size, and half a minute for a design of a
  million triangles.
- Seen: 92 s, or 36 s with 360 points and 8 s with 60. The same surface in 122,000 shorter triangles
  gives the same report in 36 s. A tilted cylinder of 1,000 sides took 140 s, with other runs beside it.

### For the owner to decide

README.md or NOTES.md allows each of these, but they could hurt. All but the first exit with 0.

- **A pillar that runs from the floor to the back is usually refused once the design is tilted,** as
  rounding makes it stick out: 47 of 60 tilts.
- **A pillar that stops 1 mm short of a wall leaves a skin that counts as a wall.** Take the design
  `(0,0,0)-(10,10,20)` with the pillar `(6,2,2)-(9.999,8,18)`, and the scan `(0,0,0)-(11,10,20)`. It
  gets 118 m3 on the west wall, and a thickest spot of 2.000 m. Flush, it gets none, and 3.149 m.
- **A pillar is lost where two lifts overlap.** With a 2 x 2 m pillar through a 4 m overlap, a perfect
  scan gets 16 m3 of underbreak, 2 m thick. Rule 8 says otherwise.
- **An inside-out shell that shares an edge cancels rock if the triangles are shuffled.** The scan
  `(0,0,0)-(10,10,20)` with `(0,0,0)-(15,10,10)` inside out is refused in order. Shuffled, it leaves
  1,000 m3 of underbreak in the first box.
- **An inside-out crosscut in a prior file can be taken for a pillar.** Take the design
  `(0,0,0)-(10,10,20)`, the scan `(0,0,0)-(15,10,20)` and the drive `(10,-200,0)-(15,200,4)`. Adding
  `(11,2,0)-(60,6,4)` inside out turns 64 m3 of the drive into overbreak.
- **Two scans with a 1 mm crack between them can give a thick spot.** Parted at 10.050 m, the halves of
  a perfect 10 m wide scan leave 10 m3 of underbreak, 5 m thick.
- **A wall that fails through to a drive shows half its thickness.** A 4 m slab is given as 2 m on the
  east wall and 2 m on `prior void`.
- **Files are picked by name alone.** `scan2.las` and `scan2.e57` are passed over, so their rock is
  underbreak. `priority_zone.obj` is taken as a prior void. Only the report's first line shows it.
- **Text STL may keep only seven digits too,** as in `7.012345e+06`, and README.md recommends it for
  UTM. A perfect 240 m3 stope then gets 16 m3 each of overbreak and underbreak.

## 2027-01-07, second review, of cf996c8

The code is as it was for the review above, so its bugs stand. Here are five more, and the first four
give a wrong report with exit 0. Boxes, files and options are as above. A quad `a b c d` is the triangles
`a b c` and `a c d`. A two-sided quad is followed by `d c b a`, so its back has the other diagonal, as
when an exporter reverses a face and then cuts it into triangles.

### What I tried

- Two-sided quads, slivers, specks, finely divided walls, warped joins and a scan that crosses itself.
- 600 designs and 400 prior files of up to seven touching or overlapping boxes, turned or tilted, and a
  third of them inside out. Each was compared with the same solid drawn as one surface. No wall differed
  by more than 1.5 m3, and no thickest spot by more than a half voxel, at `--voxel 200`.
- Tilted lifts in binary STL against OBJ. No wall's underbreak moved by 5 m3 at up to 50,000 m from
  zero. At 90,000 m it did in 2 of 60 tilts.
- 16 large, awkward files, such as 12,000 touching cubes, a shell written twice, overlapping as-builts,
  1,600 pillars and a spiral decline. None crashed, or took over 28 s.
- Linked files and folders, odd paths, and odd ways to write a number in an option.

### Bugs, worst first

**1. A scan or prior file of two-sided quads is measured as empty, even if it has a hole.**
- Input: the design is `(0,0,0)-(10,10,20)`. The scan is that box's floor and four walls, with no roof,
  as two-sided quads. Its corner `(10,10,20)` is moved to `(10.001,10,20)`.
- Right: a refusal, by rule 6, and by NOTES.md on a file that encloses nothing. It is refused if the
  corner isn't moved. Unlike bug 1 above, there's no other shell in the file.
- Seen: 2,000 m3 of underbreak (100%), 5 m thick. Rounding alone does it: with the corner left alone,
  57 of 60 tilts were measured, with or without the roof. Moved 10 m east as a prior file, it's listed
  as used and takes out nothing, so the scan `(0,0,0)-(15,10,20)` gets 1,000 m3 of false overbreak.

**2. A crack of 1 mm removes a finely divided wall, and makes a spot 10 m thick.**
- Input: the design is an upright raise of radius 1 m with 720 sides, in lifts from 0 to 10 m and from
  10.001 to 20 m. The scan has a radius of 1.3 m and 60 sides, from 0 to 20 m.
- Right: 5.6 m3 on each of the eight walls, at most 0.348 m thick, as it gives with no crack or a 3 mm
  gap. Rule 8 says that a crack causes no thick spot. NOTES.md gives up strips under 5 mm wide, but
  these sides are about 9 mm wide, and are the whole wall.
- Seen: no side walls. The back and the floor each get 22.4 m3, 10.004 m thick. Rounding alone does it:
  a raise of radius 0.38 m with 360 sides, standing on a tilted box, had a spot of 1 to 10 m in 6 of 30
  tilts. Sunk 1 m into the box, those six gave 0.350 m.

**3. A flat sliver or a speck isn't passed over, but becomes a wall.**
- Input: the design is `(0,0,0)-(10,10,20)` and the two-sided quad `(11.5,0,0) (11.5004,10,0)
  (11.5008,10,20) (11.5004,0,20)`, which is exactly flat. The scan is `(0,0,0)-(13,10,20)`.
- Right: 600 m3 on the east wall, 3.000 m thick, as it gives if every x is 11.5. NOTES.md says that a
  speck or a flat sliver beside a real shell is passed over, and that a sliver is no part of a prior void.
- Seen: 460 m3 east and 140 m3 west, and the thickest spot is 1.500 m. With the quad in a prior file
  instead, beside `(100,0,0)-(105,5,5)`, 440 m3 goes to `prior void`. In the design, a 2 mm cube at
  `(12,5,10)` in place of the quad puts 24 m3 on the five other walls, with four false spots of 3 m.

**4. A prior file whose pillar is larger than each lift is neither refused nor read rightly.**
- Input: the design is `(0,0,0)-(10,10,20)`, and the scan `(0,0,0)-(11.4,10,20)`, inside an old pillar.
  The prior file is `(-20,-20,0)-(30,30,20)` in four lifts of 5 m, and the pillar
  `(-12,-12,0)-(11.5,22,20)`, facing inward.
- Right: README.md says that such a file is refused. Failing that, 160 m3 east and 120 m3 on
  `prior void`, as it gives for one lift.
- Seen: all 280 m3 on the east wall, 1.400 m thick instead of 0.800 m. The totals are right.

**5. A stope is refused if one of its files is a link to outside its folder.**
- Input: a good stope `b`, and `ln -s ../levels/940.obj b/prior.obj`. A linked scan does the same.
- Right: a report. The file is readable, `--prior` follows a link, and README.md gives no such limit.
  This is the most arguable of the five, as an owner might want it.
- Seen: exit 1, "prior.obj: access is denied", after a paragraph that tells the surveyor to edit
  package.stet or use `Path.any_links`.

### For the owner to decide

No page rules these out, but they could hurt. Each exits with 0.

- **Lifts that share a warped outline can have a wall between them.** Take `(0,0,0)-(10,10,20)` in two
  lifts, with one corner of the join 20 mm low, and its two faces cut on different diagonals. The scan
  `(0,0,0)-(10,10,7)` gets 160 m3 of underbreak on the floor and 324 m3 on the back, for 0 and 172.
- **A pillar that faces outward is dropped.** The design `(0,0,0)-(10,10,20)` with `(3,3,5)-(7,7,15)`
  facing outward gives a scan that left that pillar 160 m3 of underbreak, 5 m thick.
- **Where a scan's walls cross, the inside-out part counts as broken.** The design `(0,0,0)-(2,10,20)`,
  scanned with its east wall leaning over to x = -1 at the top, gets 33 m3 of overbreak on the west.
- **A newer design in another format is passed over,** though a scan isn't. With `design_v2.dxf` beside
  `design.obj`, the old one is used. Scans in a subfolder `scans/` are passed over too.
