# Reviews

## 2027-01-07, of 56b99a7

Four bugs, and only the first gives a wrong figure. Below, `(0,0,0)-(10,10,20)` is a box of 12
triangles between those corners, in meters, facing outward. Files are OBJ, and options are the defaults.

### What I tried

- 600 generated stopes with two scans, two prior solids, odd voxels, levels and densities, some at UTM
  coordinates, against a separate brute-force calculation. Three were refused as all prior void. In the
  rest, every level, wall, thickness and tonne agreed.
- 1,400 tilted designs in lifts and panels, against the same design drawn whole. 21 differed. The ten
  that I looked into were near ties, or had a wall within a degree of the line between two names.
- 2,500 designs and prior files of overlapping, nearly coincident and 1 mm thin solids. None crashed.
- Small OBJ and STL files cut short at every byte, written twice, and in other encodings. A dangling
  link, names that aren't UTF-8, and some 30 odd command lines. Nothing was wrong.
- A scan of 3 million triangles (11 s), a prior file of a million (12 s), and 300 stopes in one run.

### Bugs, worst first

**1. A two-sided part that touches a good shell is dropped without a word, even if it has a hole.**
- Input: the design is `(0,0,0)-(10,10,20)`. The scan is `(0,0,0)-(10,10,10)`, and then
  `(0,0,10)-(10,10,20)` without its roof, with each of its 10 triangles written once facing each way.
- Right: a refusal. Rule 6 says that a mesh with a hole is never measured, and README.md that a file is
  one-sided. It is refused if the lower box stops 1 mm short. NOTES.md only promises this of a
  "separate" surface, but lifts usually share corners.
- Seen: exit 0, with 1,000 m3 of underbreak (50%), 5 m thick. One shared corner is enough. A design
  does it too: with its whole upper lift two-sided, a perfect scan gets 1,000 m3 of overbreak.

**2. A design is refused if a pillar runs through a crack between two lifts.**
- Input: the design is `(0,0,0)-(10,10,10.05)`, `(0,0,10.051)-(10,10,20)` and the pillar
  `(3,3,5)-(7,7,15)`, facing inward. The scan is `(0,0,0)-(10,10,20)` with the same pillar.
- Right: a report with no underbreak. By rule 8 and README.md, lifts with a crack of up to 2 mm are one
  solid, and the pillar is well inside it. README.md's two limits on pillars don't cover this, and it
  advises drawing lifts so that they only touch.
- Seen: exit 1, "a shell is partly inside others that face the opposite way". It's measured without the
  pillar, without the crack, or with `--voxel 200`. Rounding alone does it: of 60 tilts of two stepped
  lifts that touch exactly, with a pillar through the join, 10 were refused.

**3. Lifts that share their corners are refused if a face at the join is the wrong way round.**
- Input: the design is `(0,0,0)-(10,10,10)` and then `(0,0,10)-(10,10,20)`, with the two triangles of
  the upper one's floor facing up. The scan is `(0,0,0)-(10,10,20)`.
- Right: "the scan matches the design". NOTES.md says that triangles that face against most of their
  shell are turned, and README.md that shells written one after another are told apart.
- Seen: exit 1, "its triangles disagree about which side is out". It's mended if the lifts are 1 mm
  apart, or if the wrong triangle is in a wall.

**4. A design of 4,000 long triangles takes a minute and a half.**
- Input: the design is an ellipse of 20 by 30 m, drawn with 1,000 points, and joined to a copy that's
  60 m up, 30 m east and 15 m north. Its ends are fans. The scan is the same with 60 points, and 1 m
  wider all round. That's 28,278 m3, with 4,837 m3 of overbreak, and no joins.
- Right: seconds. README.md gives 4 s for a stope of this size, and half a minute for a design of a
  million triangles.
- Seen: 92 s, or 36 s with 360 points and 8 s with 60. The same surface in 122,000 shorter triangles
  gives the same report in 36 s. A tilted cylinder of 1,000 sides took 140 s, with other runs beside it.

### For the owner to decide

README.md or NOTES.md allows each of these, but they could hurt. All but the first exit with 0.

- **A pillar that runs from the floor to the back is usually refused once the design is tilted,** as
  rounding makes it stick out: 47 of 60 tilts.
- **A pillar that stops 1 mm short of a wall leaves a skin that counts as a wall.** Take the design
  `(0,0,0)-(10,10,20)` with the pillar `(6,2,2)-(9.999,8,18)`, and the scan `(0,0,0)-(11,10,20)`. It
  gets 118 m3 on the west wall, and a thickest spot of 2.000 m. Flush, it gets none, and 3.149 m.
- **A pillar is lost where two lifts overlap.** With a 2 x 2 m pillar through a 4 m overlap, a perfect
  scan gets 16 m3 of underbreak, 2 m thick. Rule 8 says otherwise.
- **An inside-out shell that shares an edge cancels rock if the triangles are shuffled.** The scan
  `(0,0,0)-(10,10,20)` with `(0,0,0)-(15,10,10)` inside out is refused in order. Shuffled, it leaves
  1,000 m3 of underbreak in the first box.
- **An inside-out crosscut in a prior file can be taken for a pillar.** Take the design
  `(0,0,0)-(10,10,20)`, the scan `(0,0,0)-(15,10,20)` and the drive `(10,-200,0)-(15,200,4)`. Adding
  `(11,2,0)-(60,6,4)` inside out turns 64 m3 of the drive into overbreak.
- **Two scans with a 1 mm crack between them can give a thick spot.** Parted at 10.050 m, the halves of
  a perfect 10 m wide scan leave 10 m3 of underbreak, 5 m thick.
- **A wall that fails through to a drive shows half its thickness.** A 4 m slab is given as 2 m on the
  east wall and 2 m on `prior void`.
- **Files are picked by name alone.** `scan2.las` and `scan2.e57` are passed over, so their rock is
  underbreak. `priority_zone.obj` is taken as a prior void. Only the report's first line shows it.
- **Text STL may keep only seven digits too,** as in `7.012345e+06`, and README.md recommends it for
  UTM. A perfect 240 m3 stope then gets 16 m3 each of overbreak and underbreak.
