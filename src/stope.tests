// These tests call the real C module.
import ./grids { expect_classes_agree, patches_of }
import ./mesh { Triangle }
import ./model { Lumps }
import ./shapes {
  Direction, both_ways, box, closed, cube, inside_out, point, shuffled, stretched, tetrahedron,
  turned,
}
import ./voxels { Patch }

fn count(design: [Triangle], scans: [List<Triangle>], voxel: VoxelSize) -> Counts {
  Stope.open(closed(design), scans.map(scan => closed(scan)), voxel).count()
}

test "a shifted cube has all four classes" {
  expect count(cube(1000), [box(point(200, 100, 0), point(1200, 1100, 1000))], 100)
    == Counts { inside_both: 720, overbreak: 280, underbreak: 280, outside_both: 40 }
}

test "rows of any length are counted, across the ends of C's words" {
  (start, end) = (each(0, 1, 63, 64, 65), each(66, 127, 128, 129, 200))
  expect count(
    box(point(0, 0, 0), point(end, 1, 2)),
    [box(point(start, 0, 0), point(end, 1, 1))],
    1,
  ) == Counts { inside_both: end - start, overbreak: 0, underbreak: end + start, outside_both: 0 }
}

test "a pillar's voxels aren't broken, and those of overlapping shells are counted once" {
  inner = box(point(2, 2, 2), point(4, 4, 4))
  expect count(cube(10), [cube(10) + inside_out(inner)], 1).underbreak == 8
  expect count(cube(10), [cube(10) + inner], 1).inside_both == 1000
  expect count(cube(10), [cube(10) + cube(10)], 1).inside_both == 1000
}

test "rock that's inside hundreds of shells is counted once" {
  shells = List.filled(each(3, 4, 128, 256), cube(2)).flat_map(shell => shell)
  expect count(cube(2), [shells], 1).inside_both == 8
}

test "a shell that's given facing both ways holds nothing, even with a hole in it" {
  sheet = cube(2)[each(0, 1)..]
  expect count(cube(2), [both_ways(sheet)], 1).underbreak == 8
}

test "two solids that meet on a plane of centers share no voxel and miss none" {
  (low_end, high_start) = each(
    (point(5, 10, 10), point(5, 0, 0)),
    (point(10, 5, 10), point(0, 5, 0)),
    (point(10, 10, 5), point(0, 0, 5)),
  )
  expect count(box(point(0, 0, 0), low_end), [box(high_start, point(10, 10, 10))], 2)
    == Counts { inside_both: 0, overbreak: 75, underbreak: 50, outside_both: 0 }
}

type SmallVoxel = Int where 1 <= it <= 3

test "C classifies voxels as the model does" (
  design: Lumps,
  first: Lumps,
  second: Lumps,
  voxel: SmallVoxel,
) {
  scans = [first, second].map(scan => closed(scan.triangles(1)))
  expect_classes_agree(closed(design.triangles(1)), scans, voxel)
}

// Each tetrahedron that faces inward is a pillar. They're marked here, since `shells.settled` would
// refuse a pair that cancels.
fn in_void(lumps: Lumps) -> Mesh {
  var solid = closed(lumps.triangles(1) + shapes.around_origin(5))
  for first in [0, 4] {
    if mesh.sixfold_volume(solid.triangles[first..first + 4]) < 0 {
      solid.mark([first, first + 1, first + 2, first + 3], :pillar)
    }
  }

  solid
}

test "C classifies voxels as the model does among pillars" (design: Lumps, scan: Lumps) {
  expect_classes_agree(in_void(design), [in_void(scan)], 1)
}

test "each of many scans adds its own rock" {
  scans = List.filled_by(each(1, 2, 3, 4, 300), at => box(point(at, 0, 0), point(at + 1, 1, 1)))
  expect count(cube(1), scans, 1)
    == Counts { inside_both: 1, overbreak: scans.size - 1, underbreak: 0, outside_both: 0 }
}

test "C is still exact on the widest grid" (design: Lumps, scan: Lumps) {
  // Random corners seldom come near the largest products, so one solid always does.
  far = 1_000_000
  widest = tetrahedron([
    point(far, -far, -far),
    point(far, far, -far),
    point(far - 1, -far, far),
    point(-far, far, far),
  ])
  scans = [closed(scan.triangles(249_999)), closed(widest)]
  expect_classes_agree(closed(design.triangles(250_000)), scans, 250_000)
}

test "C takes out the voxels that the model does, on the grid and among pillars" (
  design: Lumps,
  scan: Lumps,
  priors: [Lumps; 2],
  voxel: SmallVoxel,
) {
  (planned, scanned) = (closed(design.triangles(1)), [closed(scan.triangles(1))])
  expect_classes_agree(planned, scanned, voxel, priors.map(prior => closed(prior.triangles(2))))
  expect_classes_agree(planned, scanned, voxel, [in_void(priors[0])])
}

// Each runs along the grid's rows, and may begin or end on either side of the grid.
data Round { ends: [model.Step; 2], south: SmallVoxel, is_pillar: Bool }

test "C takes out the voxels that the model does, however often a row is crossed off the grid" (
  rounds: [Round; 8],
) {
  // These come first, so that C has more crossings than it lists one by one.
  leading = List.filled_by(3, at => box(point(-99 + 3 * at, 0, 0), point(-96 + 3 * at, 4, 2)))
  drawn = rounds.map(round => {
    (west, east) = (min(round.ends[0], round.ends[1]), max(round.ends[0], round.ends[1]))
    solid = box(point(2 * west, round.south - 1, 0), point(2 * east, round.south + 1, round.south))
    if round.is_pillar { inside_out(solid) } else { solid }
  })

  var prior = closed((leading + drawn).flat_map(solid => solid))
  for at, round in rounds {
    if round.is_pillar {
      prior.mark(List.filled_by(12, face => 12 * (at + 3) + face), :pillar)
    }
  }

  design = closed(box(point(-2, 0, 0), point(2, 4, 2)))
  expect_classes_agree(design, [closed(cube(2))], 1, [prior])
}

test "C is exact for a prior void that reaches 10 km past the widest grid" (prior: Lumps) {
  planned = closed(box(point(-1_000_000, -1_000_000, -1_000_000), point(0, 0, 0)))
  scanned = [closed(cube(1_000_000))]
  expect_classes_agree(planned, scanned, 250_000, [closed(prior.triangles(2_750_000))])
}

// One face is as large as can be, and passes through some centers, or misses them by a hair.
test "C is exact to a hair where a face from 10 km off crosses the grid" {
  (far, along) = (each(11_000_000, 10_997_759), each(Direction.all))
  (miss, side) = (each(0, 1), each(-1, 1))
  wedge = tetrahedron([
    point(-side * far, -far, -far),
    point(side * (far - miss), far, -far),
    point(side * far, far, far),
    point(-side * far, far, far),
  ])
  widest = closed(shapes.around_origin(1_000_000))
  expect_classes_agree(widest, [widest], 250_000, [closed(turned(wedge, along))])
}

test "C is exact on a fine grid, for a prior void whose corners are kilometers off" (
  design: Lumps,
  prior: Lumps,
) {
  planned = closed(design.triangles(1))
  expect_classes_agree(planned, [closed(cube(4))], 1, [closed(prior.triangles(2_499_999))])
}

// This tries the search for the nearest face, so the faces are put on one sheet, which is never
// trimmed. joins.tests tries the trimming.
fn expect_nearest_faces_agree(design: [Triangle], scans: [List<Triangle>], voxel: VoxelSize) {
  var stope = Stope.open(closed(design), scans.map(scan => closed(scan)), voxel)
  for edit face in stope.faces { face.sheet = 0 }
  cells = model.classify(stope.layout, closed(design), scans.map(scan => closed(scan)))
  expected = model.count_walls(stope.layout, cells, stope.faces)
  expect patches_of(stope) == expected
}

test "C gives each voxel to the wall that the model does" (design: Lumps, scan: Lumps) {
  // The cube keeps the design from being empty, and makes many ties.
  expect_nearest_faces_agree(design.triangles(1) + cube(3), [scan.triangles(1)], 1)
}

test "C agrees with the model on grids that are hundreds of voxels long" (
  design: Lumps,
  scans: [Lumps; 3],
  along: Direction,
) {
  // The box is there to make the grid over 256 voxels long, which is five of C's words.
  planned = stretched(design.triangles(1) + box(point(-4, 0, 0), point(4, 2, 2)), along, 100)
  scanned = scans.map(scan => stretched(scan.triangles(1), along, 99))
  expect_classes_agree(closed(planned), scanned.map(scan => closed(scan)), 3)
  expect_nearest_faces_agree(planned, scanned, 3)
}

test "C agrees with the model on walls that are a kilometer away" (design: Lumps, scan: Lumps) {
  expect_nearest_faces_agree(
    design.triangles(249_999) + cube(750_000),
    [scan.triangles(250_000)],
    250_000,
  )
}

test "a spot is placed exactly, as far along as a grid can reach" {
  (along, at) = (each(Direction.all), each(63, 64, 255, 256, 65_535, 65_536, 1_999_999))
  lump = turned(box(point(at, 0, 0), point(at + 1, 1, 1)), along)
  stope = Stope.open(closed(cube(1)), [closed(lump)], 1)
  wall: Wall = match along {
    :east => :east
    :north => :north
    :up => :back
  }

  place = shapes.turned_point(point(at, 0, 0), along)
  expect patches_of(stope)[Int(wall)].overbreak == Patch {
    voxels: 1,
    depth_micrometers: 1000 * at - 500,
    column: place.x,
    row: place.y,
    layer: place.z,
  }
}

test "a depth is exact across the diagonal of the widest grid" {
  far = box(point(1_900_000, 1_900_000, 1_900_000), point(2_000_000, 2_000_000, 2_000_000))
  stope = Stope.open(closed(cube(100_000)), [closed(far)], 100_000)

  // The center is 1,850 m from the design's corner each way, which makes sqrt(3) times that.
  expect patches_of(stope)[Int(Wall.back)].overbreak
    == Patch { voxels: 1, depth_micrometers: 3_204_293_994, column: 19, row: 19, layer: 19 }
}

test "feeding a scan again, reordered or inside out, changes nothing" (
  design: Lumps,
  scan: Lumps,
  seed: u64,
) {
  (planned, scanned) = (design.triangles(10), scan.triangles(10))
  once = count(planned, [scanned], 4)
  expect count(planned, [scanned, scanned], 4) == once
  expect count(planned, [shuffled(inside_out(scanned), seed), scanned], 4) == once
}

// C's grid is fed directly here, so that it has answered its questions before the repeat comes.
test "feeding an open grid any of its scans again changes no answer" (
  design: Lumps,
  scans: [Lumps; 3],
  along: Direction,
  repeats: [ScanIndex; 4],
) {
  // The box always fills some of C's words whole, which most lumps don't.
  slab = box(point(-3, -1, -1), point(4, 1, 1))
  planned = closed(stretched(design.triangles(1) + cube(2), along, 50))
  scanned = scans.map(scan => closed(stretched(scan.triangles(1) + slab, along, 50)))
  var stope = Stope.open(planned, scanned, 1)
  before = answers(stope)
  for at in repeats {
    stope.grid.add_scan(grid_coordinates(stope.layout, scanned[at].triangles), scanned[at].roles)
    expect answers(stope) == before
  }
}

type ScanIndex = Int where 0 <= it < 3

fn answers(stope: Stope) -> (Counts, List<Breakage>, List<WallPatches>) {
  totals = stope.count()
  (totals, stope.count_layers(totals), stope.count_walls(totals))
}

test "a scan that's fed hundreds of times counts once" {
  (design, scan) = (cube(3), box(point(1, 1, 1), point(200, 4, 4)))
  expect count(design, List.filled(each(2, 3, 4, 256, 257), scan), 1) == count(design, [scan], 1)
}

test "a grid that's too large is refused" {
  expect count(cube(2_000_000), [cube(1)], 1) fails voxels.OutOfMemory {}
  expect count(cube(1), [cube(2_000_001)], 1000) fails TooWide {}
}
