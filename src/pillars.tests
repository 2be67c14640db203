// Which rock a file's pillars leave standing, and which walls. These tests call the real C module.
import server/scenarios { CommandResult, run_command, write_file }
import ./grids { FileKind, expect_walls_of_whole, settled_as }
import ./lattice { CenteredBlock, LargeBlock, Lean, placed, surface_of }
import ./mesh { Role, Triangle }
import ./shapes {
  Degrees, as_obj, block, box, closed, cube, inside_out, inside_out_if, point, tilted_by,
}
import ./shells { Crossed, settled }
import ./stope { Stope }
import ./to_grid { grid_faces }
import ./tool { crossed_shells, inside_both, run_both_ways, run_on, with_tool }
import ./voxels { Voxels }
import ./walls

test "rock that's inside two pillars is left standing, in a scan or a design" with scenarios {
  pillars = box(point(2000, 2000, 2000), point(6000, 6000, 6000))
    + box(point(4000, 2000, 2000), point(8000, 6000, 6000))
  (pillared, plain, expected) =
    each(("scan", "design", "underbreak        96"), ("design", "scan", "overbreak         96"))
  with_tool(() => {
    write_file("b/{pillared}.obj", as_obj(cube(10_000) + inside_out(pillars)))
    write_file("b/{plain}.obj", as_obj(cube(10_000)))
    expect run_command("--voxel 1000 b").stdout.contains(expected)
  })
}

test "a void holds just the rock that's in none of its pillars" (
  pillars: [LargeBlock; 4],
  is_inside_out: Bool,
) with scenarios {
  cells = List.filled_by(216, at => point(at % 6, at / 6 % 6, at / 36))
  expected = cells.count(cell => not pillars.any(pillar => pillar.has(cell)))
  solid = cube(6000) + pillars.flat_map(pillar => inside_out(pillar.in_meters()))
  with_tool(() => {
    results = run_both_ways(inside_out_if(is_inside_out, solid))
    expect results.all(result => inside_both(result) == expected)
  })
}

test "a void inside a pillar is still a void" with scenarios {
  pillar = inside_out(box(point(1000, 1000, 1000), point(5000, 5000, 5000)))
  pocket = box(point(2000, 2000, 2000), point(4000, 4000, 4000))
  with_tool(() => {
    expect run_both_ways(cube(6000) + pillar + pocket).all(it => inside_both(it) == 216 - 64 + 8)
  })
}

test "pillars that add up to more than their design don't swap its walls' names" with scenarios {
  pillar = inside_out(box(point(1000, 1000, 1000), point(5000, 5000, 5000)))
  with_tool(() => {
    once = run_both_ways(cube(6000) + pillar)
    expect run_both_ways(cube(6000) + pillar + pillar + pillar + pillar) == once
  })
}

test "a void with a pillar may be written twice in one file" {
  void = cube(10) + inside_out(box(point(2, 2, 2), point(4, 4, 4)))
  expect settled(closed(void + void), 1).triangles == void + void
}

fn expect_pillared_lifts(pillars: [CenteredBlock], leans: [Lean; 3], is_inside_out: Bool) {
  lifts = box(point(-2, -2, -2), point(2, 2, 0)) + box(point(-2, -2, 0), point(2, 2, 2))
  cut = placed(lifts + pillars.flat_map(pillar => inside_out(pillar.triangles())), leans)
  whole = surface_of(cell => {
    [cell.x, cell.y, cell.z].all(at => -2 <= at < 2) and not pillars.any(it => it.has(cell))
  })

  expect_walls_of_whole(inside_out_if(is_inside_out, cut), placed(whole, leans), 1050)
}

test "pillars that overlap, or cross a join, or are flush with a wall, leave the walls of the whole" (
  pillars: [CenteredBlock; 3],
  leans: [Lean; 3],
  is_inside_out: Bool,
) {
  expect_pillared_lifts(pillars, leans, is_inside_out)
}

test "a join that a pillar lays bare faces the pillar" {
  pillar = CenteredBlock { starts: [0, 0, -1], lengths: [1, 2, 1] }
  expect_pillared_lifts([pillar], [0, 0, 1], false)
}

test "the volume of solids and pillars that touch or overlap counts each cell once" (
  blocks: [CenteredBlock; 3],
  pillars: [CenteredBlock; 3],
  leans: [Lean; 3],
) {
  file = blocks.flat_map(it => it.triangles()) + pillars.flat_map(it => inside_out(it.triangles()))
  var solid = closed(placed(file, leans))
  solid.mark(List.filled_by(36, at => 36 + at), :pillar_or_void)
  whole = surface_of(cell => {
    (voids, taken) = (blocks.count(it => it.has(cell)), pillars.count(it => it.has(cell)))
    voids > taken or (voids == 0 and taken > 0)
  })

  layout = Stope.open(solid, [], 1000).layout
  volume = Voxels.volume_of(grid_faces(layout, walls.faces(solid)))
  expect (volume - F64(mesh.sixfold_volume(placed(whole, leans))) / 6.0).abs() < 100.0
}

// The lifts are parted at a layer of centers.
fn parted_lifts(east: Int, gap: Int) -> List<Triangle> {
  box(point(0, 0, 0), point(east, 10_000, 10_500))
    + box(point(0, 0, 10_500 + gap), point(east, 10_000, 20_000))
}

fn pillared_lifts(east: Int, gap: Int) -> List<Triangle> {
  parted_lifts(east, gap) + inside_out(block([3, 3, 5], [7, 7, 15]))
}

test "a pillar may run through a crack, but not through a wider gap" with scenarios {
  expected = """
    Stope b: design.obj against scan.obj
    Grid: 12 x 10 x 20 voxels of 1000 mm, from (0.000, 0.000, 0.000)

    Class         Voxels         Volume mm3  Volume m3  Of design
    inside both    1,756  1,756,000,000,000      1,756     100.0%
    overbreak        380    380,000,000,000        380      21.6%
    underbreak         0                  0          0       0.0%
    outside both     264    264,000,000,000        264
    whole grid     2,400  2,400,000,000,000      2,400

    Level             Overbreak m3  Underbreak m3
    15.000 to 20.000           100              0
    10.000 to 15.000            80              0
    5.000 to 10.000            100              0
    0.000 to 5.000             100              0
    total                      380              0

    Wall   Overbreak m3  Underbreak m3
    east            380              0
    total           380              0

    Thickest spot    Thickness m  Easting  Northing  Elevation
    overbreak, east        2.000   11.500     0.500      0.500

    """
  with_tool(() => {
    expect run_on(pillared_lifts(10_000, 1), pillared_lifts(12_000, 1), 1000)
      == CommandResult { stdout: expected }
    result = run_on(pillared_lifts(10_000, 10), block([0, 0, 0], [10, 10, 20]), 1000)
    expect result.exit_code == 1 and result.stderr.contains("design.obj: {crossed_shells}")
  })
}

type Gap = Int where 0 <= it <= 4
type Reach = Int where 1 <= it <= 4

// Four blocks are parted by a level gap and an upright one, which each hold a layer of centers. The
// pillar crosses both, and may hold no other centers, or stick out to the north by one layer.
test "a pillar is one just when it crosses no gap over 2 mm, and doesn't stick out" (
  gaps: [Gap; 2],
  reaches: [Reach; 2],
  sticks_out: Bool,
  is_inside_out: Bool,
  is_prior: Bool,
) {
  [across, up] = gaps.map(gap => [(0, 450 - gap / 2), (450 + gap - gap / 2, 900)])
    else panic("there are two gaps")

  blocks = across.flat_map(((west, east)) => {
    up.flat_map(((low, high)) => box(point(west, 0, low), point(east, 500, high)))
  })

  (wide, tall) = (60 * reaches[0], 60 * reaches[1])
  north = if sticks_out { 551 } else { 300 }
  pillar = box(point(450 - wide, 200, 450 - tall), point(450 + wide, north, 450 + tall))
  file = if is_inside_out { inside_out(blocks) + pillar } else { blocks + inside_out(pillar) }
  kind: FileKind = if is_prior { :near_prior } else { :design }
  if not sticks_out and gaps.all(gap => gap <= 2) {
    expect settled_as(kind, file, 100).roles
      == List.filled(48, Role.void) + List.filled(12, Role.pillar)
  } else if wide > 100 and tall > 100 {
    expect settled_as(kind, file, 100) fails Crossed { .. }
  }
}

test "a pillar through stepped lifts is one at any tilt" (angles: [Degrees; 2], is_prior: Bool) {
  lifts = box(point(0, 0, 0), point(900, 900, 500)) + box(point(90, 70, 500), point(800, 990, 999))
  file = tilted_by(lifts + inside_out(box(point(150, 150, 200), point(750, 750, 800))), angles)
  expect settled_as(if is_prior { :near_prior } else { :design }, file, 10).roles
    == List.filled(24, Role.void) + List.filled(12, Role.pillar)
}

test "a lift that's inside out and just fills a crack is turned, and isn't a pillar" {
  lifts = box(point(0, 0, 0), point(90, 90, 44)) + box(point(0, 0, 46), point(90, 90, 90))
  filler = box(point(0, 0, 44), point(90, 90, 46))
  expect settled(closed(lifts + inside_out(filler)), 10) == closed(lifts + filler)
}

test "a 10 mm plate across a crack is a pillar, though its only voxels are in the crack"
    with scenarios {
  expected = """
    Stope b: design.obj against scan.obj
    Grid: 10 x 10 x 20 voxels of 1000 mm, from (0.000, 0.000, 0.000)

    Class         Voxels         Volume mm3  Volume m3  Of design
    inside both    1,900  1,900,000,000,000      1,900     100.0%
    overbreak        100    100,000,000,000        100       5.3%
    underbreak         0                  0          0       0.0%
    outside both       0                  0          0
    whole grid     2,000  2,000,000,000,000      2,000

    Level             Overbreak m3  Underbreak m3
    15.000 to 20.000             0              0
    10.000 to 15.000           100              0
    5.000 to 10.000              0              0
    0.000 to 5.000               0              0
    total                      100              0

    Wall   Overbreak m3  Underbreak m3
    back            100              0
    total           100              0

    Thickest spot    Thickness m  Easting  Northing  Elevation
    overbreak, back        0.505    3.500     3.500     10.500

    """
  plate = inside_out(box(point(3000, 3000, 10_495), point(7000, 7000, 10_505)))
  with_tool(() => {
    expect run_on(parted_lifts(10_000, 1) + plate, block([0, 0, 0], [10, 10, 20]), 1000)
      == CommandResult { stdout: expected }
  })
}

test "a 1 mm lift that's inside out and fills a crack gives the design its voxels" with scenarios {
  expected = """
    Stope b: design.obj against scan.obj
    Grid: 11 x 10 x 20 voxels of 1000 mm, from (0.000, 0.000, 0.000)

    Class         Voxels         Volume mm3  Volume m3  Of design
    inside both    2,000  2,000,000,000,000      2,000     100.0%
    overbreak        200    200,000,000,000        200      10.0%
    underbreak         0                  0          0       0.0%
    outside both       0                  0          0
    whole grid     2,200  2,200,000,000,000      2,200

    Level             Overbreak m3  Underbreak m3
    15.000 to 20.000            50              0
    10.000 to 15.000            50              0
    5.000 to 10.000             50              0
    0.000 to 5.000              50              0
    total                      200              0

    Wall   Overbreak m3  Underbreak m3
    east            200              0
    total           200              0

    Thickest spot    Thickness m  Easting  Northing  Elevation
    overbreak, east        1.000   10.500     0.500      0.500

    """
  filler = inside_out(box(point(0, 0, 10_500), point(10_000, 10_000, 10_501)))
  with_tool(() => {
    expect run_on(parted_lifts(10_000, 1) + filler, block([0, 0, 0], [11, 10, 20]), 1000)
      == CommandResult { stdout: expected }
  })
}
