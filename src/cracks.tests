// A crack of up to 2 mm at a join leaves a design the walls and spots of the whole. These tests
// call the real C module.
import server/scenarios
import ./grids { expect_walls_of_whole, opposite_of, patches_of }
import ./lattice { CenteredBlock, placed, surface_of }
import ./mesh { Mesh, Triangle }
import ./model
import ./shapes {
  Degrees, around_origin, block, box, closed, cracked_lifts, moved, point, shuffled,
}
import ./shells { settled }
import ./stope { Stope }
import ./tool { run_on, with_tool }
import ./voxels { WallPatches }
import ./walls { Face, Wall }

test "a gap of up to 2 mm is a crack, and a wider one has walls" with scenarios {
  (gap, scan) = (each(1, 2, 3), block([2, 0, 0], [6, 8, 10]))
  with_tool(() => {
    whole = run_on(block([0, 0, 0], [6, 8, 10]), scan, 500)
    expect (run_on(cracked_lifts(5000, 5000 + gap), scan, 500) == whole) == (gap <= 2)
  })
}

test "voxels in a crack are still overbreak, but make no thick spot and move none" with scenarios {
  expected = """
    Thickest spot    Thickness m  Easting  Northing  Elevation
    overbreak, east        0.500    6.250     0.250      0.250
    overbreak, back        0.251    0.250     0.250      5.250

    """
  with_tool(() => {
    result = run_on(cracked_lifts(5249, 5251), box(point(0, 0, 0), point(6500, 8000, 10_000)), 500)
    expect result.stdout.contains("inside both    3,648")
    expect result.stdout.ends_with(expected)
  })
}

test "a crack that rounding left between two leaning lifts draws no underbreak" with scenarios {
  expected = """
    Wall   Overbreak m3  Underbreak m3
    floor             0             22
    north             0             12
    east            144              0
    south             0             12
    west              0             98
    total           144            144

    Thickest spot      Thickness m  Easting  Northing  Elevation
    overbreak, east          2.794    8.500     0.500      0.500
    underbreak, west         2.291    2.500     5.500      2.500
    underbreak, floor        2.000    2.500     1.500      1.500
    underbreak, north        2.000    2.500     6.500      2.500
    underbreak, south        2.000    2.500     1.500      2.500

    """
  plan = [(0, 0), (6000, 0), (6000, 8000), (0, 8000)]
  (floor, back) =
    (plan.map(((x, y)) => point(x, y, 0)), plan.map(((x, y)) => point(x + 2600, y, 10_000)))

  // The join isn't quite flat, and each lift cuts it along its own diagonal.
  join = [
    point(1300, 0, 5000),
    point(7300, 0, 5001),
    point(7300, 8000, 5000),
    point(1300, 8000, 5001),
  ]
  upper = shapes.prism(join, back)
  with_tool(() => {
    result = run_on(shapes.prism(floor, join) + upper, block([3, 0, 0], [9, 8, 10]), 1000)
    expect result.stdout.ends_with(expected)
  })
}

fn upright(plan: [(Int, Int)]) -> List<Triangle> {
  shapes.prism(plan.map(((x, y)) => point(x, y, -3000)), plan.map(((x, y)) => point(x, y, 3000)))
}

test "a sharp notch between two solids isn't a crack, and is a wall right into its corner" {
  // Its sides are four degrees apart, and they cross at the origin.
  south = upright([(-3000, -3000), (3000, -3000), (3000, -100), (-3000, 100)])
  north = upright([(-3000, -100), (3000, 100), (3000, 3000), (-3000, 3000)])
  quarters = upright([(0, -3000), (3000, -3000), (3000, -100), (0, 0)])
    + upright([(0, 0), (3000, 100), (3000, 3000), (0, 3000)])
    + box(point(-3000, -3000, -3000), point(0, 0, 3000))
    + box(point(-3000, 0, -3000), point(0, 3000, 3000))
  whole = quarters.filter(triangle => {
    not triangle.corners().all(at => at.x == 0) and not triangle.corners().all(at => at.y == 0)
  })

  expect_walls_of_whole(south + north, whole, 600)
}

// Each of a block's faces is drawn a millimeter short, or else where it should be.
data ShortBlock { block: CenteredBlock, low: [Bool; 3], high: [Bool; 3] }

fn ShortBlock.triangles(self) -> List<Triangle> {
  moved(@block.triangles(), corner => {
    at = [corner.x, corner.y, corner.z]
    [x, y, z] = [0, 1, 2].map(axis => {
      is_low = at[axis] == @block.starts[axis]
      shift = if is_low and @low[axis] { 1 } else if not is_low and @high[axis] { -1 } else { 0 }
      1400 * at[axis] + shift
    }) else panic("there are three axes")

    point(x, y, z)
  })
}

test "cracks between boxes move no voxel to another wall, and make no spot thicker" (
  blocks: [ShortBlock; 5],
  is_centered_on_cracks: Bool,
) {
  whole = surface_of(cell => blocks.any(short => short.block.has(cell)))
  voxel = if is_centered_on_cracks { 2800 } else { 933 }
  expect_walls_near_whole(blocks.flat_map(it => it.triangles()), placed(whole, [0, 0, 0]), voxel)
}

test "a step that's parted by a crack shares out its corner as the whole does, in any order" {
  slab = box(point(-1400, -1400, -1400), point(1400, 1400, -1))
  step = slab + box(point(0, 0, 0), point(1400, 1400, 1400))
  whole = surface_of(cell => {
    cell == point(0, 0, 0) or (cell.z == -1 and -1 <= cell.x < 1 and -1 <= cell.y < 1)
  })

  expect_walls_near_whole(step, placed(whole, [0, 0, 0]), 933)

  [one, other] = [step, shuffled(step, u64(each(0..8)))].map(design => {
    patches_of(Stope.open(closed(design), [closed(shapes.cube(0))], 933))
  }) else panic("there are two orders")

  expect one == other
}

// Tilts the lattice, and rounds each corner to a millimeter.
fn rounded(triangles: [Triangle], strike: F64, dip: F64) -> List<Triangle> {
  shapes.tilted(placed(triangles, [0, 0, 0]), strike, dip)
}

// Leaves out blocks that overlap, and fills the lattice's middle with single cells, for many joins.
fn packed(drawn: [CenteredBlock]) -> List<CenteredBlock> {
  fillers = List.filled_by(8, at => CenteredBlock {
    starts: [-(at % 2), -(at / 2 % 2), -(at / 4)],
    lengths: [1, 1, 1],
    is_mirrored: at % 3 == 0,
  })

  var blocks = List<CenteredBlock>()
  for block in drawn + fillers {
    if blocks.all(other => block.cells_shared_with(other) == 0) { blocks.push(block) }
  }

  blocks
}

fn names_at(strike: F64, dip: F64) -> List<Wall> {
  walls.faces(closed(rounded(shapes.cube(100), strike, dip))).map(face => face.wall)
}

test "rounding a design's solids moves no voxel to another wall, and makes no spot thicker" (
  drawn: [CenteredBlock; 5],
  may_overlap: Bool,
  angles: [Degrees; 2],
) {
  // Where a face is between two names, rounding picks one for each triangle, even in the whole.
  (strike, dip) = (F64(angles[0]), F64(angles[1]))
  for (turn, tip) in [(0.3, 0.3), (0.3, -0.3), (-0.3, 0.3), (-0.3, -0.3)] {
    if names_at(strike + turn, dip + tip) != names_at(strike, dip) { return }
  }

  expect_rounding_harmless(if may_overlap { copy drawn[..] } else { packed(drawn) }, strike, dip)
}

test "eight cells that are tipped and rounded have no walls between them" {
  expect_rounding_harmless(
    packed([CenteredBlock { starts: [0, 0, 0], lengths: [2, 1, 1] }]),
    0.0,
    63.0,
  )
}

test "a ledge that runs from an open wall into a crack isn't a wall there" {
  blocks = [
    CenteredBlock { starts: [-1, -1, 0], lengths: [2, 1, 1] },
    CenteredBlock { starts: [0, 0, -1], lengths: [2, 1, 2] },
    CenteredBlock { starts: [-1, -1, -1], lengths: [2, 1, 2] },
    CenteredBlock { starts: [0, 0, -2], lengths: [2, 1, 1] },
    CenteredBlock { starts: [0, 0, -1], lengths: [2, 2, 1] },
  ]
  expect_rounding_harmless(blocks, 12.0, 10.0)
}

fn expect_rounding_harmless(blocks: [CenteredBlock], strike: F64, dip: F64) {
  whole = surface_of(cell => blocks.any(block => block.has(cell)))
  cut = blocks.flat_map(block => block.triangles())
  expect_walls_near_whole(rounded(cut, strike, dip), rounded(whole, strike, dip), 1050)
}

// The cut design is only within 2 mm of the whole, so a voxel that's nearly tied may go either way.
// Each wall has to have at least the voxels that are surely its own, and at most those that may be.
fn expect_walls_near_whole(cut: [Triangle], whole: [Triangle], voxel: Int) {
  (design, faces) = (settled(closed(cut), voxel), walls.faces(closed(whole)))
  layout = Stope.open(design, [design], voxel).layout
  low = point(layout.x.start, layout.y.start, layout.z.start)
  everything = box(
    low,
    point(
      low.x + voxel * layout.x.count,
      low.y + voxel * layout.y.count,
      low.z + voxel * layout.z.count,
    ),
  )
  [nothing, broken] = [box(low, low), everything].map(scan => {
    patches_of(Stope.open(design, [closed(scan)], voxel))
  }) else panic("there are two scans")

  chances = model.classify(layout, design, []).map(cell => chance_of(cell, faces, closed(whole)))
  for at, wall in Wall.all {
    for (patch, is_designed) in [(nothing[at].underbreak, true), (broken[at].overbreak, false)] {
      possible = chances.filter(it => it.is_designed == is_designed and it.walls.has(wall))
      sure = possible.filter(it => it.walls.size == 1)
      expect sure.size <= patch.voxels <= possible.size
      expect sure.all(it => it.depth - 3000 <= patch.depth_micrometers)
      expect patch.voxels == 0 or possible.any(it => patch.depth_micrometers <= it.depth + 3000)
    }
  }
}

// The walls that a voxel may go to, and how many micrometers it is from the whole.
data Chance { is_designed: Bool, walls: Set<Wall>, depth: Int }

fn chance_of(cell: model.Voxel, faces: [Face], whole: Mesh) -> Chance {
  (wall, depth) = model.nearest_wall(faces, cell)
  is_in_crack = cell.is_designed != model.is_inside(whole, cell.center)
  if is_in_crack or depth < 3000 {
    return Chance { is_designed: cell.is_designed, walls: Set.of(Wall.all), depth: 0 }
  }

  // The center, which is in half millimeters, is moved by up to 6 mm along each axis.
  rivals = faces.filter(face => model.nearest_wall([face], cell).1 <= depth + 21_000)
  var walls = Set.of([wall])
  for at in 0..27 {
    (x, y, z) = (12 * (at % 3 - 1), 12 * (at / 3 % 3 - 1), 12 * (at / 9 - 1))
    center = point(cell.center.x + x, cell.center.y + y, cell.center.z + z)
    walls.add(model.nearest_wall(rivals, model.Voxel { ..cell, center }).0)
  }

  Chance { is_designed: cell.is_designed, walls, depth }
}

// A raise whose sides are from 2 to 30 mm wide, or a box with a sharp notch in its east wall.
type Outline = raise(Sides) | notched
type Sides = Int where 8 <= it <= 130
type Pitch = Int where 2 <= it <= 12

fn Outline.plan(self) -> List<(Int, Int)> {
  match self {
    :raise(sides) => shapes.circle((3, 1), 40, sides)
    :notched => divided([(0, 0), (40, 10), (40, 40), (-40, 40), (-40, -40), (40, -40), (40, 0)], 10)
  }
}

// Cuts each side of a plan into that many.
fn divided(plan: [(Int, Int)], count: Int) -> List<(Int, Int)> {
  List.filled_by(count * plan.size, at => {
    (from, to, step) = (plan[at / count], plan[(at / count + 1) % plan.size], at % count)
    (from.0 + (to.0 - from.0) * step / count, from.1 + (to.1 - from.1) * step / count)
  })
}

fn heights(low: Int, high: Int, pitch: Pitch?) -> List<Int> {
  step = pitch else high - low
  List.filled_by((high - low).ceil_div(step), at => low + step * at) + [high]
}

// Gives the walls if nothing is broken, and then if everything is.
fn walls_around(design: [Triangle], voxel: Int) -> List<List<WallPatches>> {
  [shapes.cube(0), around_origin(60)].map(scan => {
    patches_of(Stope.open(settled(closed(design), voxel), [closed(scan)], voxel))
  })
}

type Crack = Int where 0 <= it <= 2

// No center is within 12 mm of the crack. That near, a voxel goes by all the walls at its mouth.
test "however finely its walls are divided, a cracked design has the walls of the whole" (
  outline: Outline,
  ring_pitch: Pitch?,
  crack: Crack,
) {
  plan = outline.plan()
  lifts = [heights(-40, 0, ring_pitch), heights(crack, 40, ring_pitch)]
  expect walls_around(lifts.flat_map(it => shapes.tube(plan, it)), 30)
    == walls_around(shapes.tube(plan, [-40, 40]), 30)
}

test "a gap of 3 mm has walls however finely they're divided, beside a crack elsewhere" {
  [fine, coarse] = [each(5, 10, 40), 1].map(count => {
    plan = divided([(-20, -20), (20, -20), (20, 20), (-20, 20)], count)
    walls_around([[-60, -20], [-19, 18], [21, 60]].flat_map(it => shapes.tube(plan, it)), 10)
  }) else panic("there are two designs")

  expect fine == coarse
}

// Rounding opens some of these cracks past 2 mm. At the last tilt, many narrow faces are level.
test "no ledge is left deep in a finely divided design, where its cracks cross" {
  (strike, dip) = each((20.0, 35.0), (57.0, 62.0), (11.0, 1.0))
  blocks = [(-60, 0, -60, 0), (1, 60, -60, 1), (-60, -1, 1, 60), (0, 60, 2, 60)]
  cut = blocks.flat_map(((west, east, low, high)) => {
    plan = divided([(west, -60), (east, -60), (east, 60), (west, 60)], 6)
    shapes.tube(plan, heights(low, high, 4))
  })

  // The one voxel that's left standing is in the middle, and over 40 mm from any wall.
  design = shapes.moved(shapes.tilted(cut, strike, dip), at => point(at.x, at.y, at.z + 15))
  scan = opposite_of(box(point(0, 0, 0), point(20, 20, 20)), 120)
  stope = Stope.open(settled(closed(design), 20), [scan], 20)
  standing = patches_of(stope).filter(wall => wall.underbreak.voxels > 0)
  expect standing is [wall] and wall.underbreak.depth_micrometers > 40_000
}

test "a finely divided crack has no walls where rounding has opened it by another millimeter" {
  plan = shapes.circle((3, 1), 40, 130)
  upper = moved(shapes.tube(plan, [2, 40]), at => if at.z == 2 and at.x > -20 {
    point(at.x, at.y, 3)
  } else {
    at
  })

  expect walls_around(shapes.tube(plan, [-40, 0]) + upper, 30)
    == walls_around(shapes.tube(plan, [-40, 40]), 30)
}

test "a crack leaves a finely divided raise its walls" with scenarios {
  expected = """
    Wall       Overbreak m3  Underbreak m3
    north             0.080          0.000
    northeast         0.120          0.000
    east              0.080          0.000
    southeast         0.120          0.000
    south             0.160          0.000
    southwest         0.120          0.000
    west              0.160          0.000
    northwest         0.120          0.000
    total             0.960          0.000

    Thickest spot         Thickness m  Easting  Northing  Elevation
    overbreak, southwest        0.196   -0.250    -0.150      0.050
    overbreak, northwest        0.189   -0.250     0.150      0.050
    overbreak, southeast        0.181    0.150    -0.250      0.050
    overbreak, northeast        0.169    0.150     0.250      0.050
    overbreak, west             0.159   -0.250    -0.050      0.050
    overbreak, south            0.154   -0.050    -0.250      0.050
    overbreak, north            0.141   -0.050     0.250      0.050
    overbreak, east             0.133    0.250    -0.050      0.050

    """
  plan = shapes.circle((13, 7), 160, 120)
  design = shapes.tube(plan, [0, 2000]) + shapes.tube(plan, [2001, 4000])
  scan = shapes.tube(shapes.circle((13, 7), 330, 12), [0, 4000])
  with_tool(() => { expect run_on(design, scan, 100).stdout.ends_with(expected) })
}
