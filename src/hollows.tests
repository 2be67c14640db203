// Two-sided surfaces, and voids that their pillars fill, enclose nothing and are refused. These
// tests call the real C module.
import server/scenarios { run_command, write_file }
import ./grids { FileKind, grid_around, settled_as }
import ./lattice { LargeBlock, SmallBlock }
import ./shapes {
  Degrees, as_obj, as_text_stl, block, both_ways, box, closed, cube, inside_out, inside_out_if,
  point, shuffled, tilted_by,
}
import ./shells { Crossed, settled, settled_prior }
import ./tool {
  expect_hollow, hollow, inside_both, run_both_ways, run_on, scanned, three_meters_east, with_tool,
}

test "a scan that has both sides of each face isn't measured as solid rock" with scenarios {
  surface = scanned()[each(0, 1)..]  // The second has a hole, too.
  with_tool(() => {
    write_file("a/scan.stl", as_text_stl(both_ways(surface)))
    result = run_command("a")
    expect result.exit_code == 1 and result.stdout == ""
    expect result.stderr.starts_with("stope-solid: a: scan.stl: {hollow}. It has a corner at")
  })
}

// A box that's 10 by 10 by 20 m, with one top corner a millimeter east of where it should be.
fn warped_box(west: Int) -> List<Triangle> {
  corner = point(1000 * west + 10_000, 10_000, 20_000)
  shapes.moved(block([west, 0, 0], [west + 10, 10, 20]), at => {
    if at == corner { point(at.x + 1, at.y, at.z) } else { at }
  })
}

test "a scan of two-sided quads is refused, though a corner is a millimeter out" with scenarios {
  quads = warped_box(0)
  scan = each(shapes.two_sided(shapes.roofless(quads)), quads + shapes.backs_of(quads))
  with_tool(() => expect_hollow(run_on(block([0, 0, 0], [10, 10, 20]), scan, 1000), "scan.obj"))
}

test "a prior file of two-sided quads is refused too" with scenarios {
  with_tool(() => {
    write_file("b/prior.obj", as_obj(shapes.two_sided(shapes.roofless(warped_box(10)))))
    result = run_on(block([0, 0, 0], [10, 10, 20]), block([0, 0, 0], [15, 10, 20]), 1000)
    expect_hollow(result, "prior.obj")
  })
}

test "a two-sided part of a scan is refused, though it touches a good shell" with scenarios {
  on_top = both_ways(shapes.roofless(block([0, 0, 10], [10, 10, 20])))
  at_corner = shapes.roofless(block([10, 10, 10], [20, 20, 20])).flat_map(it => both_ways([it]))
  scan = block([0, 0, 0], [10, 10, 10]) + each(on_top, at_corner)
  with_tool(() => expect_hollow(run_on(block([0, 0, 0], [10, 10, 20]), scan, 1000), "scan.obj"))
}

test "a design's two-sided upper lift is refused" with scenarios {
  design = block([0, 0, 0], [10, 10, 10]) + both_ways(block([0, 0, 10], [10, 10, 20]))
  with_tool(() => expect_hollow(run_on(design, block([0, 0, 0], [10, 10, 20]), 1000), "design.obj"))
}

// Each wall is flat and has many triangles, as a thin panel does, but it has no thickness.
test "two-sided walls in tiles aren't taken for thin panels" with scenarios {
  plan = [(0, 0), (5, 0), (10, 0), (10, 5), (10, 10), (5, 10), (0, 10), (0, 5), (0, 0)]
  var scan = cube(10_000)
  for wall in 0..4 {
    tiles = [(0, 10), (1, 10), (1, 15), (0, 15)].flat_map(((half, z)) => {
      (from, to) = (plan[2 * wall + half], plan[2 * wall + half + 1])
      shapes.quad(
        point(from.0, from.1, z),
        point(to.0, to.1, z),
        point(to.0, to.1, z + 5),
        point(from.0, from.1, z + 5),
      )
    })

    scan += both_ways(shapes.scaled(tiles, 1000))
  }

  with_tool(() => expect_hollow(run_on(block([0, 0, 0], [10, 10, 20]), scan, 1000), "scan.obj"))
}

// Each wall is as thick as a thin panel, but it's only a quad and its back.
test "two-sided walls that are warped by 8 mm aren't taken for thin panels" with scenarios {
  upper = shapes.moved(block([0, 0, 10], [10, 10, 20]), at => {
    out = if at.z < 20_000 or at.x != at.y { 0 } else if at.x == 0 { -8 } else { 8 }
    point(at.x + out, at.y + out, at.z)
  })

  scan = cube(10_000) + shapes.two_sided(upper[4..])
  with_tool(() => expect_hollow(run_on(block([0, 0, 0], [10, 10, 20]), scan, 1000), "scan.obj"))
}

type FaceCount = Int where 5 <= it <= 12

test "no two-sided surface is passed over, however it's written and whatever it's with" (
  solid: LargeBlock,
  is_inside_out: Bool,
  faces: FaceCount,
  seed: u64?,
  neighbors: [Bool; 2],
) with scenarios {
  surface = inside_out_if(is_inside_out, solid.in_meters())[..faces]
  var triangles = both_ways(surface)
  if neighbors[0] {
    triangles = box(point(-900, -900, -900), point(-100, 5000, 5000)) + triangles
  }

  if neighbors[1] {
    triangles += box(point(-500, -500, -500), point(6500, 6500, 6500))
  }

  with_tool(() => {
    results = run_both_ways(shuffled(triangles, seed))
    expect results.all(result => result.exit_code == 1 and result.stderr.contains(hollow))
  })
}

// How an exporter writes both sides of a box, or of three or more of its faces.
data Doubling { missing: Missing, has_other_diagonals: Bool, is_face_by_face: Bool }
type Missing = Int where 0 <= it <= 3

fn Doubling.of(self, solid: [Triangle]) -> List<Triangle> {
  fronts = solid[2 * @missing..]
  backs = if @has_other_diagonals { shapes.backs_of(fronts) } else { inside_out(fronts) }
  if not @is_face_by_face { return fronts + backs }
  List
    .filled_by(fronts.size / 2, at => 2 * at)
    .flat_map(at => fronts[at..at + 2] + backs[at..at + 2])
}

test "a two-sided surface is refused at any tilt, however it's written" (
  doubling: Doubling,
  angles: [Degrees; 2],
  seed: u64?,
  kind: FileKind,
) {
  surface = doubling.of(box(point(0, 0, 0), point(3000, 4000, 5000)))
  expect settled_as(kind, shuffled(tilted_by(surface, angles), seed), 100) fails Hollow { .. }
}

test "a two-sided part is refused, whichever good shells are written before and after it" (
  part: SmallBlock,
  doubling: Doubling,
  good: [SmallBlock; 2],
  place: Missing,
  angles: [Degrees; 2],
  seed: u64?,
  kind: FileKind,
) {
  var solids = good.map(cell => cell.in_meters())
  solids.insert(place % 3, shuffled(doubling.of(part.in_meters()), seed))
  expect settled_as(kind, tilted_by(solids.flat_map(it => it), angles), 100) fails Hollow { .. }
}

test "a two-sided part that shares only a corner is refused in any order" (
  doubling: Doubling,
  is_inside: Bool,
  angles: [Degrees; 2],
  seed: u64,
  kind: FileKind,
) {
  part = box(
    point(if is_inside { 0 } else { -1000 }, 2000, 2000),
    point(if is_inside { 1000 } else { 0 }, 3000, 3000),
  )
  file = tilted_by(cube(3000) + doubling.of(part), angles)
  expect settled_as(kind, shuffled(file, seed), 100) fails Hollow { .. }
}

fn beside_two_sided_tray(depth: Int) -> Mesh {
  tray = box(point(2000, 0, 0), point(9000, 9000, depth))
  closed(cube(1000) + both_ways(tray))
}

test "a two-sided surface is refused once it's half a voxel deep" {
  expect settled(beside_two_sided_tray(49), 100) succeeds
  expect settled(beside_two_sided_tray(50), 100) fails Hollow { corner: Point { x: 2000, .. } }
}

type Skin = Int where 0 <= it <= 4
type FineVoxel = Int where 20 <= it <= 200
type Filling = whole | halves | overlapping_halves

fn area_of(solid: [Triangle]) -> F64 {
  solid.sum(triangle => {
    span = mesh.normal_of(triangle)
    F64(span.x.abs() + span.y.abs() + span.z.abs()) / 2.0
  })
}

test "a void is refused just when its pillars leave under 2 mm, and under a fiftieth of a voxel" (
  skins: [Skin; 3],
  filling: Filling,
  is_in_lifts: Bool,
  is_inside_out: Bool,
  voxel: FineVoxel,
  kind: FileKind,
) {
  low = point(skins[0], skins[1], skins[2])
  high = point(1000 - low.x, 1000 - low.y, 1000 - low.z)
  overlap = if filling == :overlapping_halves { 90 } else { 0 }
  pillars = if filling == :whole {
    box(low, high)
  } else {
    box(low, Point { ..high, x: 500 + overlap }) + box(Point { ..low, x: 500 }, high)
  }

  void = if is_in_lifts and filling != :whole {
    box(point(0, 0, 0), point(1000, 1000, 800)) + box(point(0, 0, 800), point(1000, 1000, 1000))
  } else {
    cube(1000)
  }

  file = void + inside_out(pillars)
  room = 1_000_000_000 - (high.x - low.x) * (high.y - low.y) * (high.z - low.z)
  thickness = 2.0 * F64(room) / area_of(file)
  written = inside_out_if(is_inside_out, file)
  if thickness < 2.0 and thickness < F64(voxel) / 50.0 {
    expect settled_as(kind, written, voxel) fails Hollow { .. }
  } else {
    expect settled_as(kind, written, voxel) succeeds
  }
}

test "a void is refused if its pillar fills it, and sticks out by a millimeter" with scenarios {
  void = block([0, 0, 0], [10, 10, 20])
  pillar = inside_out(box(point(1, 0, 0), point(10_001, 10_000, 20_000)))
  with_tool(() => expect_hollow(run_on(void, void + pillar, 1000), "scan.obj"))
}

test "a prior file that encloses nothing is refused, even off the grid" {
  far = box(point(9000, 0, 0), point(9009, 9, 9))
  expect settled_prior(closed(far), grid_around(cube(4))) == closed(far)
  expect settled_prior(closed(both_ways(far)), grid_around(cube(4))) fails Hollow { .. }
}

test "a prior file whose volumes only add up to nothing isn't refused for missing the grid" {
  grid = grid_around(box(point(90, 0, 0), point(94, 4, 4)))
  halves = box(point(0, 0, 0), point(6, 6, 3)) + box(point(0, 0, 0), point(3, 6, 6))
  twin = box(point(-6, -6, -6), point(0, 0, 0))
  expect settled_prior(closed(cube(6) + inside_out(each(halves, twin))), grid) succeeds

  // These two fill it exactly, though no face is written twice.
  lifts = box(point(0, 0, 0), point(6, 6, 2)) + box(point(0, 0, 2), point(6, 6, 6))
  expect settled_prior(closed(cube(6) + inside_out(lifts)), grid) fails Hollow { .. }
}

test "a prior file's pillars may cover the grid, and add up to their void with a reversed shell" {
  pillars = box(point(-2, -2, 0), point(0, 0, 2)) + box(point(-2, 0, 0), point(0, 2, 2))
  reversed = pillars + pillars[12..] + box(point(0, 0, -2), point(2, 2, 0))
  file = box(point(-2, -2, -2), point(0, 2, 2)) + inside_out(reversed)
  expect settled_prior(closed(file), grid_around(box(point(-3, -3, 0), point(3, 3, 1)))) succeeds
}

test "pillars that add up to exactly their void don't get it refused as hollow" with scenarios {
  pillars = block([0, 0, 0], [6, 6, 3]) + block([0, 0, 0], [3, 6, 6])
  with_tool(() => {
    expect run_both_ways(cube(6000) + inside_out(pillars)).all(it => inside_both(it) == 54)
  })
}

test "the joins between good lifts and panels aren't a two-sided part" with scenarios {
  design =
    [(0, 0), (0, 10), (5, 0), (5, 10)].flat_map(((x, z)) => block([x, 0, z], [x + 5, 10, z + 10]))
  with_tool(() => {
    expect run_on(design, block([0, 0, 0], [13, 10, 20]), 1000).stdout.ends_with(three_meters_east)
  })
}

test "good lifts and panels aren't refused in any order, though their joins have two sides" (
  angles: [Degrees; 2],
  seed: u64?,
  is_sorted: Bool,
  kind: FileKind,
) {
  cells =
    List.filled_by(8, at => SmallBlock { starts: [at % 2, at / 2 % 2, at / 4], lengths: [1, 1, 1] })
  var file = shuffled(tilted_by(cells.flat_map(cell => cell.in_meters()), angles), seed)
  if is_sorted { file.sort_by(triangle => triangle.rank()) }
  expect settled_as(kind, file, 100).triangles == file
}

test "two equal lifts enclose something, though one is inside out and they can't be told apart" (
  angles: [Degrees; 2],
  seed: u64,
  kind: FileKind,
) {
  lifts = cube(1000) + inside_out(box(point(0, 0, 1000), point(1000, 1000, 2000)))
  file = tilted_by(lifts, angles)

  // Rounding can make the lifts overlap around a voxel's center, which is refused in any order.
  _ = settled_as(kind, file, 100) catch Crossed(_) { return }
  expect settled_as(kind, shuffled(file, seed), 100) succeeds
}
