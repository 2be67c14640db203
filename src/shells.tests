// These tests call the real C module.
import ./grids { FileKind, settled_as }
import ./hollows { Hollow }
import ./lattice { SmallBlock }
import ./shapes {
  Degrees, both_ways, box, closed, cube, inside_out, inside_out_if, point, shuffled, tilted_by,
}

fn settle(triangles: [Triangle]) -> List<Triangle> { settled(closed(triangles), 1).triangles }

test "among many shells in any order, pillars stay and only the strays are turned" (seed: u64) {
  pillars = List.filled_by(3, at => box(point(70 * at + 1, 1, 1), point(70 * at + 68, 3, 3)))
  strays = List.filled_by(3, at => box(point(70 * at, 5, 0), point(70 * at + 69, 7, 2)))
  void = box(point(0, 0, 0), point(210, 4, 4)) + pillars.flat_map(pillar => inside_out(pillar))
  given = shuffled(void + strays.flat_map(stray => inside_out(stray)), seed)
  expected = shuffled(void + strays.flat_map(stray => stray), seed)
  expect settle(given) == expected
  expect settle(inside_out(given)) == inside_out(expected)
}

test "a shell that sticks out by one voxel is refused, wherever in a row that is" {
  end = each(3, 63, 64, 65, 128)
  void = box(point(0, 0, 0), point(end, 3, 3))
  pillar = inside_out(box(point(1, 1, 1), point(end, 2, 2)))
  expect settle(void + pillar) == void + pillar
  expect settle(void + inside_out(box(point(1, 1, 1), point(end + 1, 2, 2)))) fails Crossed { .. }
}

test "a void with a pillar may be written twice in one file" {
  void = cube(10) + inside_out(box(point(2, 2, 2), point(4, 4, 4)))
  expect settle(void + void) == void + void
}

test "a flattened speck or sliver is let through beside a real shell, but not alone" {
  at = point(2000, 0, 0)
  speck = box(at, point(2002, 2, 2))[1..]
  scrap = each(
    box(at, at),
    box(at, point(9000, 0, 0)),
    shapes.tetrahedron([at, point(9000, 0, 7000), point(2000, 500, 0), point(9000, 500, 7000)]),
    both_ways(speck),
  )
  expect settled(closed(scrap + cube(1000)), 100).triangles == scrap + cube(1000)
  expect settled(closed(scrap), 100) fails Hollow { .. }
}

fn beside_two_sided_tray(depth: Int) -> Mesh {
  tray = box(point(2000, 0, 0), point(9000, 9000, depth))
  closed(cube(1000) + both_ways(tray))
}

test "a two-sided surface is refused once it's half a voxel deep" {
  expect settled(beside_two_sided_tray(49), 100) succeeds
  expect settled(beside_two_sided_tray(50), 100) fails Hollow { corner: Point { x: 2000, .. } }
}

fn grid_around(solid: List<Triangle>) -> Layout {
  Layout.around([closed(solid)], 1) else panic("it's within the limit")
}

test "a prior file's shells go by the stope's grid alone" {
  drive = box(point(-5_000_000, 0, 0), point(5_000_000, 4, 4))
  rib = inside_out(box(point(1, 1, 1), point(3, 9000, 3)))
  given = closed(drive + rib)

  // The rib is a pillar on one grid, is a void on another, and is both on the last.
  pillared = settled_prior(given, grid_around(cube(4)))
  expect pillared.triangles == drive + rib and pillared.in_pillar.count(it => it) == rib.size
  expect settled_prior(given, grid_around(box(point(0, 4, 0), point(4, 8, 4))))
    == closed(drive + inside_out(rib))
  expect settled_prior(given, grid_around(cube(5))) fails Crossed { .. }
}

test "a prior file that encloses nothing is refused, even off the grid" {
  far = box(point(9000, 0, 0), point(9009, 9, 9))
  expect settled_prior(closed(far), grid_around(cube(4))) == closed(far)
  expect settled_prior(closed(both_ways(far)), grid_around(cube(4))) fails Hollow { .. }
}

test "a prior file whose volumes only add up to nothing isn't refused for missing the grid" {
  grid = grid_around(box(point(90, 0, 0), point(94, 4, 4)))
  halves = box(point(0, 0, 0), point(6, 6, 3)) + box(point(0, 0, 0), point(3, 6, 6))
  twin = box(point(-6, -6, -6), point(0, 0, 0))
  expect settled_prior(closed(cube(6) + inside_out(each(halves, twin))), grid) succeeds

  // These two fill it exactly, though no face is written twice.
  lifts = box(point(0, 0, 0), point(6, 6, 2)) + box(point(0, 0, 2), point(6, 6, 6))
  expect settled_prior(closed(cube(6) + inside_out(lifts)), grid) fails Hollow { .. }
}

test "a prior file's pillars may cover the grid, and add up to their void with a reversed shell" {
  pillars = box(point(-2, -2, 0), point(0, 0, 2)) + box(point(-2, 0, 0), point(0, 2, 2))
  reversed = pillars + pillars[12..] + box(point(0, 0, -2), point(2, 2, 0))
  file = box(point(-2, -2, -2), point(0, 2, 2)) + inside_out(reversed)
  expect settled_prior(closed(file), grid_around(box(point(-3, -3, 0), point(3, 3, 1)))) succeeds
}

// How an exporter writes both sides of a box, or of three or more of its faces.
data Doubling { missing: Missing, has_other_diagonals: Bool, is_face_by_face: Bool }
type Missing = Int where 0 <= it <= 3

fn Doubling.of(self, solid: [Triangle]) -> List<Triangle> {
  fronts = solid[2 * @missing..]
  backs = if @has_other_diagonals { shapes.backs_of(fronts) } else { inside_out(fronts) }
  if not @is_face_by_face { return fronts + backs }
  List
    .filled_by(fronts.size / 2, at => 2 * at)
    .flat_map(at => fronts[at..at + 2] + backs[at..at + 2])
}

test "a two-sided surface is refused at any tilt, however it's written" (
  doubling: Doubling,
  angles: [Degrees; 2],
  seed: u64?,
  kind: FileKind,
) {
  surface = doubling.of(box(point(0, 0, 0), point(3000, 4000, 5000)))
  expect settled_as(kind, shuffled(tilted_by(surface, angles), seed), 100) fails Hollow { .. }
}

type Skin = Int where 0 <= it <= 4
type FineVoxel = Int where 20 <= it <= 200
type Filling = whole | halves | overlapping_halves

fn area_of(solid: [Triangle]) -> F64 {
  solid.sum(triangle => {
    span = mesh.normal_of(triangle)
    F64(span.x.abs() + span.y.abs() + span.z.abs()) / 2.0
  })
}

test "a void is refused just when its pillars leave under 2 mm, and under a fiftieth of a voxel" (
  skins: [Skin; 3],
  filling: Filling,
  is_in_lifts: Bool,
  is_inside_out: Bool,
  voxel: FineVoxel,
  kind: FileKind,
) {
  low = point(skins[0], skins[1], skins[2])
  high = point(1000 - low.x, 1000 - low.y, 1000 - low.z)
  overlap = if filling == :overlapping_halves { 90 } else { 0 }
  pillars = if filling == :whole {
    box(low, high)
  } else {
    box(low, Point { ..high, x: 500 + overlap }) + box(Point { ..low, x: 500 }, high)
  }

  void = if is_in_lifts and filling != :whole {
    box(point(0, 0, 0), point(1000, 1000, 800)) + box(point(0, 0, 800), point(1000, 1000, 1000))
  } else {
    cube(1000)
  }

  file = void + inside_out(pillars)
  room = 1_000_000_000 - (high.x - low.x) * (high.y - low.y) * (high.z - low.z)
  thickness = 2.0 * F64(room) / area_of(file)
  written = inside_out_if(is_inside_out, file)
  if thickness < 2.0 and thickness < F64(voxel) / 50.0 {
    expect settled_as(kind, written, voxel) fails Hollow { .. }
  } else {
    expect settled_as(kind, written, voxel) succeeds
  }
}

test "a two-sided part is refused, whichever good shells are written before and after it" (
  part: SmallBlock,
  doubling: Doubling,
  good: [SmallBlock; 2],
  place: Missing,
  angles: [Degrees; 2],
  seed: u64?,
  kind: FileKind,
) {
  var solids = good.map(cell => cell.in_meters())
  solids.insert(place % 3, shuffled(doubling.of(part.in_meters()), seed))
  expect settled_as(kind, tilted_by(solids.flat_map(it => it), angles), 100) fails Hollow { .. }
}

test "a two-sided part that shares only a corner is refused in any order" (
  doubling: Doubling,
  is_inside: Bool,
  angles: [Degrees; 2],
  seed: u64,
  kind: FileKind,
) {
  part = box(
    point(if is_inside { 0 } else { -1000 }, 2000, 2000),
    point(if is_inside { 1000 } else { 0 }, 3000, 3000),
  )
  file = tilted_by(cube(3000) + doubling.of(part), angles)
  expect settled_as(kind, shuffled(file, seed), 100) fails Hollow { .. }
}

test "good lifts and panels aren't refused in any order, though their joins have two sides" (
  angles: [Degrees; 2],
  seed: u64?,
  is_sorted: Bool,
  kind: FileKind,
) {
  cells =
    List.filled_by(8, at => SmallBlock { starts: [at % 2, at / 2 % 2, at / 4], lengths: [1, 1, 1] })
  var file = shuffled(tilted_by(cells.flat_map(cell => cell.in_meters()), angles), seed)
  if is_sorted { file.sort_by(triangle => triangle.rank()) }
  expect settled_as(kind, file, 100).triangles == file
}

type Gap = Int where 0 <= it <= 4
type Reach = Int where 1 <= it <= 4

// Four blocks are parted by a level gap and an upright one, which each hold a layer of centers. The
// pillar crosses both, and may hold no other centers, or stick out to the north by one layer.
test "a pillar is one just when it crosses no gap over 2 mm, and doesn't stick out" (
  gaps: [Gap; 2],
  reaches: [Reach; 2],
  sticks_out: Bool,
  is_inside_out: Bool,
  is_prior: Bool,
) {
  [across, up] = gaps.map(gap => [(0, 450 - gap / 2), (450 + gap - gap / 2, 900)])
    else panic("there are two gaps")

  blocks = across.flat_map(((west, east)) => {
    up.flat_map(((low, high)) => box(point(west, 0, low), point(east, 500, high)))
  })

  (wide, tall) = (60 * reaches[0], 60 * reaches[1])
  north = if sticks_out { 551 } else { 300 }
  pillar = box(point(450 - wide, 200, 450 - tall), point(450 + wide, north, 450 + tall))
  file = if is_inside_out { inside_out(blocks) + pillar } else { blocks + inside_out(pillar) }
  kind: FileKind = if is_prior { :near_prior } else { :design }
  if not sticks_out and gaps.all(gap => gap <= 2) {
    expect settled_as(kind, file, 100).in_pillar == List.filled(48, false) + List.filled(12, true)
  } else if wide > 100 and tall > 100 {
    expect settled_as(kind, file, 100) fails Crossed { .. }
  }
}

test "a pillar through stepped lifts is one at any tilt" (angles: [Degrees; 2], is_prior: Bool) {
  lifts = box(point(0, 0, 0), point(900, 900, 500)) + box(point(90, 70, 500), point(800, 990, 999))
  file = tilted_by(lifts + inside_out(box(point(150, 150, 200), point(750, 750, 800))), angles)
  expect settled_as(if is_prior { :near_prior } else { :design }, file, 10).in_pillar
    == List.filled(24, false) + List.filled(12, true)
}

test "a lift that's inside out and just fills a crack is turned, and isn't a pillar" {
  lifts = box(point(0, 0, 0), point(90, 90, 44)) + box(point(0, 0, 46), point(90, 90, 90))
  filler = box(point(0, 0, 44), point(90, 90, 46))
  expect settled(closed(lifts + inside_out(filler)), 10) == closed(lifts + filler)
}

test "two equal lifts enclose something, though one is inside out and they can't be told apart" (
  angles: [Degrees; 2],
  seed: u64,
  kind: FileKind,
) {
  lifts = cube(1000) + inside_out(box(point(0, 0, 1000), point(1000, 1000, 2000)))
  file = tilted_by(lifts, angles)

  // Rounding can make the lifts overlap around a voxel's center, which is refused in any order.
  _ = settled_as(kind, file, 100) catch Crossed(_) { return }
  expect settled_as(kind, shuffled(file, seed), 100) succeeds
}
