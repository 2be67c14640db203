// These tests call the real C module.
import ./grids { FileKind, grid_around, settled_as }
import ./shapes { Degrees, box, closed, cube, inside_out, point, shuffled, tilted_by }

fn settle(triangles: [Triangle]) -> List<Triangle> { settled(closed(triangles), 1).triangles }

test "among many shells in any order, pillars stay and only the strays are turned" (seed: u64) {
  pillars = List.filled_by(3, at => box(point(70 * at + 1, 1, 1), point(70 * at + 68, 3, 3)))
  strays = List.filled_by(3, at => box(point(70 * at, 5, 0), point(70 * at + 69, 7, 2)))
  void = box(point(0, 0, 0), point(210, 4, 4)) + pillars.flat_map(pillar => inside_out(pillar))
  given = shuffled(void + strays.flat_map(stray => inside_out(stray)), seed)
  expected = shuffled(void + strays.flat_map(stray => stray), seed)
  expect settle(given) == expected
  expect settle(inside_out(given)) == inside_out(expected)
}

test "a shell that sticks out by one voxel is refused, wherever in a row that is" {
  end = each(3, 63, 64, 65, 128)
  void = box(point(0, 0, 0), point(end, 3, 3))
  pillar = inside_out(box(point(1, 1, 1), point(end, 2, 2)))
  expect settle(void + pillar) == void + pillar
  expect settle(void + inside_out(box(point(1, 1, 1), point(end + 1, 2, 2)))) fails Crossed { .. }
}

test "a void with a pillar may be written twice in one file" {
  void = cube(10) + inside_out(box(point(2, 2, 2), point(4, 4, 4)))
  expect settle(void + void) == void + void
}

test "a prior file's shells go by the stope's grid alone" {
  drive = box(point(-5_000_000, 0, 0), point(5_000_000, 4, 4))
  rib = inside_out(box(point(1, 1, 1), point(3, 9000, 3)))
  given = closed(drive + rib)

  // The rib is a pillar on one grid, is a void on another, and is both on the last.
  pillared = settled_prior(given, grid_around(cube(4)))
  expect pillared.triangles == drive + rib and pillared.in_pillar.count(it => it) == rib.size
  expect settled_prior(given, grid_around(box(point(0, 4, 0), point(4, 8, 4))))
    == closed(drive + inside_out(rib))
  expect settled_prior(given, grid_around(cube(5))) fails Crossed { .. }
}

type Gap = Int where 0 <= it <= 4
type Reach = Int where 1 <= it <= 4

// Four blocks are parted by a level gap and an upright one, which each hold a layer of centers. The
// pillar crosses both, and may hold no other centers, or stick out to the north by one layer.
test "a pillar is one just when it crosses no gap over 2 mm, and doesn't stick out" (
  gaps: [Gap; 2],
  reaches: [Reach; 2],
  sticks_out: Bool,
  is_inside_out: Bool,
  is_prior: Bool,
) {
  [across, up] = gaps.map(gap => [(0, 450 - gap / 2), (450 + gap - gap / 2, 900)])
    else panic("there are two gaps")

  blocks = across.flat_map(((west, east)) => {
    up.flat_map(((low, high)) => box(point(west, 0, low), point(east, 500, high)))
  })

  (wide, tall) = (60 * reaches[0], 60 * reaches[1])
  north = if sticks_out { 551 } else { 300 }
  pillar = box(point(450 - wide, 200, 450 - tall), point(450 + wide, north, 450 + tall))
  file = if is_inside_out { inside_out(blocks) + pillar } else { blocks + inside_out(pillar) }
  kind: FileKind = if is_prior { :near_prior } else { :design }
  if not sticks_out and gaps.all(gap => gap <= 2) {
    expect settled_as(kind, file, 100).in_pillar == List.filled(48, false) + List.filled(12, true)
  } else if wide > 100 and tall > 100 {
    expect settled_as(kind, file, 100) fails Crossed { .. }
  }
}

test "a pillar through stepped lifts is one at any tilt" (angles: [Degrees; 2], is_prior: Bool) {
  lifts = box(point(0, 0, 0), point(900, 900, 500)) + box(point(90, 70, 500), point(800, 990, 999))
  file = tilted_by(lifts + inside_out(box(point(150, 150, 200), point(750, 750, 800))), angles)
  expect settled_as(if is_prior { :near_prior } else { :design }, file, 10).in_pillar
    == List.filled(24, false) + List.filled(12, true)
}

test "a lift that's inside out and just fills a crack is turned, and isn't a pillar" {
  lifts = box(point(0, 0, 0), point(90, 90, 44)) + box(point(0, 0, 46), point(90, 90, 90))
  filler = box(point(0, 0, 44), point(90, 90, 46))
  expect settled(closed(lifts + inside_out(filler)), 10) == closed(lifts + filler)
}
