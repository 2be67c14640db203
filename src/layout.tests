import ./shapes { box, closed, cube, point }

test "a grid reaches out to the next multiple of the voxel size, on both sides of zero" {
  design = closed(box(point(-150, 0, 1000), point(200, 1, 1300)))
  scan = closed(box(point(0, -100, 999), point(201, 0, 1300)))
  expect Layout.around([design, scan], 100) == Layout {
    voxel: 100,
    x: Axis { start: -200, count: 5 },
    y: Axis { start: -100, count: 2 },
    z: Axis { start: 900, count: 4 },
  }
}

test "a flat mesh gets one layer" {
  expect Layout.around([closed(box(point(0, 0, 0), point(5, 5, 0)))], 5)?.size() == 1
}

test "the widest grid's volume fits, and a wider grid is refused" {
  voxel = each(1, 100, 2_000_000)
  layout = Layout.around([closed(cube(2_000_000))], voxel) else panic("it's within the limit")
  expect layout.volume(layout.size()) == 8_000_000_000_000_000_000
  expect Layout.around([closed(cube(2_000_001))], voxel) is none
}

test "the limit is on the grid in each direction, which may be wider than its meshes" {
  (x, y, z) = each((1, 0, 0), (0, 1, 0), (0, 0, 1))
  solid = closed(box(point(x, y, z), point(2_000_000 + x, 2_000_000 + y, 2_000_000 + z)))
  expect Layout.around([solid], 1) is not none
  expect Layout.around([solid], 100) is none
}

test "a solid is in reach up to 10 km beyond each of the grid's six sides" {
  layout = Layout.around([closed(box(point(-150, 0, 0), point(150, 1, 300)))], 100)
    else panic("it's within the limit")

  for (at, is_allowed) in [(10_000_000, true), (10_000_001, false)] {
    low = [point(-200 - at, 0, 0), point(0, -at, 0), point(0, 0, -at)]
    high = [point(200 + at, 0, 0), point(0, 100 + at, 0), point(0, 0, 300 + at)]
    for corner in copy low[..] + high {
      expect layout.has_in_reach(closed(box(point(0, 0, 0), corner))) == is_allowed
    }
  }
}
