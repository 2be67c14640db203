import ./layout { Axis }

// Layer n has 2^n voxels of overbreak, so a level's total shows which layers it got.
fn overbreak_by_floor(start: Int, voxel: Int, banding: Banding) -> List<(Int, Int)> {
  axis = Axis { start, count: 4 }
  layers = [1, 2, 4, 8].map(overbreak => Breakage { overbreak, underbreak: 0 })
  group(Layout { voxel, x: axis, y: axis, z: axis }, layers, banding)
    .map((floor, level) => (floor, level.overbreak))
}

test "levels carry on below zero" {
  expect overbreak_by_floor(-200, 100, Banding { height: 200, datum: 0 }) == [(-200, 3), (0, 12)]
}

test "a center that's on a level's floor belongs to that level" {
  expect overbreak_by_floor(0, 100, Banding { height: 200, datum: 9150 })
    == [(-50, 1), (150, 6), (350, 8)]
}

test "a center that's half a millimeter under a floor belongs to the level below" {
  expect overbreak_by_floor(0, 3, Banding { height: 100, datum: 5 }) == [(-95, 3), (5, 12)]
}

test "a level that holds no layer's center is left out" {
  expect overbreak_by_floor(0, 100, Banding { height: 10, datum: 0 })
    == [(50, 1), (150, 2), (250, 4), (350, 8)]
}
