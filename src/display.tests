import ./layout { Axis, VoxelSize }

fn one_voxel(voxel: VoxelSize) -> Layout {
  axis = Axis { start: 0, count: 1 }
  Layout { voxel, x: axis, y: axis, z: axis }
}

expect cubic_meters(one_voxel(100), 1_234_500) == "1,234.500"
expect cubic_meters(one_voxel(250), 1) == "0.015625"
expect cubic_meters(one_voxel(33), 1) == "0.000035937"
expect cubic_meters(one_voxel(2000), 3) == "24"
expect position(-1, 0, 7_654_321_987) == "(-0.001, 0.000, 7654321.987)"

type Side = Int where 1 <= it <= 2000

test "cubic meters are printed without rounding" (voxel: Side, voxels: u16) {
  (whole, fraction) = cubic_meters(one_voxel(voxel), voxels).replace(",", "").cut('.')
  expect "{whole}{(fraction else "").pad_end(9, '0')}".to_int() == voxel * voxel * voxel * voxels
}
