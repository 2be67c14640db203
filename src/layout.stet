// Where a stope's voxels are. Their faces lie on multiples of the voxel size in the mine's
// coordinates, so a voxel is the same piece of rock whichever meshes the grid is laid around.
import ./mesh { Coordinate, Mesh, Point }

// Two kilometers. The volume of a larger cube wouldn't fit in 64 bits of cubic millimeters.
pub const max_span = 2_000_000

pub type VoxelSize = Int where 1 <= it <= max_span
pub type VoxelCount = Int where 1 <= it <= max_span

// The grid's voxels in one direction. The first begins at `start` millimeters.
pub data Axis { start: Int, count: VoxelCount }

pub data Layout { voxel: VoxelSize, x: Axis, y: Axis, z: Axis }
  where x.count * voxel <= max_span, y.count * voxel <= max_span, z.count * voxel <= max_span

// Rounds down to a whole millimeter.
pub fn Axis.center(self, index: Int, voxel: VoxelSize) -> Int { @start + index * voxel + voxel / 2 }

pub fn Layout.size(self) -> Int { @x.count * @y.count * @z.count }

// Returns the volume of that many voxels, in cubic millimeters.
pub fn Layout.volume(self, voxels: Int) -> Int {
  claim result == voxels * (@voxel * @voxel * @voxel)

  voxels * @voxel.pow(3)
}

spec fn spans(axis: Axis, voxel: Int, at: Int) -> Bool {
  axis.start <= at <= axis.start + axis.count * voxel
}

spec fn covers(layout: Layout, point: Point) -> Bool {
  spans(layout.x, layout.voxel, point.x)
    and spans(layout.y, layout.voxel, point.y)
    and spans(layout.z, layout.voxel, point.z)
}

// Returns the smallest grid that holds all of the meshes, or none if that's wider than `max_span`.
pub fn Layout.around(meshes: [Mesh], voxel: VoxelSize) -> Layout? {
  require not meshes.is_empty()
  claim if result is some(layout) {
    layout.voxel == voxel and every solid in meshes {
      every triangle in solid.triangles {
        covers(layout, triangle.a) and covers(layout, triangle.b) and covers(layout, triangle.c)
      }
    }
  }

  (low, high) = bounds(meshes)
  Layout {
    voxel,
    x: try Axis.between(low.x, high.x, voxel),
    y: try Axis.between(low.y, high.y, voxel),
    z: try Axis.between(low.z, high.z, voxel),
  }
}

fn Axis.between(low: Coordinate, high: Coordinate, voxel: VoxelSize) -> Axis? {
  claim if result is some(axis) {
    axis.start <= low and high <= axis.start + axis.count * voxel
  }

  start = low.floor_div(voxel) * voxel
  count = max((high - start).ceil_div(voxel), 1)  // A flat mesh still gets a layer.
  if count * voxel > max_span { return none }
  Axis { start, count }
}

spec fn is_between(low: Point, point: Point, high: Point) -> Bool {
  low.x <= point.x <= high.x and low.y <= point.y <= high.y and low.z <= point.z <= high.z
}

spec fn holds(low: Point, high: Point, triangles: [mesh.Triangle]) -> Bool {
  every triangle in triangles {
    is_between(low, triangle.a, high)
      and is_between(low, triangle.b, high)
      and is_between(low, triangle.c, high)
  }
}

fn bounds(meshes: [Mesh]) -> (Point, Point) {
  require not meshes.is_empty()
  claim every solid in meshes { holds(result.0, result.1, solid.triangles) }

  var low = meshes[0].triangles[0].a, high = meshes[0].triangles[0].a
  for solid in meshes {
    for triangle in solid.triangles {
      low = lowest(lowest(low, triangle.a), lowest(triangle.b, triangle.c))
      high = highest(highest(high, triangle.a), highest(triangle.b, triangle.c))
    }
  }

  (low, high)
}

fn lowest(p: Point, q: Point) -> Point {
  Point { x: min(p.x, q.x), y: min(p.y, q.y), z: min(p.z, q.z) }
}

fn highest(p: Point, q: Point) -> Point {
  Point { x: max(p.x, q.x), y: max(p.y, q.y), z: max(p.z, q.z) }
}
