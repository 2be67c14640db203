// Where a stope's voxels are. Their faces lie on multiples of the voxel size in the mine's
// coordinates, so a voxel is the same piece of rock whichever meshes the grid is laid around.
import ./mesh { Coordinate, Mesh, Point, highest, lowest }

// Two kilometers. The volume of a larger cube wouldn't fit in 64 bits of cubic millimeters.
pub const max_span = 2_000_000

// Ten kilometers, which is how far a prior void may go beyond the grid along each axis.
const max_reach = 10_000_000

pub type VoxelSize = Int where 1 <= it <= max_span
pub type VoxelCount = Int where 1 <= it <= max_span

// The grid's voxels in one direction. The first begins at `start` millimeters.
pub data Axis { start: Int, count: VoxelCount }

pub data Layout { voxel: VoxelSize, x: Axis, y: Axis, z: Axis }
  where x.count * voxel <= max_span, y.count * voxel <= max_span, z.count * voxel <= max_span

// No grid within `max_span` would hold the meshes.
pub data TooWide {}

// Rounds down to a whole millimeter.
pub fn Axis.center(self, index: Int, voxel: VoxelSize) -> Int { @start + index * voxel + voxel / 2 }

pub fn Layout.size(self) -> Int { @x.count * @y.count * @z.count }

// Returns the volume of that many voxels, in cubic millimeters.
pub fn Layout.volume(self, voxels: Int) -> Int {
  claim result == voxels * (@voxel * @voxel * @voxel)

  voxels * @voxel.pow(3)
}

pub fn Layout.has_in_reach(self, solid: Mesh) -> Bool {
  claim result == is_in_reach(self, solid)

  solid.triangles.all(triangle => triangle.corners().all(corner => {
    @x.has_in_reach(corner.x, @voxel)
      and @y.has_in_reach(corner.y, @voxel)
      and @z.has_in_reach(corner.z, @voxel)
  }))
}

fn Axis.has_in_reach(self, at: Coordinate, voxel: VoxelSize) -> Bool {
  -max_reach <= at - @start <= @count * voxel + max_reach
}

// Whether no corner is more than 10 km beyond the grid along any axis.
pub spec fn is_in_reach(layout: Layout, solid: Mesh) -> Bool {
  every triangle in solid.triangles {
    is_near(layout, triangle.a) and is_near(layout, triangle.b) and is_near(layout, triangle.c)
  }
}

spec fn is_near(layout: Layout, point: Point) -> Bool {
  beyond(layout.x, layout.voxel, point.x) <= 10_000_000
    and beyond(layout.y, layout.voxel, point.y) <= 10_000_000
    and beyond(layout.z, layout.voxel, point.z) <= 10_000_000
}

spec fn beyond(axis: Axis, voxel: Int, at: Int) -> Int {
  max(axis.start - at, at - (axis.start + axis.count * voxel))
}

pub spec fn spans(axis: Axis, voxel: Int, at: Int) -> Bool {
  axis.start <= at <= axis.start + axis.count * voxel
}

spec fn covers(layout: Layout, point: Point) -> Bool {
  spans(layout.x, layout.voxel, point.x)
    and spans(layout.y, layout.voxel, point.y)
    and spans(layout.z, layout.voxel, point.z)
}

// Whether the voxels' faces are on multiples of their size, and no corner is off the grid.
pub spec fn suits(layout: Layout, meshes: [Mesh]) -> Bool {
  layout.x.start % layout.voxel == 0
    and layout.y.start % layout.voxel == 0
    and layout.z.start % layout.voxel == 0
    and every solid in meshes {
      every triangle in solid.triangles {
        covers(layout, triangle.a) and covers(layout, triangle.b) and covers(layout, triangle.c)
      }
    }
}

// Comparing the starts settles which side of a flat mesh its one layer is on.
spec fn is_as_tight(axis: Axis, other: Axis) -> Bool {
  axis.count <= other.count and axis.start >= other.start
}

// Returns the smallest grid that holds all of the meshes, or none if that's wider than `max_span`.
pub fn Layout.around(meshes: [Mesh], voxel: VoxelSize) -> Layout? {
  require not meshes.is_empty()
  claim if result is some(layout) { layout.voxel == voxel and suits(layout, meshes) }

  // If any grid within the limit would do, there is a result, and it's no larger in any direction.
  claim every other: Layout {
    if other.voxel == voxel and suits(other, meshes) {
      result is some(layout)
        and is_as_tight(layout.x, other.x)
        and is_as_tight(layout.y, other.y)
        and is_as_tight(layout.z, other.z)
    }
  }

  (low, high) = bounds(meshes)
  Layout {
    voxel,
    x: try Axis.between(low.x, high.x, voxel),
    y: try Axis.between(low.y, high.y, voxel),
    z: try Axis.between(low.z, high.z, voxel),
  }
}

// So a scan that's given twice, or in another order, doesn't move the grid.
pub proof fn repeats_keep_the_grid(meshes: [Mesh], others: [Mesh], voxel: VoxelSize) {
  require not meshes.is_empty(), not others.is_empty()
  require every solid in meshes { others.has(solid) }, every solid in others { meshes.has(solid) }
  claim Layout.around(meshes, voxel) == Layout.around(others, voxel)
}

spec fn reaches(axis: Axis, voxel: VoxelSize, low: Int, high: Int) -> Bool {
  axis.start % voxel == 0
    and axis.count * voxel <= max_span
    and axis.start <= low
    and high <= axis.start + axis.count * voxel
}

fn Axis.between(low: Coordinate, high: Coordinate, voxel: VoxelSize) -> Axis? {
  claim if result is some(axis) { reaches(axis, voxel, low, high) }
  claim every other: Axis {
    if reaches(other, voxel, low, high) { result is some(axis) and is_as_tight(axis, other) }
  }

  start = low.floor_div(voxel) * voxel
  count = max((high - start).ceil_div(voxel), 1)  // A flat mesh still gets a layer.
  if count * voxel > max_span { return none }
  Axis { start, count }
}

spec fn is_between(low: Point, point: Point, high: Point) -> Bool {
  low.x <= point.x <= high.x and low.y <= point.y <= high.y and low.z <= point.z <= high.z
}

spec fn holds(low: Point, high: Point, triangles: [mesh.Triangle]) -> Bool {
  every triangle in triangles {
    is_between(low, triangle.a, high)
      and is_between(low, triangle.b, high)
      and is_between(low, triangle.c, high)
  }
}

fn bounds(meshes: [Mesh]) -> (Point, Point) {
  require not meshes.is_empty()
  claim every solid in meshes { holds(result.0, result.1, solid.triangles) }
  claim every layout: Layout {
    if suits(layout, meshes) { covers(layout, result.0) and covers(layout, result.1) }
  }

  var low = meshes[0].triangles[0].a, high = meshes[0].triangles[0].a
  for solid in meshes {
    for triangle in solid.triangles {
      low = lowest(lowest(low, triangle.a), lowest(triangle.b, triangle.c))
      high = highest(highest(high, triangle.a), highest(triangle.b, triangle.c))
    }
  }

  (low, high)
}
