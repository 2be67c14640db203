// A stope's voxel grid, which the C module in c/ keeps. voxels.c answers the port.
//
// C knows nothing of the mine's coordinates. Its grid has a corner at zero.
import ./layout { VoxelCount }
import ./mesh { Role }

pub foreign type Grid

pub data OutOfMemory {}

// How many voxels a grid has along x, y and z.
pub data Shape { columns: VoxelCount, rows: VoxelCount, layers: VoxelCount }

// The number of voxels in each of the four classes.
pub data Counts { inside_both: Int, overbreak: Int, underbreak: Int, outside_both: Int }

// Whether a solid holds any voxel that's inside the grid's design, and any that's outside it.
pub data Overlap { has_inside: Bool, has_outside: Bool }

pub data Breakage { overbreak: Int, underbreak: Int }

pub data WallPatches { overbreak: Patch, underbreak: Patch }

// If it has any voxels, the other fields are about the one whose center is furthest from the
// wall.
pub data Patch { voxels: Int, depth_micrometers: Int, column: Int, row: Int, layer: Int }
  where voxels >= 0, depth_micrometers >= 0

// A mesh's faces, without its scraps. `corners` is like a solid that faces outward, and the rest
// have an item for each.
pub data Faces {
  corners: List<i32>,
  walls: List<u8>,
  opposite_walls: List<u8>,  // The wall that each would be on if it were turned over.
  sheets: List<u32>,
  roles: List<Role>,
}
  where not walls.is_empty(),
    corners.size == 9 * walls.size,
    opposite_walls.size == walls.size,
    sheets.size == walls.size,
    roles.size == walls.size

// A solid is nine numbers for each triangle of a closed mesh: the x, y and z of its three corners,
// in millimeters, all within reach of the grid. Adding one marks each voxel whose center is inside
// it. `roles` has an item for each triangle.
//
// C doesn't read `shape` or `totals`, which are for checking its answers. `shape` is what the grid
// was opened with, and `totals` is what `count` returned.
pub port Voxels {
  Grid.open(columns: Int, rows: Int, layers: Int, voxel_size: Int) -> Grid fails OutOfMemory

  Grid.add_design(edit self, solid: [i32], roles: [Role]) fails OutOfMemory
    require solid.size == 9 * roles.size

  Grid.add_scan(edit self, solid: [i32], roles: [Role]) fails OutOfMemory
    require solid.size == 9 * roles.size

  // Takes the solid's voxels out of the design, and out of the scans that have been added so far.
  Grid.take_out(edit self, solid: [i32], roles: [Role]) fails OutOfMemory
    require solid.size == 9 * roles.size

  Grid.compare(self, solid: [i32]) readonly -> Overlap fails OutOfMemory

  // Says of each shell whether it holds a voxel that's outside the design, and not just in one of
  // its cracks. `sizes` counts each one's triangles. `design` is the grid's, and faces outward.
  Grid.find_overhangs(self, design: [i32], shells: [i32], sizes: [u32]) readonly -> List<Bool>
    fails OutOfMemory
    require shells.size == 9 * sizes.sum(size => Int(size))
    guarded claim if succeeds { result.size == sizes.size }

  // The widest gap between two solids that C takes for a crack, in millimeters.
  widest_crack() readonly -> F64

  // The cubic millimeters that the faces enclose, less their pillars. Each is counted once.
  volume_of(faces: Faces) readonly -> F64 fails OutOfMemory

  // Says of each thin surface whether it touches or crosses the solid's faces, or has only a crack
  // between it and those faces on both of its sides. `sizes` counts each one's triangles.
  find_touches(solid: [i32], surfaces: [i32], sizes: [u32]) readonly -> List<Bool> fails OutOfMemory
    require not sizes.is_empty(), surfaces.size == 9 * sizes.sum(size => Int(size))
    guarded claim if succeeds { result.size == sizes.size }

  Grid.count(self, shape: Shape) readonly -> Counts
    guarded claim result.inside_both >= 0, result.overbreak >= 0
    guarded claim result.underbreak >= 0, result.outside_both >= 0
    guarded claim result.inside_both + result.overbreak + result.underbreak + result.outside_both
      == shape.columns * shape.rows * shape.layers

  // Lists the layers from the bottom up. Only its place in the list says how high a layer is.
  Grid.count_layers(self, shape: Shape, totals: Counts) readonly -> List<Breakage>
    guarded claim result.size == shape.layers
    guarded claim result.all(layer => layer.overbreak >= 0 and layer.underbreak >= 0)
    guarded claim result.sum(layer => layer.overbreak) == totals.overbreak
    guarded claim result.sum(layer => layer.underbreak) == totals.underbreak

  // Gives each voxel of overbreak or underbreak to the wall of the nearest face, once the faces are
  // trimmed of what other sheets bury. The result is indexed by the walls' numbers. The last wall
  // is for overbreak that's more than 2 mm nearer to one of `priors`, which have been taken out.
  Grid.count_walls(
    self,
    faces: Faces,
    priors: [Faces],
    wall_count: u8,
    shape: Shape,
    totals: Counts,
  ) readonly -> List<WallPatches> fails OutOfMemory
    require (faces.walls + faces.opposite_walls).all(wall => wall < Int(wall_count) - 1)
    guarded claim if succeeds { result.size == wall_count and adds_up(result, totals) }
    guarded claim if succeeds {
      result.all(wall => shape.has(wall.overbreak) and shape.has(wall.underbreak))
    }
}

// Whether a patch's deepest voxel, if it has one, is in the grid.
pub fn Shape.has(self, patch: Patch) -> Bool {
  patch.voxels == 0
    or (0 <= patch.column < @columns and 0 <= patch.row < @rows and 0 <= patch.layer < @layers)
}

pub fn adds_up(walls: [WallPatches], totals: Counts) -> Bool {
  walls.sum(wall => wall.overbreak.voxels) == totals.overbreak
    and walls.sum(wall => wall.underbreak.voxels) == totals.underbreak
}
