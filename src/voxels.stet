// A stope's voxel grid, which the C module in c/ keeps. voxels.c answers the port.
//
// C knows nothing of the mine's coordinates. Its grid has a corner at zero.

pub foreign type Grid

pub data OutOfMemory {}

// The number of voxels in each of the four classes.
pub data Counts { inside_both: Int, overbreak: Int, underbreak: Int, outside_both: Int }

pub data Breakage { overbreak: Int, underbreak: Int }

pub data WallPatches { overbreak: Patch, underbreak: Patch }

// If it has any voxels, the other fields are about the one whose center is furthest from the
// design.
pub data Patch { voxels: Int, depth_micrometers: Int, column: Int, row: Int, layer: Int }
  where voxels >= 0

// A solid is nine numbers for each triangle of a closed mesh: the x, y and z of its three corners,
// in millimeters, all within the grid. Adding one marks each voxel whose center is inside it.
pub port Voxels {
  Grid.open(columns: Int, rows: Int, layers: Int, voxel_size: Int) -> Grid fails OutOfMemory
  Grid.add_design(edit self, solid: [i32]) fails OutOfMemory
  Grid.add_scan(edit self, solid: [i32]) fails OutOfMemory

  // C doesn't read `size`. It's what the caller knows the grid's size to be.
  Grid.count(self, size: Int) readonly -> Counts
    guarded claim result.inside_both >= 0, result.overbreak >= 0
    guarded claim result.underbreak >= 0, result.outside_both >= 0
    guarded claim result.inside_both + result.overbreak + result.underbreak + result.outside_both
      == size

  // Lists the layers from the bottom up. C doesn't read `totals`, which is what `count` returned.
  Grid.count_layers(self, totals: Counts) readonly -> List<Breakage>
    guarded claim result.all(layer => layer.overbreak >= 0 and layer.underbreak >= 0)
    guarded claim result.sum(layer => layer.overbreak) == totals.overbreak
    guarded claim result.sum(layer => layer.underbreak) == totals.underbreak

  // Gives each voxel of overbreak or underbreak to the wall of the nearest face. `faces` is like a
  // solid, `walls` numbers the wall of each, and the result is indexed by those numbers.
  Grid.count_walls(self, faces: [i32], walls: [u8], wall_count: u8, totals: Counts) readonly
    -> List<WallPatches> fails OutOfMemory
    require not walls.is_empty(), faces.size == 9 * walls.size, walls.all(wall => wall < wall_count)
    guarded claim if succeeds { result.size == wall_count and adds_up(result, totals) }
}

pub fn adds_up(walls: [WallPatches], totals: Counts) -> Bool {
  walls.sum(wall => wall.overbreak.voxels) == totals.overbreak
    and walls.sum(wall => wall.underbreak.voxels) == totals.underbreak
}
