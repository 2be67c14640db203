// A stope's voxel grid, which the C module in c/ keeps. voxels.c answers the port.
//
// C knows nothing of the mine's coordinates. Its grid has a corner at zero.

pub foreign type Grid

pub data OutOfMemory {}

// The number of voxels in each of the four classes.
pub data Counts { inside_both: Int, overbreak: Int, underbreak: Int, outside_both: Int }

pub data Breakage { overbreak: Int, underbreak: Int }

// A solid is nine numbers for each triangle of a closed mesh: the x, y and z of its three corners,
// in millimeters, all within the grid. Adding one marks each voxel whose center is inside it.
pub port Voxels {
  Grid.open(columns: Int, rows: Int, layers: Int, voxel_size: Int) -> Grid fails OutOfMemory
  Grid.add_design(edit self, solid: [i32]) fails OutOfMemory
  Grid.add_scan(edit self, solid: [i32]) fails OutOfMemory

  // C doesn't read `size`. It's what the caller knows the grid's size to be.
  Grid.count(self, size: Int) readonly -> Counts
    guarded claim result.inside_both >= 0, result.overbreak >= 0
    guarded claim result.underbreak >= 0, result.outside_both >= 0
    guarded claim result.inside_both + result.overbreak + result.underbreak + result.outside_both
      == size

  // Lists the layers from the bottom up. C doesn't read `totals`, which is what `count` returned.
  Grid.count_layers(self, totals: Counts) readonly -> List<Breakage>
    guarded claim result.all(layer => layer.overbreak >= 0 and layer.underbreak >= 0)
    guarded claim result.sum(layer => layer.overbreak) == totals.overbreak
    guarded claim result.sum(layer => layer.underbreak) == totals.underbreak
}
