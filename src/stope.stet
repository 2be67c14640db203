// One stope's grid, filled from its design and its scans, in the mine's coordinates.
import ./layout { Layout, VoxelSize }
import ./mesh { Mesh, Triangle }
import ./voxels { Breakage, Counts, Grid }

pub type Stope { pub readonly layout: Layout, grid: Grid }

pub data TooWide {}

pub fn Stope.open(design: Mesh, scans: [Mesh], voxel: VoxelSize) -> Stope {
  layout = Layout.around([design] + scans, voxel) else fail TooWide {}
  var grid = Grid.open(layout.x.count, layout.y.count, layout.z.count, voxel)
  grid.add_design(grid_coordinates(layout, design.triangles))
  for scan in scans { grid.add_scan(grid_coordinates(layout, scan.triangles)) }
  Stope { layout, grid }
}

fn grid_coordinates(layout: Layout, triangles: [Triangle]) -> List<i32> {
  var numbers = List<i32>()
  for triangle in triangles {
    for corner in triangle.corners() {
      numbers.push(i32(corner.x - layout.x.start))
      numbers.push(i32(corner.y - layout.y.start))
      numbers.push(i32(corner.z - layout.z.start))
    }
  }

  numbers
}

pub fn Stope.count(self) -> Counts { @grid.count(@layout.size()) }

pub fn Stope.count_layers(self, totals: Counts) -> List<Breakage> { @grid.count_layers(totals) }
