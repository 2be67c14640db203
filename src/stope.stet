// One stope's grid, filled from its design and its scans, in the mine's coordinates.
import ./layout { Layout, VoxelSize }
import ./mesh { Mesh, Triangle }
import ./voxels { Breakage, Counts, Grid, WallPatches }
import ./walls { Face, Wall }

pub type Stope { pub readonly layout: Layout, grid: Grid, faces: List<Face> }

pub data TooWide {}

pub fn Stope.open(design: Mesh, scans: [Mesh], voxel: VoxelSize) -> Stope {
  layout = Layout.around([design] + scans, voxel) else fail TooWide {}
  var grid = Grid.open(layout.x.count, layout.y.count, layout.z.count, voxel)
  grid.add_design(grid_coordinates(layout, design.triangles))
  for scan in scans { grid.add_scan(grid_coordinates(layout, scan.triangles)) }
  Stope { layout, grid, faces: walls.faces(design.triangles) }
}

fn grid_coordinates(layout: Layout, triangles: [Triangle]) -> List<i32> {
  var numbers = List<i32>()
  for triangle in triangles {
    for corner in triangle.corners() {
      numbers.push(i32(corner.x - layout.x.start))
      numbers.push(i32(corner.y - layout.y.start))
      numbers.push(i32(corner.z - layout.z.start))
    }
  }

  numbers
}

pub fn Stope.count(self) -> Counts { @grid.count(@layout.size()) }

pub fn Stope.count_layers(self, totals: Counts) -> List<Breakage> { @grid.count_layers(totals) }

// Lists the walls in the order of `Wall.all`. The design mustn't be empty, or it may have no faces.
pub fn Stope.count_walls(self, totals: Counts) -> List<WallPatches> {
  corners = grid_coordinates(@layout, @faces.map(face => face.triangle))
  @grid.count_walls(corners, @faces.map(face => u8(Int(face.wall))), u8(Wall.all.size), totals)
}
