// One stope's grid, filled from its design and its scans, less its prior void, in the mine's
// coordinates.
import ./layout { Layout, TooWide, VoxelSize, is_in_reach }
import ./mesh { Mesh }
import ./to_grid { grid_coordinates, grid_faces, is_solid_of }
import ./voxels { Breakage, Counts, Faces, Grid, Shape, Voxels, WallPatches }
import ./walls { Face, Wall }

pub type Stope {
  pub readonly layout: Layout,
  // The counts before any prior void was taken out, if one was.
  pub readonly uncut: Counts? = none,
  grid: Grid,
  faces: List<Face>,
  priors: List<Faces> = [],
}

pub fn Stope.open(design: Mesh, scans: [Mesh], voxel: VoxelSize) -> Stope {
  claim (fails TooWide) == (Layout.around([design] + scans, voxel) is none)
  claim if succeeds { Layout.around([design] + scans, voxel) == result.layout }

  // C opens one grid of that shape, and is fed the design and each scan, once and whole.
  claim if succeeds {
    Voxels.open.calls.size == 1
      and every Voxels.open(columns, rows, layers, size) returned _ {
        columns == result.layout.x.count
          and rows == result.layout.y.count
          and layers == result.layout.z.count
          and size == voxel
      }
  }

  claim if succeeds {
    was_fed_design(result.layout, design) and were_fed(result.layout, scans)
  }

  claim if succeeds {
    Voxels.add_design never failed and Voxels.add_scan never failed
  }

  layout = Layout.around([design] + scans, voxel) else fail TooWide {}
  var grid = Grid.open(layout.x.count, layout.y.count, layout.z.count, voxel)
  grid.add_design(grid_coordinates(layout, design.triangles), design.roles)
  for at, scan in scans {
    // The scans are fed in order, so C's calls line up with them.
    invariant were_fed(layout, scans[..at])

    grid.add_scan(grid_coordinates(layout, scan.triangles), scan.roles)
  }

  Stope { layout, grid, faces: walls.faces(design) }
}

// Takes one solid of the prior void out of the design and the scans.
pub fn Stope.take_out(edit self, prior: Mesh) {
  proved require is_in_reach(@layout, prior)
  claim @layout == old @layout

  // C is fed the solid once and whole.
  claim if succeeds {
    Voxels.take_out.calls.size == 1
      and is_solid_of(Voxels.take_out.calls[0].args.solid, @layout, prior.triangles)
      and Voxels.take_out.calls[0].args.roles == prior.roles
      and Voxels.take_out never failed
  }

  // The grid is counted before the first solid is taken out, and that count is kept.
  claim before Voxels.count(_, _) { Voxels.take_out never called }
  claim if old @uncut is none {
    last Voxels.count returned counts and @uncut == counts
  } else {
    @uncut == old @uncut
  }

  if @uncut is none { @uncut = @count() }
  @grid.take_out(grid_coordinates(@layout, prior.triangles), prior.roles)
  faces = walls.faces(prior)
  if not faces.is_empty() { @priors.push(grid_faces(@layout, faces)) }
}

spec fn was_fed_design(layout: Layout, design: Mesh) -> Bool {
  Voxels.add_design.calls.size == 1
    and is_solid_of(Voxels.add_design.calls[0].args.solid, layout, design.triangles)
    and Voxels.add_design.calls[0].args.roles == design.roles
}

spec fn were_fed(layout: Layout, scans: [Mesh]) -> Bool {
  Voxels.add_scan.calls.size == scans.size and every at, scan in scans {
    is_solid_of(Voxels.add_scan.calls[at].args.solid, layout, scan.triangles)
      and Voxels.add_scan.calls[at].args.roles == scan.roles
  }
}

fn Stope.shape(self) -> Shape {
  Shape { columns: @layout.x.count, rows: @layout.y.count, layers: @layout.z.count }
}

pub fn Stope.count(self) -> Counts { @grid.count(@shape()) }

pub fn Stope.count_layers(self, totals: Counts) -> List<Breakage> {
  @grid.count_layers(@shape(), totals)
}

// Lists the walls in the order of `Wall.all`. The design mustn't be empty, or it may have no faces.
pub fn Stope.count_walls(self, totals: Counts) -> List<WallPatches> {
  @grid.count_walls(grid_faces(@layout, @faces), @priors, u8(Wall.all.size), @shape(), totals)
}
