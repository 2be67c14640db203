// Helpers for the tests that fill a grid in the real C module, and compare it with the slow model.
import ./layout { Layout, VoxelSize }
import ./mesh { Mesh, Triangle }
import ./model
import ./shapes { around_origin, box, closed, inside_out, point }
import ./shells { settled, settled_prior }
import ./stope { Stope }
import ./voxels { Breakage, Counts, WallPatches }
import ./walls

pub fn open_stope(design: Mesh, scans: [Mesh], voxel: Int, priors: [Mesh] = []) -> Stope {
  var stope = Stope.open(design, scans, voxel)
  for prior in priors { stope.take_out(prior) }
  stope
}

pub fn patches_of(stope: Stope) -> List<WallPatches> { stope.count_walls(stope.count()) }

// Compares the four counts, and each layer's breakage.
pub fn expect_classes_agree(design: Mesh, scans: [Mesh], voxel: Int, priors: [Mesh] = []) {
  stope = open_stope(design, scans, voxel, priors)
  cells = model.classify(stope.layout, design, scans, priors)
  expect stope.count() == Counts {
    inside_both: cells.count(cell => cell.is_designed and cell.is_scanned),
    overbreak: cells.count(cell => not cell.is_designed and cell.is_scanned),
    underbreak: cells.count(cell => cell.is_designed and not cell.is_scanned),
    outside_both: cells.count(cell => not cell.is_designed and not cell.is_scanned),
  }

  layers = cells.chunks(stope.layout.x.count * stope.layout.y.count).map(layer => Breakage {
    overbreak: layer.count(cell => not cell.is_designed and cell.is_scanned),
    underbreak: layer.count(cell => cell.is_designed and not cell.is_scanned),
  })

  expect stope.count_layers(stope.count()) == layers
}

// Compares each wall's voxels and its deepest one. The model is given the meshes here, which may be
// drawn more plainly than the stope's own. It trims no face, so none may be left that C would drop.
pub fn expect_walls_agree(stope: Stope, design: Mesh, scan: Mesh, priors: [Mesh] = []) {
  cells = model.classify(stope.layout, design, [scan], priors)
  prior_faces = priors.flat_map(prior => walls.faces(prior))
  expect patches_of(stope)
    == model.count_walls(stope.layout, cells, walls.faces(design), prior_faces)
}

// The scan is all that the design isn't, so every voxel in the grid counts against some wall.
pub fn opposite_of(design: [Triangle], reach: Int) -> Mesh {
  closed(around_origin(reach) + inside_out(design))
}

// C is given the design as it's cut, and the model is given the whole's surface.
pub fn expect_walls_of_whole(cut: [Triangle], whole: [Triangle], voxel: Int, reach: Int = 4200) {
  scan = opposite_of(whole, reach)
  expect_walls_agree(Stope.open(settled(closed(cut), voxel), [scan], voxel), closed(whole), scan)
}

// A file is a design or a scan, or else a prior file, which may miss its stope's grid.
pub type FileKind = design | near_prior | far_prior

pub fn settled_as(kind: FileKind, triangles: [Triangle], voxel: VoxelSize) -> Mesh {
  if kind == :design { return settled(closed(triangles), voxel) }
  stope = if kind == :near_prior {
    copy triangles
  } else {
    box(point(90_000, 0, 0), point(91_000, 1000, 1000))
  }

  settled_prior(closed(triangles), Layout.around([closed(stope)], voxel) else panic("it's small"))
}

// Its voxels are a millimeter wide.
pub fn grid_around(solid: List<Triangle>) -> Layout {
  Layout.around([closed(solid)], 1) else panic("it's within the limit")
}
