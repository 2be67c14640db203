// A stope's figures, in voxels.
import ./layout { Axis, Layout }
import ./levels { Banding, Levels }
import ./stope { Stope }
import ./voxels { Counts, Patch, Voxels, WallPatches }
import ./walls { Wall }

// How many voxels a prior void took out of each class.
pub data AlreadyOpen { inside_both: Int, overbreak: Int, underbreak: Int }
  where inside_both >= 0, overbreak >= 0, underbreak >= 0

pub type Report {
  pub readonly layout: Layout,
  pub readonly counts: Counts,
  pub readonly already_open: AlreadyOpen?,  // This is none if the stope has no prior void.
  pub readonly banding: Banding,
  pub readonly levels: Levels,
  pub readonly walls: List<WallPatches>,  // These are in the order of `Wall.all`.
}
  claim @counts.inside_both >= 0, @counts.overbreak >= 0
  claim @counts.underbreak >= 0, @counts.outside_both >= 0
  claim @counts.inside_both + @counts.overbreak + @counts.underbreak + @counts.outside_both
    == @layout.x.count * @layout.y.count * @layout.z.count
  claim @counts.inside_both + @counts.underbreak > 0
  claim levels.are_levels_of(@levels, @layout, @layout.z.count, @banding)
  claim @levels.values().sum(level => level.overbreak) == @counts.overbreak
  claim @levels.values().sum(level => level.underbreak) == @counts.underbreak
  claim @walls.size == Wall.all.size
  claim @walls.sum(wall => wall.overbreak.voxels) == @counts.overbreak
  claim @walls.sum(wall => wall.underbreak.voxels) == @counts.underbreak
  claim every wall in @walls {
    is_on_grid(wall.overbreak, @layout) and is_on_grid(wall.underbreak, @layout)
  }

spec fn is_on_grid(patch: Patch, layout: Layout) -> Bool {
  if patch.voxels > 0 {
    0 <= patch.column < layout.x.count
      and 0 <= patch.row < layout.y.count
      and 0 <= patch.layer < layout.z.count
  } else {
    true
  }
}

// No voxel's center is in the design, so there's nothing to compare a scan with.
pub data EmptyDesign {}

// The design holds some voxels, but they're all in the prior void.
pub data FilledDesign {}

pub fn Report.of(stope: Stope, banding: Banding) -> Report {
  claim if fails EmptyDesign(_) {
    last Voxels.count returned counts and counts.inside_both + counts.underbreak == 0
  }

  claim if fails FilledDesign(_) {
    stope.uncut is some(uncut)
      and uncut.inside_both + uncut.underbreak > 0
      and last Voxels.count returned counts
      and counts.inside_both + counts.underbreak == 0
  }

  // With what's already open, each class has the count that it had before the prior void.
  claim if succeeds { (result.already_open is none) == (stope.uncut is none) }
  claim if succeeds and result.already_open is some(open) and stope.uncut is some(uncut) {
    result.counts.inside_both + open.inside_both == uncut.inside_both
      and result.counts.overbreak + open.overbreak == uncut.overbreak
      and result.counts.underbreak + open.underbreak == uncut.underbreak
  }

  // So a prior void never adds overbreak or underbreak.
  claim if succeeds and stope.uncut is some(uncut) {
    result.counts.overbreak <= uncut.overbreak and result.counts.underbreak <= uncut.underbreak
  }

  // The figures are C's own, and nothing is moved on the way.
  claim if succeeds { result.layout == stope.layout and result.banding == banding }
  claim if succeeds {
    last Voxels.count returned counts and result.counts == counts
  }

  claim if succeeds {
    last Voxels.count_walls returned patches and result.walls == patches
  }

  claim if succeeds {
    last Voxels.count_layers returned layers
      and result.levels == levels.group(stope.layout, layers, banding)
  }

  counts = stope.count()
  already_open = stope.uncut.map(uncut => AlreadyOpen {
    inside_both: uncut.inside_both - counts.inside_both,
    overbreak: uncut.overbreak - counts.overbreak,
    underbreak: uncut.underbreak - counts.underbreak,
  })

  if counts.inside_both + counts.underbreak == 0 {
    if already_open is some(open) and open.inside_both + open.underbreak > 0 {
      fail FilledDesign {}
    }

    fail EmptyDesign {}
  }

  Report {
    layout: stope.layout,
    counts,
    already_open,
    banding,
    levels: levels.group(stope.layout, stope.count_layers(counts), banding),
    walls: stope.count_walls(counts),
  }
}

pub type Kind = overbreak | underbreak

// The thickest place in one wall's overbreak or underbreak. Lengths are in whole millimeters.
pub data Spot { kind: Kind, wall: Wall, thickness: Int, x: Int, y: Int, z: Int }

spec fn patch_of(report: Report, kind: Kind, wall: Wall) -> Patch {
  match kind {
    :overbreak => report.walls[Int(wall)].overbreak
    :underbreak => report.walls[Int(wall)].underbreak
  }
}

// Whether a spot is at the center of a patch's deepest voxel, and has the nearest whole millimeter
// to its thickness. A half goes up.
spec fn marks(spot: Spot, patch: Patch, layout: Layout) -> Bool {
  micrometers = patch.depth_micrometers + 1000 * layout.voxel / 2
  -500 < 1000 * spot.thickness - micrometers <= 500
    and is_center(spot.x, layout.x, patch.column, layout.voxel)
    and is_center(spot.y, layout.y, patch.row, layout.voxel)
    and is_center(spot.z, layout.z, patch.layer, layout.voxel)
}

// An odd voxel's center is rounded down.
spec fn is_center(at: Int, axis: Axis, index: Int, voxel: Int) -> Bool {
  0 <= 2 * axis.start + (2 * index + 1) * voxel - 2 * at <= 1
}

spec fn spot_count(spots: [Spot], kind: Kind, wall: Wall) -> Int {
  spots.count(spot => spot.kind == kind and spot.wall == wall)
}

// Lists the overbreak and then the underbreak, each with its thickest wall first.
pub fn Report.thickest_spots(self) -> List<Spot> {
  claim every spot in result {
    patch_of(self, spot.kind, spot.wall).voxels > 0
      and marks(spot, patch_of(self, spot.kind, spot.wall), @layout)
  }

  claim every kind: Kind, wall: Wall {
    spot_count(result, kind, wall) == if patch_of(self, kind, wall).voxels > 0 { 1 } else { 0 }
  }

  claim every at in 1..result.size {
    (earlier, later) = (result[at - 1], result[at])
    if earlier.kind == later.kind {
      earlier.thickness >= later.thickness
    } else {
      earlier.kind == :overbreak
    }
  }

  // Nobody is sent to look for a spot that's off the grid.
  claim every spot in result {
    layout.spans(@layout.x, @layout.voxel, spot.x)
      and layout.spans(@layout.y, @layout.voxel, spot.y)
      and layout.spans(@layout.z, @layout.voxel, spot.z)
  }

  var spots = List<Spot>()
  for at, patches in @walls {
    invariant every kind: Kind, wall: Wall {
      spot_count(spots, kind, wall)
        == if Int(wall) < at and patch_of(self, kind, wall).voxels > 0 { 1 } else { 0 }
    }

    (wall, over, under) = (Wall.all[at], patches.overbreak, patches.underbreak)
    if over.voxels > 0 { spots.push(spot_of(@layout, :overbreak, wall, over)) }
    if under.voxels > 0 { spots.push(spot_of(@layout, :underbreak, wall, under)) }
  }

  spots.sorted_by(spot => (Int(spot.kind), -spot.thickness))
}

// The depth is to the voxel's center, and the rock goes on for half a voxel past that.
fn spot_of(layout: Layout, kind: Kind, wall: Wall, patch: Patch) -> Spot {
  claim result.kind == kind and result.wall == wall and marks(result, patch, layout)

  Spot {
    kind,
    wall,
    thickness: (patch.depth_micrometers + 500 * layout.voxel + 500) / 1000,
    x: layout.x.center(patch.column, layout.voxel),
    y: layout.y.center(patch.row, layout.voxel),
    z: layout.z.center(patch.layer, layout.voxel),
  }
}
