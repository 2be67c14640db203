// A stope's figures, in voxels.
import ./layout { Layout }
import ./levels { Banding, Levels }
import ./stope { Stope }
import ./voxels { Counts, Patch, Voxels, WallPatches }
import ./walls { Wall }

pub type Report {
  pub readonly layout: Layout,
  pub readonly counts: Counts,
  pub readonly banding: Banding,
  pub readonly levels: Levels,
  pub readonly walls: List<WallPatches>,  // These are in the order of `Wall.all`.
}
  claim @counts.inside_both >= 0, @counts.overbreak >= 0
  claim @counts.underbreak >= 0, @counts.outside_both >= 0
  claim @counts.inside_both + @counts.overbreak + @counts.underbreak + @counts.outside_both
    == @layout.x.count * @layout.y.count * @layout.z.count
  claim @counts.inside_both + @counts.underbreak > 0
  claim levels.are_levels_of(@levels, @layout, @layout.z.count, @banding)
  claim @levels.values().sum(level => level.overbreak) == @counts.overbreak
  claim @levels.values().sum(level => level.underbreak) == @counts.underbreak
  claim @walls.size == Wall.all.size
  claim @walls.sum(wall => wall.overbreak.voxels) == @counts.overbreak
  claim @walls.sum(wall => wall.underbreak.voxels) == @counts.underbreak
  claim every wall in @walls {
    is_on_grid(wall.overbreak, @layout) and is_on_grid(wall.underbreak, @layout)
  }

spec fn is_on_grid(patch: Patch, layout: Layout) -> Bool {
  if patch.voxels > 0 {
    0 <= patch.column < layout.x.count
      and 0 <= patch.row < layout.y.count
      and 0 <= patch.layer < layout.z.count
  } else {
    true
  }
}

// No voxel's center is in the design, so there's nothing to compare a scan with.
pub data EmptyDesign {}

pub fn Report.of(stope: Stope, banding: Banding) -> Report {
  claim if fails EmptyDesign(_) {
    last Voxels.count returned counts and counts.inside_both + counts.underbreak == 0
  }

  // The figures are C's own, and nothing is moved on the way.
  claim if succeeds { result.layout == stope.layout and result.banding == banding }
  claim if succeeds {
    last Voxels.count returned counts and result.counts == counts
  }

  claim if succeeds {
    last Voxels.count_walls returned patches and result.walls == patches
  }

  claim if succeeds {
    last Voxels.count_layers returned layers
      and result.levels == levels.group(stope.layout, layers, banding)
  }

  counts = stope.count()
  if counts.inside_both + counts.underbreak == 0 { fail EmptyDesign {} }
  Report {
    layout: stope.layout,
    counts,
    banding,
    levels: levels.group(stope.layout, stope.count_layers(counts), banding),
    walls: stope.count_walls(counts),
  }
}

pub type Kind = overbreak | underbreak

// The thickest place in one wall's overbreak or underbreak. Lengths are in whole millimeters.
pub data Spot { kind: Kind, wall: Wall, thickness: Int, x: Int, y: Int, z: Int }

// Lists the overbreak and then the underbreak, each with its thickest wall first.
pub fn Report.thickest_spots(self) -> List<Spot> {
  var spots = List<Spot>()
  for at, patches in @walls {
    for (kind, patch) in [
      (Kind.overbreak, patches.overbreak),
      (Kind.underbreak, patches.underbreak),
    ] {
      if patch.voxels > 0 { spots.push(spot_of(@layout, kind, Wall.all[at], patch)) }
    }
  }

  spots.sorted_by(spot => (Int(spot.kind), -spot.thickness))
}

// The depth is to the voxel's center, and the rock goes on for half a voxel past that.
fn spot_of(layout: Layout, kind: Kind, wall: Wall, patch: Patch) -> Spot {
  Spot {
    kind,
    wall,
    thickness: (patch.depth_micrometers + 500 * layout.voxel + 500) / 1000,
    x: layout.x.center(patch.column, layout.voxel),
    y: layout.y.center(patch.row, layout.voxel),
    z: layout.z.center(patch.layer, layout.voxel),
  }
}
