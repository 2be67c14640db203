// A stope's figures, in voxels.
import ./layout { Layout }
import ./levels { Banding, Levels }
import ./stope { Stope }
import ./voxels { Counts }

pub type Report {
  pub readonly layout: Layout,
  pub readonly counts: Counts,
  pub readonly banding: Banding,
  pub readonly levels: Levels,
}
  claim @counts.inside_both >= 0, @counts.overbreak >= 0
  claim @counts.underbreak >= 0, @counts.outside_both >= 0
  claim @counts.inside_both + @counts.overbreak + @counts.underbreak + @counts.outside_both
    == @layout.x.count * @layout.y.count * @layout.z.count
  claim @counts.inside_both + @counts.underbreak > 0
  claim @levels.values().sum(level => level.overbreak) == @counts.overbreak
  claim @levels.values().sum(level => level.underbreak) == @counts.underbreak

// No voxel's center is in the design, so there's nothing to compare a scan with.
pub data EmptyDesign {}

pub fn Report.of(stope: Stope, banding: Banding) -> Report {
  counts = stope.count()
  if counts.inside_both + counts.underbreak == 0 { fail EmptyDesign {} }
  Report {
    layout: stope.layout,
    counts,
    banding,
    levels: levels.group(stope.layout, stope.count_layers(counts), banding),
  }
}
