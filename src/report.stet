// A stope's figures, in voxels.
import ./layout { Layout }
import ./stope { Stope }
import ./voxels { Counts }

pub type Report { pub readonly layout: Layout, pub readonly counts: Counts }
  claim @counts.inside_both >= 0, @counts.overbreak >= 0
  claim @counts.underbreak >= 0, @counts.outside_both >= 0
  claim @counts.inside_both + @counts.overbreak + @counts.underbreak + @counts.outside_both
    == @layout.x.count * @layout.y.count * @layout.z.count
  claim @counts.inside_both + @counts.underbreak > 0

// No voxel's center is in the design, so there's nothing to compare a scan with.
pub data EmptyDesign {}

pub fn Report.of(stope: Stope) -> Report {
  counts = stope.count()
  if counts.inside_both + counts.underbreak == 0 { fail EmptyDesign {} }
  Report { layout: stope.layout, counts }
}
