// These tests spoil the real C module's answers on their way back, to see that each is stopped.
import runtime
import sim
import tasks
import ./levels { Banding }
import ./report { Report }
import ./shapes { box, closed, point }
import ./stope { Stope }
import ./walls { Wall }

// Each of these gets past every check but one. A negative count, for instance, keeps the sum right.
type Fault =
  | uncounted_voxel
  | voxel_counted_twice
  | negative_inside_both
  | negative_overbreak
  | negative_underbreak
  | negative_outside_both
  | missing_layer
  | extra_layer
  | layer_loses_overbreak
  | layer_loses_underbreak
  | negative_layer_overbreak
  | negative_layer_underbreak
  | missing_wall
  | extra_wall
  | wall_loses_overbreak
  | wall_loses_underbreak
  | spot_before_columns
  | spot_past_columns
  | spot_before_rows
  | spot_past_rows
  | spot_below_layers
  | spot_above_layers
  | underbreak_spot_off_grid

type Spoiler { fault: Fault? }

Spoiler is Voxels {
  forward open,
    add_design,
    add_scan,
    take_out,
    compare,
    find_overhangs,
    widest_crack,
    volume_of,
    find_touches

  fn count(self, grid: Grid, shape: Shape) -> Counts {
    var counts = Voxels.count(grid, shape)
    match @fault {
      :uncounted_voxel => counts.outside_both -= 1
      :voxel_counted_twice => counts.overbreak += 1
      :negative_inside_both => overdraw(edit counts.inside_both, edit counts.outside_both)
      :negative_overbreak => overdraw(edit counts.overbreak, edit counts.outside_both)
      :negative_underbreak => overdraw(edit counts.underbreak, edit counts.outside_both)
      :negative_outside_both => overdraw(edit counts.outside_both, edit counts.inside_both)
      else => {}
    }

    counts
  }

  fn count_layers(self, grid: Grid, shape: Shape, totals: Counts) -> List<Breakage> {
    var layers = Voxels.count_layers(grid, shape, totals)
    match @fault {
      :missing_layer => layers.remove(0)
      :extra_layer => layers.push(layers[0])
      :layer_loses_overbreak => layers[1].overbreak -= 1
      :layer_loses_underbreak => layers[1].underbreak -= 1
      :negative_layer_overbreak => overdraw(edit layers[0].overbreak, edit layers[1].overbreak)
      :negative_layer_underbreak => overdraw(edit layers[0].underbreak, edit layers[1].underbreak)
      else => {}
    }

    layers
  }

  fn count_walls(
    self,
    grid: Grid,
    faces: Faces,
    priors: [Faces],
    wall_count: u8,
    shape: Shape,
    totals: Counts,
  ) -> List<WallPatches> {
    var walls = Voxels.count_walls(grid, faces, priors, wall_count, shape, totals)
    match @fault {
      :missing_wall => walls.truncate(walls.size - 1)
      :extra_wall => walls.push(walls[walls.size - 1])
      :wall_loses_overbreak => walls[east].overbreak.voxels -= 1
      :wall_loses_underbreak => walls[west].underbreak.voxels -= 1
      :spot_before_columns => walls[east].overbreak.column = -1
      :spot_past_columns => walls[east].overbreak.column = 6
      :spot_before_rows => walls[east].overbreak.row = -1
      :spot_past_rows => walls[east].overbreak.row = 5
      :spot_below_layers => walls[east].overbreak.layer = -1
      :spot_above_layers => walls[east].overbreak.layer = 4
      :underbreak_spot_off_grid => walls[west].underbreak.column = 6
      else => {}
    }

    walls
  }
}

const east = Int(Wall.east)
const west = Int(Wall.west)

// Takes one count down to -1, and adds the difference to another.
fn overdraw(edit from: Int, edit to: Int) {
  to += from + 1
  from = -1
}

// The grid is 6 by 5 by 4. Its bottom layer has no breakage, and the others have both kinds.
fn ask_everything(fault: Fault?) {
  scans = [box(point(0, 0, 0), point(5, 5, 1)), box(point(1, 0, 1), point(6, 5, 4))]
  stope = Stope.open(closed(box(point(0, 0, 0), point(5, 5, 4))), scans.map(s => closed(s)), 1)
  totals = stope.count()
  with Voxels = Spoiler { fault } {
    _ = stope.count()
    _ = stope.count_layers(totals)
    _ = stope.count_walls(totals)
  }
}

test "true answers get through" { expect ask_everything(none) succeeds }

test "each kind of bad answer is stopped" {
  fault = each(Fault.all)
  sim.allow_panics(1)
  expect tasks.isolated(() => ask_everything(fault)) fails tasks.StopReport { reason: :panic, .. }
  expect runtime.last_stop()?.kind == "Ensures"  // It was a guarded claim, and not another panic.
}

// Fills the solid in, as the design or as a scan, when it should take it out.
type Filler { is_design: Bool }

Filler is Voxels {
  forward open,
    add_design,
    add_scan,
    compare,
    find_overhangs,
    widest_crack,
    volume_of,
    find_touches,
    count,
    count_layers,
    count_walls

  fn take_out(self, edit grid: Grid, solid: [i32], roles: [Role]) {
    if @is_design {
      Voxels.add_design(edit grid, solid, roles)
    } else {
      Voxels.add_scan(edit grid, solid, roles)
    }
  }
}

test "a prior void that adds to any class is stopped" {
  // The first voxel is underbreak, the second is outside both, and the third is overbreak.
  voxel = List.filled_by(3, at => closed(box(point(at, 0, 0), point(at + 1, 1, 1))))
  (at, is_design) = each((0, false), (1, false), (1, true))
  var stope = Stope.open(voxel[0], [voxel[2]], 1)
  with Voxels = Filler { is_design } { stope.take_out(voxel[at]) }
  sim.allow_panics(1)
  expect tasks.isolated(() => Report.of(stope, Banding {
    height: 1,
    datum: 0,
  })) fails tasks.StopReport { reason: :panic, .. }
}
