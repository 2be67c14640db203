// Groups a grid's layers into levels, which are bands of elevation of one height.
import ./layout { Layout }
import ./mesh { Coordinate }
import ./voxels { Breakage }

// One level's floor is at `datum`, and the others are whole heights above and below it.
pub data Banding { height: Coordinate, datum: Coordinate } where height > 0

// Each level's breakage, by the elevation of its floor.
pub type Levels = Map<Int, Breakage>

// A layer belongs to the level that its center is in. Elevations are doubled to keep that whole.
pub spec fn is_on_level(layout: Layout, layer: Int, banding: Banding, floor: Int) -> Bool {
  (floor - banding.datum).floor_mod(banding.height) == 0
    and 2 * floor
      <= 2 * layout.z.start + (2 * layer + 1) * layout.voxel
      < 2 * (floor + banding.height)
}

fn floor_under(layout: Layout, layer: Int, banding: Banding) -> Int {
  claim every floor: Int {
    is_on_level(layout, layer, banding, floor) == (floor == result)
  }

  center = layout.z.center(layer, layout.voxel)
  center - (center - banding.datum).floor_mod(banding.height)
}

// Whether the levels are just those that hold the center of one of the grid's lowest layers.
pub spec fn are_levels_of(
  levels: Levels,
  layout: Layout,
  layer_count: Int,
  banding: Banding,
) -> Bool {
  every floor: Int {
    levels.has(floor) == any at in 0..layer_count { is_on_level(layout, at, banding, floor) }
  }
}

pub fn group(layout: Layout, layers: [Breakage], banding: Banding) -> Levels {
  claim are_levels_of(result, layout, layers.size, banding)
  claim result.values().sum(level => level.overbreak) == layers.sum(layer => layer.overbreak)
  claim result.values().sum(level => level.underbreak) == layers.sum(layer => layer.underbreak)
  claim every floor: Int {
    (result.get(floor)?.overbreak else 0) == range_list(0, layers.size).sum(at => {
      if is_on_level(layout, at, banding, floor) { layers[at].overbreak } else { 0 }
    })
  }

  claim every floor: Int {
    (result.get(floor)?.underbreak else 0) == range_list(0, layers.size).sum(at => {
      if is_on_level(layout, at, banding, floor) { layers[at].underbreak } else { 0 }
    })
  }

  var levels = Map<Int, Breakage>()
  for at, layer in layers {
    invariant are_levels_of(levels, layout, at, banding)

    edit level = levels.get_or_insert(floor_under(layout, at, banding), Breakage {
      overbreak: 0,
      underbreak: 0,
    })

    level.overbreak += layer.overbreak
    level.underbreak += layer.underbreak
  }

  levels
}
