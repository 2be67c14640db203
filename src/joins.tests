// However a design is cut into solids, it has the walls and spots of the whole. The generated tests
// build the whole's surface directly, for the slow model to measure. All call the real C module.
import server/scenarios
import ./grids { expect_walls_of_whole }
import ./lattice { CenteredBlock, Lean, placed, surface_of }
import ./mesh { Point }
import ./model
import ./shapes { block, inside_out, interleaved, point, shuffled, tetrahedron }
import ./tool { run_on, with_tool }

type Voxel = small | large

// The larger has centers on the lattice's planes.
table size_of(voxel: Voxel) -> Int {
  :small => 1050
  :large => 2800
}

test "boxes that touch or overlap have the walls of the whole" (
  blocks: [CenteredBlock; 4],
  leans: [Lean; 3],
  voxel: Voxel,
  seed: u64?,
) {
  cut = shuffled(blocks.flat_map(block => block.triangles()), seed)
  whole = surface_of(cell => blocks.any(block => block.has(cell)))
  expect_walls_of_whole(placed(cut, leans), placed(whole, leans), size_of(voxel))
}

test "joins are still exact in a design that's over a kilometer wide" (
  blocks: [CenteredBlock; 4],
  leans: [Lean; 3],
) {
  [cut, whole] = [
    blocks.flat_map(block => block.triangles()),
    surface_of(cell => blocks.any(block => block.has(cell))),
  ].map(solid => shapes.scaled(placed(solid, leans), 233)) else panic("there are two solids")

  expect_walls_of_whole(cut, whole, 233 * 1050, reach: 233 * 4200)
}

// Cuts one of the tetrahedra in two, through the middle of an edge.
data Cut { solid: u8, from: Corner, to: Corner, keeps_original: Bool }
type Corner = Int where 0 <= it <= 3

test "a solid that's cut at any slant has the walls of the whole" (
  steps: [[model.Step; 3]; 4],
  cuts: [Cut; 5],
) {
  corners = steps.map(at => point(960 * at[0], 960 * at[1], 960 * at[2]))
  if mesh.sixfold_volume(tetrahedron(corners)) == 0 { return }
  var solids: List<List<Point>> = [corners]
  for cut in cuts.filter(cut => cut.from != cut.to) {
    at = Int(cut.solid) % solids.size
    var one = copy solids[at], other = copy solids[at]
    (from, to) = (one[cut.from], one[cut.to])
    middle = point((from.x + to.x) / 2, (from.y + to.y) / 2, (from.z + to.z) / 2)
    one[cut.from] = middle
    other[cut.to] = middle
    if not cut.keeps_original { solids[at] = one }
    solids.push(other)
  }

  whole = tetrahedron(corners)
  outward = if mesh.sixfold_volume(whole) > 0 { whole } else { inside_out(whole) }
  expect_walls_of_whole(solids.flat_map(solid => tetrahedron(solid)), outward, 840)
}

test "a design in two lifts has the report of one box" with scenarios {
  scan = block([2, 0, 0], [6, 20, 20])
  with_tool(() => {
    result = run_on(block([0, 0, 0], [6, 20, 10]) + block([0, 0, 10], [6, 20, 20]), scan, 500)
    expect result.stdout.contains("back          0.000         47.500")
    expect result == run_on(block([0, 0, 0], [6, 20, 20]), scan, 500)
  })
}

test "a lift that's inside out has its walls' true names, even if it can't be told apart"
    with scenarios {
  (lower, upper) = (block([0, 0, 0], [6, 6, 6]), block([0, 0, 6], [6, 6, 10]))
  scan = block([2, 0, 0], [8, 6, 10])
  with_tool(() => {
    expect run_on(interleaved(lower, inside_out(upper)), scan, 1000)
      == run_on(block([0, 0, 0], [6, 6, 10]), scan, 1000)
  })
}

test "only the open part of a step is a wall, whether its solids touch or overlap" with scenarios {
  expected = """
    Wall   Overbreak m3  Underbreak m3
    back             40             62
    floor             0             96
    north             0             40
    east              0             70
    south             0             32
    west              0            100
    total            40            400

    Thickest spot      Thickness m  Easting  Northing  Elevation
    overbreak, back          1.000    4.500     0.500      4.500
    underbreak, back         2.621    2.500     2.500      2.500
    underbreak, east         2.081    2.500     2.500      3.500
    """
  upper =
    each(block([0, 0, 4], [4, 10, 10]), block([0, 0, 1], [4, 10, 10]) + block([1, 4, 2], [3, 6, 9]))
  with_tool(() => {
    result = run_on(block([0, 0, 0], [8, 10, 4]) + upper, block([3, 0, 1], [8, 10, 5]), 1000)
    expect result.stdout.contains(expected)
  })
}
