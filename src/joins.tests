// However a design is cut into solids, it has the walls and spots of the whole. Each test builds
// the whole's surface directly, for the slow model to measure. They call the real C module.
import random
import ./mesh { Mesh, Point, Triangle }
import ./model
import ./shapes { box, closed, inside_out, moved, point, tetrahedron }
import ./shells
import ./stope { Stope }
import ./walls

// The scan is all that the design isn't, so every voxel in the grid counts against some wall.
fn opposite_of(design: [Triangle], reach: Int) -> Mesh {
  closed(box(point(-reach, -reach, -reach), point(reach, reach, reach)) + inside_out(design))
}

fn expect_walls_of_whole(cut: [Triangle], whole: [Triangle], voxel: Int) {
  scan = opposite_of(whole, 4200)
  stope = Stope.open(shells.settled(closed(cut), voxel), [scan], voxel)
  cells = model.classify(stope.layout, closed(whole), [scan])
  expect stope.count_walls(stope.count())
    == model.count_walls(stope.layout, cells, walls.faces(closed(whole)))
}

// A box on a lattice of four cells each way. A mirrored one has its faces' other diagonals.
data Block { starts: [Start; 3], lengths: [Length; 3], is_mirrored: Bool }
type Start = Int where -2 <= it <= 0
type Length = Int where 1 <= it <= 2

fn Block.triangles(self) -> List<Triangle> {
  low = point(@starts[0], @starts[1], @starts[2])
  high = point(low.x + @lengths[0], low.y + @lengths[1], low.z + @lengths[2])
  if not @is_mirrored { return box(low, high) }
  inside_out(moved(box(low, high), corner => Point { ..corner, x: low.x + high.x - corner.x }))
}

fn Block.has(self, cell: Point) -> Bool {
  at = [cell.x, cell.y, cell.z]
  [0, 1, 2].all(axis => @starts[axis] <= at[axis] < @starts[axis] + @lengths[axis])
}

// The faces of the lattice's cells that have design on one side only.
fn surface_of(is_designed: fn(Point) -> Bool) -> List<Triangle> {
  var surface = List<Triangle>()
  for at in 0..64 {
    cell = point(at % 4 - 2, at / 4 % 4 - 2, at / 16 - 2)
    if not is_designed(cell) { continue }
    for triangle in box(cell, point(cell.x + 1, cell.y + 1, cell.z + 1)) {
      out = mesh.normal_of(triangle)
      neighbor = point(cell.x + Int(out.x), cell.y + Int(out.y), cell.z + Int(out.z))
      if not is_designed(neighbor) { surface.push(triangle) }
    }
  }

  surface
}

// How far each of the lattice's axes leans along the next, in fifths.
type Lean = Int where -2 <= it <= 2

fn placed(triangles: [Triangle], leans: [Lean; 3]) -> List<Triangle> {
  moved(triangles, at => {
    point(
      1400 * at.x + 280 * leans[0] * at.z,
      1400 * at.y + 280 * leans[1] * at.x,
      1400 * at.z + 280 * leans[2] * at.y,
    )
  })
}

type Voxel = small | large

// The larger has centers on the lattice's planes.
table size_of(voxel: Voxel) -> Int {
  :small => 1050
  :large => 2800
}

test "boxes that touch or overlap have the walls of the whole" (
  blocks: [Block; 4],
  leans: [Lean; 3],
  voxel: Voxel,
  seed: u64?,
) {
  var cut = blocks.flat_map(block => block.triangles())
  if seed is some(number) {
    var rng = random.new(number)
    rng.shuffle(edit cut)
  }

  whole = surface_of(cell => blocks.any(block => block.has(cell)))
  expect_walls_of_whole(placed(cut, leans), placed(whole, leans), size_of(voxel))
}

fn expect_pillared_lifts(pillars: [Block], leans: [Lean; 3], is_inside_out: Bool) {
  lifts = box(point(-2, -2, -2), point(2, 2, 0)) + box(point(-2, -2, 0), point(2, 2, 2))
  cut = placed(lifts + pillars.flat_map(pillar => inside_out(pillar.triangles())), leans)
  whole = surface_of(cell => {
    [cell.x, cell.y, cell.z].all(at => -2 <= at < 2) and not pillars.any(it => it.has(cell))
  })

  expect_walls_of_whole(
    if is_inside_out { inside_out(cut) } else { cut },
    placed(whole, leans),
    1050,
  )
}

test "pillars that overlap, or cross a join, or are flush with a wall, leave the walls of the whole" (
  pillars: [Block; 3],
  leans: [Lean; 3],
  is_inside_out: Bool,
) {
  expect_pillared_lifts(pillars, leans, is_inside_out)
}

test "a join that a pillar lays bare faces the pillar" {
  pillar = Block { starts: [0, 0, -1], lengths: [1, 2, 1], is_mirrored: false }
  expect_pillared_lifts([pillar], [0, 0, 1], false)
}

// Cuts one of the tetrahedra in two, through the middle of an edge.
data Cut { solid: u8, from: Corner, to: Corner, keeps_original: Bool }
type Corner = Int where 0 <= it <= 3

test "a solid that's cut at any slant has the walls of the whole" (
  steps: [[model.Step; 3]; 4],
  cuts: [Cut; 5],
) {
  corners = steps.map(at => point(960 * at[0], 960 * at[1], 960 * at[2]))
  if mesh.sixfold_volume(tetrahedron(corners)) == 0 { return }
  var solids: List<List<Point>> = [corners]
  for cut in cuts.filter(cut => cut.from != cut.to) {
    at = Int(cut.solid) % solids.size
    var one = copy solids[at], other = copy solids[at]
    (from, to) = (one[cut.from], one[cut.to])
    middle = point((from.x + to.x) / 2, (from.y + to.y) / 2, (from.z + to.z) / 2)
    one[cut.from] = middle
    other[cut.to] = middle
    if not cut.keeps_original { solids[at] = one }
    solids.push(other)
  }

  whole = tetrahedron(corners)
  outward = if mesh.sixfold_volume(whole) > 0 { whole } else { inside_out(whole) }
  expect_walls_of_whole(solids.flat_map(solid => tetrahedron(solid)), outward, 840)
}
