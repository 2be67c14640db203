// Settles what's meant by a shell that faces against the largest one in its mesh. C takes its rock
// away from the others', which is only right for a pillar.
import ./layout { Layout, VoxelSize, is_in_reach }
import ./mesh { Mesh, Point, Triangle, Vector, normal_of, offset }
import ./orient
import ./parts { Part, Shell, corners_of, landmark, select }
import ./stope { TooWide, grid_coordinates }
import ./voxels { Grid, Shape }

// This shell may be a pillar that sticks out, or a void that's inside out. Nothing says which.
pub data Crossed { corner: Point }

// A surface encloses nothing. If its faces are written both ways, it's closed even with a hole.
pub data Hollow { corner: Point }

// A prior file goes more than 10 km beyond the stope's grid.
pub data TooFar {}

// A shell that faces against the largest is marked as a pillar if it's inside the others, and is
// turned over if it's outside them. A surface whose shells cancel altogether is refused.
pub fn settled(take solid: Mesh, voxel: VoxelSize) -> Mesh {
  claim (fails TooWide) == (Layout.around([old solid], voxel) is none)
  claim if succeeds {
    orient.is_same_surface(result.triangles, old solid.triangles)
  }

  layout = Layout.around([solid], voxel) else fail TooWide {}
  settled_on(solid, layout, is_prior: false)
}

// Settles a prior file by the voxels of its stope's grid, which it may run off or miss.
pub fn settled_prior(take solid: Mesh, layout: Layout) -> Mesh {
  claim (fails TooFar) == not is_in_reach(layout, old solid)
  claim if succeeds { is_in_reach(layout, result) }
  claim if succeeds {
    orient.is_same_surface(result.triangles, old solid.triangles)
  }

  if not layout.has_in_reach(solid) { fail TooFar {} }
  settled_on(solid, layout, is_prior: true)
}

fn settled_on(take solid: Mesh, layout: Layout, is_prior: Bool) -> Mesh {
  claim if succeeds {
    orient.is_same_surface(result.triangles, old solid.triangles)
  }

  shells = parts.shells_of(solid.triangles)
  Opposed { pillars, strays, unseen } = opposed_shells(solid.triangles, shells, layout)
  var mended = if strays.is_empty() { solid } else { with_turned(solid, strays) }
  mended.mark_pillars(pillars)

  // A grid holds all of a design or a scan, so their unseen shells are only specks.
  mended.mark_pillars(unseen, in_doubt: is_prior)
  refuse_hollow(mended, shells, layout, is_prior)
  mended
}

fn with_turned(solid: Mesh, shells: [Int]) -> Mesh {
  claim orient.is_same_surface(result.triangles, solid.triangles)

  var turned = copy solid.triangles
  for at in shells { turned[at] = solid.triangles[at].flipped() }

  Mesh.new(turned) catch _ { panic("a shell is closed whichever way it faces") }
}

// Rounding to millimeters can flatten a scan's specks and slivers, so those are let through.
fn refuse_hollow(solid: Mesh, shells: [Shell], layout: Layout, is_prior: Bool) {
  triangles = solid.triangles
  var holds_something = false, hollow = Part()
  for joined in parts.pieces_of(triangles, shells, List.filled_by(shells.size, at => at)) {
    piece = joined.flat_map(at => shells[at].places)
    surface = select(triangles, piece)
    in_pillar = piece.map(at => solid.in_pillar[at])
    if mesh.sixfold_volume(surface) != 0
        or (is_prior and in_pillar.has(true) and has_moment(surface))
        or has_room_by_pillars(surface, in_pillar, layout) {
      holds_something = true
    } else if not is_flat(surface, layout.voxel) {
      hollow.extend(piece)
    }
  }

  if not hollow.is_empty() { fail Hollow { corner: landmark(select(triangles, hollow)) } }
  if not holds_something { fail Hollow { corner: landmark(triangles) } }
}

// Pillars that overlap can add up to their void's volume without filling it, so this counts voxels.
fn has_room_by_pillars(surface: [Triangle], in_pillar: [Bool], layout: Layout) -> Bool {
  if not in_pillar.has(true) { return false }
  shape = Shape { columns: layout.x.count, rows: layout.y.count, layers: layout.z.count }
  var grid = Grid.open(shape.columns, shape.rows, shape.layers, layout.voxel)
  grid.add_design(grid_coordinates(layout, surface), in_pillar)
  grid.count(shape).underbreak > 0
}

// A prior file's room may all be off the grid, so this needs no voxels. It weighs the volume by the
// square of its height over an arbitrary plane. That sum is still zero if the shells cancel
// everywhere, but hardly ever if only their totals do. Only zero matters, so the sum may wrap.
fn has_moment(surface: [Triangle]) -> Bool {
  apex = Point { x: 314_159_265_359, y: 271_828_182_845, z: 141_421_356_237 }
  up = Vector { x: 1_000_003, y: 1_732_051, z: 2_236_067 }
  var moment: i128 = 0
  for triangle in surface {
    a = up.dot(offset(apex, triangle.a))
    b = up.dot(offset(apex, triangle.b))
    c = up.dot(offset(apex, triangle.c))
    weight = a *% a +% b *% b +% c *% c +% (a + b + c) *% (a + b + c)
    moment = moment +% weight *% normal_of(triangle).dot(offset(apex, triangle.a))
  }

  moment != 0
}

// Whether every corner is less than half a voxel from the plane of the largest triangle.
fn is_flat(surface: [Triangle], voxel: VoxelSize) -> Bool {
  base = surface.max_by(triangle => (normal_of(triangle).length(), triangle.rank()))
    else panic("a surface has a triangle")

  normal = normal_of(base)
  normal.length() == 0.0 or corners_of(surface).all(corner => {
    height = F64(normal.dot(offset(base.a, corner))) / normal.length()
    2.0 * height.abs() < F64(voxel)
  })
}

// The shells that face against the largest. Pillars are inside the others, and strays are outside.
// The unseen hold none of the grid's voxels.
data Opposed { pillars: Part = [], strays: Part = [], unseen: Part = [] }

fn opposed_shells(triangles: [Triangle], shells: [Shell], layout: Layout) -> Opposed {
  largest = parts.largest(shells, List.filled_by(shells.size, at => at))
  var agreeing = Part(), opposed = List<Part>()
  for shell in shells {
    if shell.faces_against(largest) {
      opposed.push(shell.places)
    } else {
      agreeing.extend(shell.places)
    }
  }

  if opposed.is_empty() { return Opposed {} }
  var grid = Grid.open(layout.x.count, layout.y.count, layout.z.count, layout.voxel)
  corners = grid_coordinates(layout, select(triangles, agreeing))
  grid.add_design(corners, List.filled(agreeing.size, false))
  var pillars = Part(), strays = Part(), unseen = Part(), crossed = Part()
  for shell in opposed {
    overlap = grid.compare(grid_coordinates(layout, select(triangles, shell)))
    match (overlap.has_inside, overlap.has_outside) {
      (true, true) => crossed.extend(shell)
      (true, false) => pillars.extend(shell)
      (false, true) => strays.extend(shell)
      (false, false) => unseen.extend(shell)
    }
  }

  if not crossed.is_empty() {
    fail Crossed { corner: landmark(select(triangles, crossed)) }
  }

  Opposed { pillars, strays, unseen }
}
