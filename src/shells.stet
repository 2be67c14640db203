// Settles what's meant by a shell that faces against the largest one in its mesh. C takes its rock
// away from the others', which is only right for a pillar.
import graph { UnionFind }
import ./layout { Layout, VoxelSize }
import ./mesh { Mesh, Point, Triangle, Vector, normal_of, offset }
import ./orient
import ./stope { TooWide, grid_coordinates }
import ./voxels { Grid }

// This shell may be a pillar that sticks out, or a void that's inside out. Nothing says which.
pub data Crossed { corner: Point }

// A surface encloses nothing. If its faces are written both ways, it's closed even with a hole.
pub data Hollow { corner: Point }

// Some of a mesh's triangles, by their places in its list.
type Part = List<Int>

// A shell that faces against the largest stays a pillar if it's inside the others, and is turned
// over if it's outside them. A surface whose shells cancel altogether is refused.
pub fn settled(take solid: Mesh, voxel: VoxelSize) -> Mesh {
  claim (fails TooWide) == (Layout.around([old solid], voxel) is none)
  claim if succeeds {
    orient.is_same_surface(result.triangles, old solid.triangles)
  }

  layout = Layout.around([solid], voxel) else fail TooWide {}
  pieces = pieces_of(solid.triangles)
  shells = pieces.flat_map(piece => shells_of(solid.triangles, piece))
  strays = inside_out_shells(solid.triangles, shells, layout)
  mended = if strays.is_empty() { solid } else { with_turned(solid, strays) }
  refuse_hollow(mended.triangles, pieces, voxel)
  mended
}

fn with_turned(solid: Mesh, shells: [Part]) -> Mesh {
  claim orient.is_same_surface(result.triangles, solid.triangles)

  var turned = copy solid.triangles
  for shell in shells {
    for at in shell { turned[at] = solid.triangles[at].flipped() }
  }

  Mesh.new(turned) catch _ { panic("a shell is closed whichever way it faces") }
}

// Rounding to millimeters can flatten a scan's specks and slivers, so those are let through.
fn refuse_hollow(triangles: [Triangle], pieces: [Part], voxel: VoxelSize) {
  var holds_something = false
  for piece in pieces {
    surface = select(triangles, piece)
    if mesh.sixfold_volume(surface) != 0 {
      holds_something = true
    } else if not is_flat(surface, voxel) {
      fail Hollow { corner: surface[0].a }
    }
  }

  if not holds_something { fail Hollow { corner: triangles[0].a } }
}

// Whether every corner is less than half a voxel from the plane of the first triangle that has one.
fn is_flat(surface: [Triangle], voxel: VoxelSize) -> Bool {
  base = surface.first_where(triangle => length(normal_of(triangle)) > 0.0) else return true
  normal = normal_of(base)
  surface.flat_map(triangle => copy triangle.corners()[..]).all(corner => {
    height = F64(dot(normal, offset(base.a, corner))) / length(normal)
    2.0 * height.abs() < F64(voxel)
  })
}

fn dot(a: Vector, b: Vector) -> i128 { a.x * b.x + a.y * b.y + a.z * b.z }

fn length(vector: Vector) -> F64 { F64(dot(vector, vector)).sqrt() }

fn inside_out_shells(triangles: [Triangle], shells: [Part], layout: Layout) -> List<Part> {
  volumes = shells.map(shell => mesh.sixfold_volume(select(triangles, shell)))
  largest = volumes.max_by(volume => max(volume, -volume)) else panic("a mesh has a shell")
  var agreeing = Part(), opposed = List<Part>()
  for at, shell in shells {
    is_opposed = if largest > 0 { volumes[at] < 0 } else { volumes[at] > 0 }
    if is_opposed { opposed.push(shell) } else { agreeing.extend(shell) }
  }

  if opposed.is_empty() { return [] }
  var grid = Grid.open(layout.x.count, layout.y.count, layout.z.count, layout.voxel)
  grid.add_design(grid_coordinates(layout, select(triangles, agreeing)))
  var strays = List<Part>()
  for shell in opposed {
    overlap = grid.compare(grid_coordinates(layout, select(triangles, shell)))
    if overlap.has_inside and overlap.has_outside { fail Crossed { corner: triangles[shell[0]].a } }
    if overlap.has_outside { strays.push(shell) }
  }

  strays
}

fn select(triangles: [Triangle], part: [Int]) -> List<Triangle> { part.map(at => triangles[at]) }

// Groups the triangles that are joined by their corners. Each piece of a closed mesh is closed.
fn pieces_of(triangles: [Triangle]) -> List<Part> {
  var joined = UnionFind.new(), first_with = Map<Point, Int>()
  for at, triangle in triangles {
    for corner in triangle.corners() { _ = joined.union(at, first_with.get_or_insert(corner, at)) }
  }

  var pieces = Map<Int, Part>()
  for at in 0..triangles.size { pieces.get_or_insert(joined.find(at), []).push(at) }

  pieces.values()
}

// Shells that touch are in one piece, and are told apart by being written one after another.
fn shells_of(triangles: [Triangle], piece: [Int]) -> List<Part> {
  var shells = List<Part>(), start = 0
  for end in mesh.closed_ends(select(triangles, piece)) {
    shells.push(copy piece[start..end])
    start = end
  }

  shells
}
