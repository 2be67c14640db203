// Settles what's meant by a shell that faces against the largest one in its mesh. C takes its rock
// away from the others', which is only right for a pillar.
import graph { UnionFind }
import ./layout { Layout, VoxelSize }
import ./mesh { Mesh, Point, Triangle }
import ./orient
import ./stope { TooWide, grid_coordinates }
import ./voxels { Grid }

// This shell may be a pillar that sticks out, or a void that's inside out. Nothing says which.
pub data Crossed { corner: Point }

// Some of a mesh's triangles, by their places in its list.
type Part = List<Int>

// Leaves such a shell as a pillar if it's inside the others, and turns it over if it's outside
// them.
pub fn settled(take solid: Mesh, voxel: VoxelSize) -> Mesh {
  claim if succeeds {
    orient.is_same_surface(result.triangles, old solid.triangles)
  }

  layout = Layout.around([solid], voxel) else fail TooWide {}
  shells = pieces_of(solid.triangles).flat_map(piece => shells_of(solid.triangles, piece))
  strays = inside_out_shells(solid.triangles, shells, layout)
  if strays.is_empty() { return solid }

  var turned = copy solid.triangles
  for shell in strays {
    for at in shell { turned[at] = solid.triangles[at].flipped() }
  }

  Mesh.new(turned) catch _ { panic("a shell is closed whichever way it faces") }
}

fn inside_out_shells(triangles: [Triangle], shells: [Part], layout: Layout) -> List<Part> {
  volumes = shells.map(shell => mesh.sixfold_volume(select(triangles, shell)))
  largest = volumes.max_by(volume => max(volume, -volume)) else panic("a mesh has a shell")
  var agreeing = Part(), opposed = List<Part>()
  for at, shell in shells {
    is_opposed = if largest > 0 { volumes[at] < 0 } else { volumes[at] > 0 }
    if is_opposed { opposed.push(shell) } else { agreeing.extend(shell) }
  }

  if opposed.is_empty() { return [] }
  var grid = Grid.open(layout.x.count, layout.y.count, layout.z.count, layout.voxel)
  grid.add_design(grid_coordinates(layout, select(triangles, agreeing)))
  var strays = List<Part>()
  for shell in opposed {
    overlap = grid.compare(grid_coordinates(layout, select(triangles, shell)))
    if overlap.has_inside and overlap.has_outside { fail Crossed { corner: triangles[shell[0]].a } }
    if overlap.has_outside { strays.push(shell) }
  }

  strays
}

fn select(triangles: [Triangle], part: [Int]) -> List<Triangle> { part.map(at => triangles[at]) }

// Groups the triangles that are joined by their corners. Each piece of a closed mesh is closed.
fn pieces_of(triangles: [Triangle]) -> List<Part> {
  var joined = UnionFind.new(), first_with = Map<Point, Int>()
  for at, triangle in triangles {
    for corner in triangle.corners() { _ = joined.union(at, first_with.get_or_insert(corner, at)) }
  }

  var pieces = Map<Int, Part>()
  for at in 0..triangles.size { pieces.get_or_insert(joined.find(at), []).push(at) }

  pieces.values()
}

// Shells that touch are in one piece, and are told apart by being written one after another.
fn shells_of(triangles: [Triangle], piece: [Int]) -> List<Part> {
  var shells = List<Part>(), start = 0
  for end in mesh.closed_ends(select(triangles, piece)) {
    shells.push(copy piece[start..end])
    start = end
  }

  shells
}
