// Settles what's meant by a shell that faces against the largest one in its mesh. C takes its rock
// away from the others', which is only right for a pillar.
import ./hollows { ShellKinds }
import ./layout { Layout, TooWide, VoxelSize, is_in_reach }
import ./mesh { Mesh, Point, Role, Triangle }
import ./orient
import ./parts { Places, Shell, landmark, select }
import ./to_grid { grid_coordinates }
import ./voxels { Grid, Overlap, Voxels }

// This shell may be a pillar that sticks out, or a void that's inside out. Nothing says which.
pub data Crossed { corner: Point }

// A prior file goes more than 10 km beyond the stope's grid.
pub data TooFar {}

// A shell that faces against the largest is marked as a pillar if it's inside the others, and is
// turned over if it's outside them. A surface that encloses nothing is refused, unless it's a
// scrap or a thin lift.
pub fn settled(take solid: Mesh, voxel: VoxelSize) -> Mesh {
  claim (fails TooWide) == (Layout.around([old solid], voxel) is none)
  claim if succeeds {
    orient.is_same_surface(result.triangles, old solid.triangles)
  }

  layout = Layout.around([solid], voxel) else fail TooWide {}

  // This grid holds the whole mesh, so a shell with no voxel is small, and can pass for a pillar.
  settled_on(solid, layout, undecided: :pillar)
}

// Settles a prior file by the voxels of its stope's grid, which it may run off or miss.
pub fn settled_prior(take solid: Mesh, layout: Layout) -> Mesh {
  claim (fails TooFar) == not is_in_reach(layout, old solid)
  claim if succeeds { is_in_reach(layout, result) }
  claim if succeeds {
    orient.is_same_surface(result.triangles, old solid.triangles)
  }

  if not layout.has_in_reach(solid) { fail TooFar {} }
  settled_on(solid, layout, undecided: :pillar_or_void)
}

// `undecided` is the role of a shell that faces against the largest, and that no voxel settles.
fn settled_on(take solid: Mesh, layout: Layout, undecided: Role) -> Mesh {
  claim if succeeds {
    orient.is_same_surface(result.triangles, old solid.triangles)
  }

  shells = parts.shells_of(solid.triangles)
  kinds = hollows.classify(solid.triangles, shells, layout)
  Opposed { pillars, strays, unseen } = opposed_shells(solid.triangles, shells, kinds, layout)
  lifts = opposed_lifts(solid.triangles, shells, kinds, pillars + unseen, layout)
  turned = strays + lifts.strays
  var mended = if turned.is_empty() { solid } else { with_turned(solid, turned) }
  mended.mark(kinds.scraps.flat_map(at => shells[at].places), :scrap)
  mended.mark(pillars, :pillar)
  mended.mark(unseen + lifts.of_pillars, undecided)
  mended
}

fn with_turned(solid: Mesh, places: Places) -> Mesh {
  claim orient.is_same_surface(result.triangles, solid.triangles)

  var turned = copy solid.triangles
  for at in places { turned[at] = solid.triangles[at].flipped() }

  Mesh.new(turned) catch _ { panic("a shell is closed whichever way it faces") }
}

// The real shells that face against the largest, by what the grid's voxels say of them. Pillars are
// inside the others, strays are outside, and the unseen hold no voxel.
data Opposed { pillars: Places = [], strays: Places = [], unseen: Places = [] }

fn opposed_shells(
  triangles: [Triangle],
  shells: [Shell],
  kinds: ShellKinds,
  layout: Layout,
) -> Opposed {
  largest = parts.largest(shells, kinds.real)
  opposed = kinds.real.map(at => shells[at]).filter(shell => shell.faces_against(largest))
  var found = Opposed {}, crossed = Places()
  if not opposed.is_empty() {
    others = (kinds.real + kinds.thin_lifts)
      .filter(at => not shells[at].faces_against(largest))
      .flat_map(at => select(triangles, shells[at].places))
      .map(it => if largest.sixfold_volume > 0 { it } else { it.flipped() })
    for at, overlap in overlaps_with(others, triangles, opposed, layout) {
      shell = opposed[at].places
      match (overlap.has_inside, overlap.has_outside) {
        (true, true) => crossed.extend(shell)
        (true, false) => found.pillars.extend(shell)
        (false, true) => found.strays.extend(shell)
        (false, false) => found.unseen.extend(shell)
      }
    }
  }

  if not crossed.is_empty() {
    fail Crossed { corner: landmark(select(triangles, crossed)) }
  }

  found
}

// The thin lifts that face against the largest shell.
data OpposedLifts { of_pillars: Places = [], strays: Places = [] }

// A thin lift seldom holds a voxel, so it goes by whether it touches a pillar.
fn opposed_lifts(
  triangles: [Triangle],
  shells: [Shell],
  kinds: ShellKinds,
  pillars: Places,
  layout: Layout,
) -> OpposedLifts {
  largest = parts.largest(shells, kinds.real)
  thin = kinds.thin_lifts.map(at => shells[at]).filter(shell => shell.faces_against(largest))
  lifts = thin.map(shell => select(triangles, shell.places))
  var found = OpposedLifts {}
  for at, touches in hollows.find_touches(select(triangles, pillars), lifts, layout) {
    edit places = if touches { found.of_pillars } else { found.strays }
    places.extend(thin[at].places)
  }

  found
}

// Compares each shell with a solid that faces outward. A voxel in one of the solid's cracks counts
// as inside it, unless the shell may be a lift that just fills that crack.
fn overlaps_with(
  solid: [Triangle],
  triangles: [Triangle],
  shells: [Shell],
  layout: Layout,
) -> List<Overlap> {
  var grid = Grid.open(layout.x.count, layout.y.count, layout.z.count, layout.voxel)
  corners = grid_coordinates(layout, solid)
  grid.add_design(corners, List.filled(solid.size, Role.void))
  crack_width = Voxels.widest_crack()
  var overlaps = List<Overlap>(), doubtful = List<Int>()
  for at, shell in shells {
    overlap = grid.compare(grid_coordinates(layout, select(triangles, shell.places)))
    is_thick = parts.thickness(shell.sixfold_room, shell.area) > crack_width
    if overlap.has_outside and (overlap.has_inside or is_thick) { doubtful.push(at) }
    overlaps.push(overlap)
  }

  if doubtful.is_empty() { return overlaps }
  overhangs = grid.find_overhangs(
    corners,
    grid_coordinates(layout, doubtful.flat_map(at => select(triangles, shells[at].places))),
    doubtful.map(at => u32(shells[at].places.size)),
  )

  for place, at in doubtful {
    if not overhangs[place] {
      overlaps[at] = Overlap { has_inside: true, has_outside: false }
    }
  }

  overlaps
}
