// Finds the surfaces in a mesh that enclose nothing. One whose faces are written both ways is
// closed even with a hole, and rounding leaves it a little volume, so this goes by thickness.
import ./layout { Layout, VoxelSize }
import ./mesh { Mesh, Point, Triangle, normal_of, offset }
import ./parts { Bounds, Shell, Surface, corners_of, landmark, select, thickness }
import ./to_grid { grid_coordinates, grid_faces }
import ./voxels { Voxels }
import ./walls

// A surface encloses nothing.
pub data Hollow { corner: Point }

// A surface encloses nothing if its average thickness is under this many millimeters.
fn least_thickness(voxel: VoxelSize) -> F64 { min(2.0, F64(voxel) / 50.0) }

// Rounding can make a pillar that fills its void stick out by this many millimeters.
const pillar_slack = 2

// A mesh's shells. The thin lifts and the scraps enclose nothing, but don't get it refused. Thin
// lifts touch a real shell, and are part of its solid. Scraps are passed over.
pub data ShellKinds { real: Surface, thin_lifts: Surface, scraps: Surface }

// Fails if a surface encloses nothing. But rounding to millimeters can flatten a scan's specks and
// slivers, so those are let through.
pub fn classify(triangles: [Triangle], shells: [Shell], layout: Layout) -> ShellKinds {
  search = HollowSearch.new(triangles, shells, layout)
  empty = search.empty_shells()
  real = parts.all_of(shells).filter(at => not empty.has(at))
  if real.is_empty() { fail Hollow { corner: landmark(triangles) } }

  // A two-sided surface may have fallen into a shell for each face, so they're put together again.
  var hollow = Surface(), thin = List<Surface>()
  for surface in parts.joined_at_corners(triangles, shells, empty.keys()) {
    if search.is_flat(surface) or search.is_made_of_plates(surface) {
      thin.push(surface)
    } else {
      hollow.extend(surface)
    }
  }

  var thin_lifts = Surface(), scraps = Surface()
  touches = find_touches(search.triangles_of(real), thin.map(it => search.triangles_of(it)), layout)
  for at, surface in thin {
    // Shells that only enclose nothing because they cancel have nothing to add to a solid.
    if touches[at] and surface.all(it => is_thin_shell(shells[it], layout.voxel)) {
      thin_lifts.extend(surface)
    } else if search.is_flat(surface) {
      scraps.extend(surface)
    } else {
      hollow.extend(surface)
    }
  }

  if not hollow.is_empty() {
    fail Hollow { corner: landmark(search.triangles_of(hollow)) }
  }

  ShellKinds { real, thin_lifts, scraps }
}

// Says of each thin surface whether it touches the solid's faces. One that has only a crack on each
// side counts too, or it would leave a wider gap.
pub fn find_touches(solid: [Triangle], surfaces: [List<Triangle>], layout: Layout) -> List<Bool> {
  if surfaces.is_empty() { return [] }
  Voxels.find_touches(
    grid_coordinates(layout, solid),
    grid_coordinates(layout, surfaces.flat_map(surface => surface)),
    surfaces.map(surface => u32(surface.size)),
  )
}

// A mesh that's being searched for surfaces that enclose nothing.
type HollowSearch {
  triangles: [Triangle],
  shells: [Shell],
  layout: Layout,
  thick: Surface,  // The shells that may be pillars, in the order of their `position`.
}

fn HollowSearch.new(triangles: [Triangle], shells: [Shell], layout: Layout) -> HollowSearch {
  thick = parts.all_of(shells)
    .filter(at => not is_thin_shell(shells[at], layout.voxel))
    .sorted_by(at => position(shells[at].bounds.low))
  HollowSearch { triangles, shells, layout, thick }
}

// Few shells are level with each other along this diagonal.
fn position(point: Point) -> Int { point.x + point.y + point.z }

fn is_thin(sixfold_volume: F64, area: F64, voxel: VoxelSize) -> Bool {
  area == 0.0 or thickness(sixfold_volume, area) < least_thickness(voxel)
}

fn is_thin_shell(shell: Shell, voxel: VoxelSize) -> Bool {
  is_thin(shell.sixfold_room, shell.area, voxel)
}

// Finds each shell that's part of a surface that encloses nothing.
fn HollowSearch.empty_shells(self) -> Set<Int> {
  var empty = Set<Int>()
  for surface in @surfaces() {
    if surface.all(at => empty.has(at)) { continue }
    empty.extend(@hollow_from(surface) else [])
  }

  empty
}

// Returns the surface, with any shells that it takes to leave nothing enclosed.
fn HollowSearch.hollow_from(self, surface: Surface) -> Surface? {
  // It may be a speck or a sliver, or have both sides of a two-sided surface in it.
  if @encloses_nothing(surface) { return surface }

  // It may be one side of a two-sided surface. The other then looks like a pillar with its bounds,
  // and is quicker to try by itself than with all the pillars.
  (pillars, bounds) = (@pillars_of(surface), @bounds_of(surface))
  backs = pillars.filter(at => @shells[at].bounds == bounds)
  for back in backs {
    both_sides = (copy surface) + [back]
    if @encloses_nothing(both_sides) { return both_sides }
  }

  // It may be a void that its pillars fill.
  was_tried = pillars.is_empty() or (pillars.size == 1 and backs.size == 1)
  if not was_tried and @encloses_nothing(surface + pillars) { surface + pillars } else { none }
}

// Lists all that might be meant as one surface, with each before any larger one that it's in.
// A thin shell isn't one by itself, since the join between two lifts is such a shell if their
// triangles are mixed.
fn HollowSearch.surfaces(self) -> List<Surface> {
  var surfaces = Set<Surface>()
  for at in @thick { _ = surfaces.add([at]) }
  for whole in parts.joined_at_corners(@triangles, @shells, parts.all_of(@shells)) {
    by_edges = parts.joined_at_edges(@triangles, @shells, whole)
    surfaces.extend(by_edges.flat_map(it => parts.runs_of(@shells, it)) + by_edges + [whole])
  }

  surfaces.keys()
}

// Lists the other shells within a surface's bounds that face against it. They may not be inside it.
fn HollowSearch.pillars_of(self, surface: Surface) -> Surface {
  (lead, bounds) = (parts.largest(@shells, surface), @bounds_of(surface))

  // A position is the sum of three coordinates, and a pillar may stick out along each of them.
  least = position(bounds.low) - 3 * pillar_slack
  first = @thick.partition_point(at => position(@shells[at].bounds.low) < least)
  end = @thick.partition_point(at => position(@shells[at].bounds.low) <= position(bounds.high))
  own = Set.of(surface)
  @thick[first..end].filter(at => {
    @shells[at].faces_against(lead)
      and bounds.holds(@shells[at].bounds, pillar_slack)
      and not own.has(at)
  })
}

fn HollowSearch.encloses_nothing(self, surface: Surface) -> Bool {
  area = surface.sum(at => @shells[at].area)
  gross = surface.sum(at => @shells[at].sixfold_room)
  if is_thin(gross, area, @layout.voxel) { return true }

  // Shells only cancel if their totals do, or if pillars that overlap add up to more than voids.
  lead = parts.largest(@shells, surface)
  net = lead.sixfold_volume.sign() * surface.sum(at => @shells[at].sixfold_volume)
  voids = surface.filter(at => not @shells[at].faces_against(lead))
  is_nested = @bounds_of(voids).holds(@bounds_of(surface), pillar_slack)
  if not is_thin(F64(if is_nested { net } else { net.abs() }), area, @layout.voxel) { return false }

  // Measuring a large surface is slow, and there's no need if it's just a front and a back.
  (surface is [front, back] and @have_same_corners(front, back))
    or is_thin(6.0 * @volume_of(surface), area, @layout.voxel)
}

fn HollowSearch.have_same_corners(self, one: Int, other: Int) -> Bool {
  @shells[one].bounds == @shells[other].bounds
    and Set.of(corners_of(@triangles_of([one]))) == Set.of(corners_of(@triangles_of([other])))
}

// A shell that faces against the largest is a pillar where it's inside the others, and is a void
// elsewhere.
fn HollowSearch.volume_of(self, surface: Surface) -> F64 {
  lead = parts.largest(@shells, surface)
  is_opposed = surface.flat_map(at => {
    List.filled(@shells[at].places.size, @shells[at].faces_against(lead))
  })

  var solid = Mesh.new(@triangles_of(surface)) catch _ { panic("each shell is closed") }
  solid.mark(parts.all_of(is_opposed).filter(at => is_opposed[at]), :pillar_or_void)
  Voxels.volume_of(grid_faces(@layout, walls.faces(solid)))
}

// Whether every corner is less than half a voxel from the plane of the largest triangle.
fn HollowSearch.is_flat(self, surface: Surface) -> Bool {
  triangles = @triangles_of(surface)
  base = triangles.max_by(triangle => (normal_of(triangle).length(), triangle.rank()))
    else panic("a surface has a triangle")

  normal = normal_of(base)
  normal.length() == 0.0 or corners_of(triangles).all(corner => {
    height = F64(normal.dot(offset(base.a, corner))) / normal.length()
    2.0 * height.abs() < F64(@layout.voxel)
  })
}

// Thin lifts and panels that meet aren't flat together. Unlike the faces of a two-sided surface,
// each is more than a quad and its back, and they're drawn a millimeter or more thick.
fn HollowSearch.is_made_of_plates(self, surface: Surface) -> Bool {
  gross = surface.sum(at => @shells[at].sixfold_room)
  thickness(gross, surface.sum(at => @shells[at].area)) >= 0.5
    and surface.all(at => { @shells[at].places.size > 4 and @is_flat([at]) })
}

fn HollowSearch.bounds_of(self, surface: [Int]) -> Bounds {
  Bounds.around(surface.flat_map(at => [@shells[at].bounds.low, @shells[at].bounds.high]))
}

fn HollowSearch.triangles_of(self, surface: [Int]) -> List<Triangle> {
  surface.flat_map(at => select(@triangles, @shells[at].places))
}
