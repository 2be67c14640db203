// Says which wall each face of a design belongs to.
import ./mesh { Mesh, Triangle, normal_of }

// A wall is named for the side of the stope that it's on. A voxel that two walls have an equal
// claim to goes to the one that's listed first.
pub type Wall =
  | back
  | floor
  | north
  | northeast
  | east
  | southeast
  | south
  | southwest
  | west
  | northwest

// The triangle faces out of the design.
pub data Face { triangle: Triangle, wall: Wall }

// The design has to fit in a grid, which keeps these products in range. A triangle with no area
// faces nowhere, so it's left out.
pub fn faces(design: Mesh) -> List<Face> {
  is_inside_out = mesh.sixfold_volume(without_pillars(design)) < 0
  design.triangles.filter_map(given => {
    triangle = if is_inside_out { given.flipped() } else { given }
    normal = normal_of(triangle)
    Face { triangle, wall: try facing(normal.x, normal.y, normal.z) }
  })
}

// Pillars that overlap can add up to more than the design that they're in.
fn without_pillars(design: Mesh) -> List<Triangle> {
  var kept = List<Triangle>()
  for at, triangle in design.triangles {
    if not design.in_pillar[at] { kept.push(triangle) }
  }

  kept
}

// A face that dips less than 30 degrees is the back or the floor, which leaves a flat-lying stope's
// hangingwall among the walls. Any other goes by the compass point nearest its outward normal.
fn facing(x: i128, y: i128, z: i128) -> Wall? {
  if x == 0 and y == 0 and z == 0 { return none }
  if z * z > 3 * (x * x + y * y) {
    return if z > 0 { :back } else { :floor }
  }

  if is_near_axis(y, x) {
    return if y > 0 { :north } else { :south }
  }

  if is_near_axis(x, y) {
    return if x > 0 { :east } else { :west }
  }

  match (y > 0, x > 0) {
    (true, true) => :northeast
    (true, false) => :northwest
    (false, true) => :southeast
    (false, false) => :southwest
  }
}

// Whether a direction is within 22.5 degrees of an axis. That angle's tangent is sqrt(2) - 1.
fn is_near_axis(along: i128, across: i128) -> Bool {
  sum = max(along, -along) + max(across, -across)
  sum * sum < 2 * along * along
}
