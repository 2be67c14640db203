// Says which wall each face of a solid belongs to, whether it's a design or any other mesh.
import ./mesh { Mesh, Role, Triangle, normal_of }
import ./parts

// A wall is named for the side of the stope that it's on. A voxel that two walls have an equal
// claim to goes to the one that's listed first.
pub type Wall =
  | back
  | floor
  | north
  | northeast
  | east
  | southeast
  | south
  | southwest
  | west
  | northwest
  | prior_void  // No face is on this one, and C takes it to be the last.

pub fn Wall.label(self) -> Text { @name.replace("_", " ") }

pub table opposite(wall: Wall) -> Wall {
  :back       => :floor
  :floor      => :back
  :north      => :south
  :northeast  => :southwest
  :east       => :west
  :southeast  => :northwest
  :south      => :north
  :southwest  => :northeast
  :west       => :east
  :northwest  => :southeast
  :prior_void => :prior_void
}

// The triangle faces out of its solid. Some or all of it may be buried in another.
pub data Face { triangle: Triangle, wall: Wall, sheet: u32, role: Role }

// The solid has to be within reach of a grid, which keeps these products in range. A triangle with
// no area faces nowhere, so it's left out, as scraps are.
pub fn faces(solid: Mesh) -> List<Face> {
  is_inside_out = mesh.sixfold_volume(voids_of(solid)) < 0
  sheets = parts.sheets_of(solid.triangles)
  var found = List<Face>()
  for at, given in solid.triangles {
    if solid.roles[at] == :scrap { continue }
    triangle = if is_inside_out { given.flipped() } else { given }
    normal = normal_of(triangle)
    wall = facing(normal.x, normal.y, normal.z) else continue
    found.push(Face { triangle, wall, sheet: u32(sheets[at]), role: solid.roles[at] })
  }

  found
}

// Pillars that overlap can add up to more than the voids that they're in, and so can scraps.
fn voids_of(solid: Mesh) -> List<Triangle> {
  var kept = List<Triangle>()
  for at, triangle in solid.triangles {
    if solid.roles[at] == :void { kept.push(triangle) }
  }

  kept
}

// A face that dips less than 30 degrees is the back or the floor, which leaves a flat-lying stope's
// hangingwall among the walls. Any other goes by the compass point nearest its outward normal.
fn facing(x: i128, y: i128, z: i128) -> Wall? {
  if x == 0 and y == 0 and z == 0 { return none }
  if z * z > 3 * (x * x + y * y) {
    return if z > 0 { :back } else { :floor }
  }

  if is_near_axis(y, x) {
    return if y > 0 { :north } else { :south }
  }

  if is_near_axis(x, y) {
    return if x > 0 { :east } else { :west }
  }

  match (y > 0, x > 0) {
    (true, true) => :northeast
    (true, false) => :northwest
    (false, true) => :southeast
    (false, false) => :southwest
  }
}

// Whether a direction is within 22.5 degrees of an axis. That angle's tangent is sqrt(2) - 1.
fn is_near_axis(along: i128, across: i128) -> Bool {
  sum = max(along, -along) + max(across, -across)
  sum * sum < 2 * along * along
}
