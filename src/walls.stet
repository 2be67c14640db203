// Says which wall each face of a design belongs to.
import ./mesh { Point, Triangle }

// A wall is named for the side of the stope that it's on. A voxel that two walls have an equal
// claim to goes to the one that's listed first.
pub type Wall =
  | back
  | floor
  | north
  | northeast
  | east
  | southeast
  | south
  | southwest
  | west
  | northwest

pub data Face { triangle: Triangle, wall: Wall }

data Vector { x: i128, y: i128, z: i128 }

// The design has to fit in a grid, which keeps these products in range. A triangle with no area
// faces nowhere, so it's left out.
pub fn faces(design: [Triangle]) -> List<Face> {
  outward = if is_inside_out(design) { -1 } else { 1 }
  design.filter_map(triangle => {
    normal = normal_of(triangle)
    Face { triangle, wall: try facing(normal.x * outward, normal.y * outward, normal.z * outward) }
  })
}

// A surface whose normals point inward encloses a negative volume.
fn is_inside_out(design: [Triangle]) -> Bool {
  design.sum(triangle => normal_of(triangle).z * (triangle.a.z + triangle.b.z + triangle.c.z)) < 0
}

fn normal_of(triangle: Triangle) -> Vector {
  (u, v) = (offset(triangle.a, triangle.b), offset(triangle.a, triangle.c))
  Vector { x: u.y * v.z - u.z * v.y, y: u.z * v.x - u.x * v.z, z: u.x * v.y - u.y * v.x }
}

fn offset(from: Point, to: Point) -> Vector {
  Vector { x: to.x - from.x, y: to.y - from.y, z: to.z - from.z }
}

// A face that dips less than 30 degrees is the back or the floor, which leaves a flat-lying stope's
// hangingwall among the walls. Any other goes by the compass point nearest its outward normal.
fn facing(x: i128, y: i128, z: i128) -> Wall? {
  if x == 0 and y == 0 and z == 0 { return none }
  if z * z > 3 * (x * x + y * y) {
    return if z > 0 { :back } else { :floor }
  }

  if is_near_axis(y, x) {
    return if y > 0 { :north } else { :south }
  }

  if is_near_axis(x, y) {
    return if x > 0 { :east } else { :west }
  }

  match (y > 0, x > 0) {
    (true, true) => :northeast
    (true, false) => :northwest
    (false, true) => :southeast
    (false, false) => :southwest
  }
}

// Whether a direction is within 22.5 degrees of an axis. That angle's tangent is sqrt(2) - 1.
fn is_near_axis(along: i128, across: i128) -> Bool {
  sum = max(along, -along) + max(across, -across)
  sum * sum < 2 * along * along
}
