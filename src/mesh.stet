// Closed triangle meshes, in whole millimeters on the mine's grid: x is east, y north and z up.

// A million kilometers, which leaves room for any map projection's false origin.
pub const max_coordinate = 1_000_000_000_000

pub type Meters = Decimal(3)
pub type Coordinate = Int where -max_coordinate <= it <= max_coordinate
pub data Point { x: Coordinate, y: Coordinate, z: Coordinate }
pub data Triangle { a: Point, b: Point, c: Point }
pub data Edge { from: Point, to: Point }

// Rounds to the nearest millimeter. Returns none if the number is out of range, or isn't finite.
pub fn from_meters(meters: F64) -> Coordinate? {
  claim if meters.abs() <= 1e9 { result is not none }
  claim if result is some(millimeters) { (F64(millimeters) - 1000.0 * meters).abs() <= 0.501 }

  (meters * 1000.0).round().to_int(-max_coordinate, max_coordinate)
}

pub fn Triangle.corners(self) -> [Point; 3] { [@a, @b, @c] }

pub fn Triangle.sides(self) -> [Edge; 3] {
  [Edge { from: @a, to: @b }, Edge { from: @b, to: @c }, Edge { from: @c, to: @a }]
}

pub fn Triangle.has_merged_corners(self) -> Bool { @sides().any(side => side.from == side.to) }

pub fn Triangle.flipped(self) -> Triangle { Triangle { a: @a, b: @c, c: @b } }

// Breaks a tie between triangles by where they are, so that their order in a file doesn't.
pub fn Triangle.rank(self) -> List<(Int, Int, Int)> {
  @corners().map(corner => corner.rank()).sorted()
}

pub fn Point.rank(self) -> (Int, Int, Int) { (@z, @x, -@y) }

pub fn lowest(p: Point, q: Point) -> Point {
  Point { x: min(p.x, q.x), y: min(p.y, q.y), z: min(p.z, q.z) }
}

pub fn highest(p: Point, q: Point) -> Point {
  Point { x: max(p.x, q.x), y: max(p.y, q.y), z: max(p.z, q.z) }
}

pub fn Edge.reversed(self) -> Edge { Edge { from: @to, to: @from } }

// An edge and its reverse give the same one.
pub fn Edge.undirected(self) -> Edge {
  if @from.rank() < @to.rank() { self } else { @reversed() }
}

pub data Vector { x: i128, y: i128, z: i128 }

pub fn Vector.dot(self, other: Vector) -> i128 { @x * other.x + @y * other.y + @z * other.z }

pub fn Vector.length(self) -> F64 { F64(@dot(self)).sqrt() }

pub fn normal_of(triangle: Triangle) -> Vector {
  (u, v) = (offset(triangle.a, triangle.b), offset(triangle.a, triangle.c))
  Vector { x: u.y * v.z - u.z * v.y, y: u.z * v.x - u.x * v.z, z: u.x * v.y - u.y * v.x }
}

pub fn offset(from: Point, to: Point) -> Vector {
  Vector { x: to.x - from.x, y: to.y - from.y, z: to.z - from.z }
}

// Six times the volume that a closed surface encloses, which is negative if it's inside out. The
// surface has to be within reach of a grid, which keeps the sum in range.
pub fn sixfold_volume(triangles: [Triangle]) -> i128 {
  triangles.sum(triangle => normal_of(triangle).z * (triangle.a.z + triangle.b.z + triangle.c.z))
}

// How many of a triangle's sides run straight from one point to another.
pub spec fn sides_along(triangle: Triangle, from: Point, to: Point) -> Int {
  (if triangle.a == from and triangle.b == to { 1 } else { 0 })
    + (if triangle.b == from and triangle.c == to { 1 } else { 0 })
    + (if triangle.c == from and triangle.a == to { 1 } else { 0 })
}

// How many more sides run along an edge than run back along it.
pub spec fn surplus(triangles: [Triangle], edge: Edge) -> Int {
  triangles.sum(triangle => {
    sides_along(triangle, edge.from, edge.to) - sides_along(triangle, edge.to, edge.from)
  })
}

// A surface has no hole if every side of a triangle meets another that runs the other way.
pub spec fn is_closed(triangles: [Triangle]) -> Bool {
  every edge: Edge { surplus(triangles, edge) == 0 }
}

// What a triangle's shell stands for.
pub type Role =
  | void    // It encloses an opening.
  | pillar  // It encloses rock that's left standing in one.
  // It faces against the voids, and no voxel says why. Its faces are a pillar's where it's inside
  // the voids, and a void's elsewhere. In filling a grid, it's a pillar.
  | pillar_or_void
  | scrap  // It's a speck or a flat sliver, and only counts toward the grid's size.

pub type Mesh {
  pub readonly triangles: List<Triangle>,
  pub readonly roles: List<Role>,  // There's one for each triangle.
}
  claim not @triangles.is_empty(), @roles.size == @triangles.size
  claim is_closed(@triangles)

// At a twisted edge, triangles do meet, but they disagree about which side is out.
pub type Defect = empty | hole(Edge) | twisted(Edge)

pub fn Mesh.new(take triangles: List<Triangle>) -> Mesh {
  claim succeeds == old (not triangles.is_empty() and is_closed(triangles))
  claim if succeeds { result.triangles == old triangles }

  if triangles.is_empty() { fail Defect.empty }
  unmatched = unmatched_sides(triangles)
  for edge, count in unmatched {
    if count % 2 == 1 { fail Defect.hole(edge) }
  }

  for edge, _ in unmatched { fail Defect.twisted(edge) }
  Mesh { roles: List.filled(triangles.size, Role.void), triangles }
}

// The places in `triangles` have to make up whole shells.
pub fn Mesh.mark(edit self, places: [Int], role: Role) {
  claim @triangles == old @triangles

  for at in places { @roles[at] = role }
}

type Unmatched = Map<Edge, Int>

spec fn balance(unmatched: Unmatched, edge: Edge) -> Int {
  (unmatched.get(edge) else 0) - (unmatched.get(edge.reversed()) else 0)
}

spec fn is_tidy(unmatched: Unmatched) -> Bool {
  every edge, count in unmatched { count > 0 and not unmatched.has(edge.reversed()) }
}

// Returns the sides that have no partner running the other way, and how many there are of each.
// A pair is forgotten as soon as it's made, which keeps the map small for a scanner's output.
fn unmatched_sides(triangles: [Triangle]) -> Unmatched {
  claim is_tidy(result)
  claim every edge: Edge { balance(result, edge) == surplus(triangles, edge) }

  var unmatched = Map<Edge, Int>()
  for at, triangle in triangles {
    invariant every edge: Edge { balance(unmatched, edge) == surplus(triangles[..at], edge) }

    match_side(edit unmatched, Edge { from: triangle.a, to: triangle.b })
    match_side(edit unmatched, Edge { from: triangle.b, to: triangle.c })
    match_side(edit unmatched, Edge { from: triangle.c, to: triangle.a })
    prove every edge: Edge {
      surplus(triangles[..at + 1], edge)
        == surplus(triangles[..at], edge)
          + sides_along(triangle, edge.from, edge.to)
          - sides_along(triangle, edge.to, edge.from)
    }
  }

  unmatched
}

fn match_side(edit unmatched: Unmatched, side: Edge) {
  proved require is_tidy(unmatched)
  claim is_tidy(unmatched)
  claim every edge: Edge {
    balance(unmatched, edge) - balance(old unmatched, edge)
      == (if edge == side { 1 } else { 0 }) - (if edge.reversed() == side { 1 } else { 0 })
  }

  // Rounding to millimeters can merge two corners, and the side between them is its own partner.
  if side.from == side.to { return }
  match unmatched.get(side.reversed()) {
    none => unmatched.get_or_insert(side, 0) += 1
    some(1) => unmatched.swap_remove(side.reversed())
    some(count) => unmatched[side.reversed()] = count - 1
  }
}
