// A slow, plain way to classify voxels, for tests to compare with C's. It looks at one voxel at a
// time, and casts its ray upward, where C fills whole rows from west to east.
import ./layout { Layout }
import ./mesh { Mesh, Point, Triangle }
import ./shapes { point, tetrahedron }
import ./voxels { Patch, WallPatches }
import ./walls { Face, Wall }

// A voxel's center is in half millimeters.
pub data Voxel { center: Point, is_designed: Bool, is_scanned: Bool }

pub fn classify(layout: Layout, design: Mesh, scans: [Mesh], priors: [Mesh] = []) -> List<Voxel> {
  var voxels = List<Voxel>()
  for layer in 0..layout.z.count {
    for row in 0..layout.y.count {
      for column in 0..layout.x.count {
        center = point(
          2 * layout.x.start + (2 * column + 1) * layout.voxel,
          2 * layout.y.start + (2 * row + 1) * layout.voxel,
          2 * layout.z.start + (2 * layer + 1) * layout.voxel,
        )
        was_rock = not priors.any(prior => is_inside(prior, center))
        voxels.push(Voxel {
          center,
          is_designed: was_rock and is_inside(design, center),
          is_scanned: was_rock and scans.any(scan => is_inside(scan, center)),
        })
      }
    }
  }

  voxels
}

// Rock is pillar if it's in as many pillars as other shells, or in more.
pub fn is_inside(solid: Mesh, center: Point) -> Bool {
  var shells = 0, pillars = 0
  for at, triangle in solid.triangles {
    turn = side_in_plan(triangle.a, triangle.b, center)
    is_in_line = side_in_plan(triangle.b, triangle.c, center) == turn
      and side_in_plan(triangle.c, triangle.a, center) == turn
    if not is_in_line or side_of_plane(triangle, center) != -turn { continue }
    match solid.roles[at] {
      :void => shells += turn
      :pillar | :pillar_or_void => pillars += turn
      :scrap => {}
    }
  }

  shells.abs() > pillars.abs()
}

fn side_in_plan(from: Point, to: Point, center: Point) -> Int {
  side_of(from.y - to.y, to.x - from.x, 0, from, center)
}

fn side_of_plane(triangle: Triangle, center: Point) -> Int {
  [a, b, c] = triangle.corners()
  side_of(
    (b.y - a.y) * (c.z - a.z) - (b.z - a.z) * (c.y - a.y),
    (b.z - a.z) * (c.x - a.x) - (b.x - a.x) * (c.z - a.z),
    (b.x - a.x) * (c.y - a.y) - (b.y - a.y) * (c.x - a.x),
    a,
    center,
  )
}

// Which side of a plane, with the normal (x, y, z), a center is on. One that's in the plane moves a
// little east, or if that doesn't take it out, north, or else up.
fn side_of(x: Int, y: Int, z: Int, on_plane: Point, center: Point) -> Int {
  height = i128(x) * (center.x - 2 * on_plane.x)
    + i128(y) * (center.y - 2 * on_plane.y)
    + i128(z) * (center.z - 2 * on_plane.z)
  for term in [height, i128(x), i128(y), i128(z)] {
    if term != 0 {
      return if term > 0 { 1 } else { -1 }
    }
  }

  0
}

// `faces` are the design's walls, and so mustn't include any that are buried. `prior` is the
// surface of the prior void.
pub fn count_walls(
  layout: Layout,
  cells: [Voxel],
  faces: [Face],
  prior: [Face] = [],
) -> List<WallPatches> {
  nothing = Patch { voxels: 0, depth_micrometers: 0, column: 0, row: 0, layer: 0 }
  var counted = List.filled(Wall.all.size, WallPatches { overbreak: nothing, underbreak: nothing })
  (columns, rows) = (layout.x.count, layout.y.count)
  for at, cell in cells {
    if cell.is_designed == cell.is_scanned { continue }
    (wall, depth) = charged_wall(faces, prior, cell)
    edit patches = counted[Int(wall)]
    edit patch = if cell.is_scanned { patches.overbreak } else { patches.underbreak }
    if patch.voxels == 0 or depth > patch.depth_micrometers {
      (column, row, layer) = (at % columns, at / columns % rows, at / columns / rows)
      patch = Patch { ..patch, depth_micrometers: depth, column, row, layer }
    }

    patch.voxels += 1
  }

  counted
}

fn charged_wall(faces: [Face], prior: [Face], voxel: Voxel) -> (Wall, Int) {
  (wall, to_design) = nearest_wall(faces, voxel)
  if voxel.is_designed or prior.is_empty() { return (wall, to_design) }
  to_prior = nearest_wall(prior, voxel).1
  if to_design - to_prior > 2000 { (:prior_void, to_prior) } else { (wall, to_design) }
}

// Tries every face. Returns the wall that a voxel counts against, and how many micrometers off its
// center is.
pub fn nearest_wall(faces: [Face], voxel: Voxel) -> (Wall, Int) {
  center = voxel.center
  at = [F64(center.x) / 2.0, F64(center.y) / 2.0, F64(center.z) / 2.0]
  ranks = faces.map(face => {
    (a, b, c) = (to_vector(face.triangle.a), to_vector(face.triangle.b), to_vector(face.triangle.c))
    (u, v, w) = (minus(b, a), minus(c, a), minus(at, a))

    // Solves for the foot of the perpendicular, a + s * u + t * v.
    determinant = dot(u, u) * dot(v, v) - dot(u, v) * dot(u, v)
    s = (dot(v, v) * dot(w, u) - dot(u, v) * dot(w, v)) / determinant
    t = (dot(u, u) * dot(w, v) - dot(u, v) * dot(w, u)) / determinant
    height = micrometers(minus(minus(w, u, s), v, t))
    to_edge = min(to_segment(at, a, b), min(to_segment(at, b, c), to_segment(at, c, a)))
    is_behind = (side_of_plane(face.triangle, center) < 0) != voxel.is_designed
    distance = if s >= 0.0 and t >= 0.0 and s + t <= 1.0 { height } else { to_edge }
    (distance, if is_behind { height } else { -height }, Int(face.wall))
  })

  (distance, _, wall) = ranks.min() else panic("the design has a face")
  (Wall.all[wall], distance)
}

fn to_segment(at: Vector, from: Vector, to: Vector) -> Int {
  (offset, edge) = (minus(at, from), minus(to, from))
  micrometers(minus(offset, edge, (dot(offset, edge) / dot(edge, edge)).clamp(0.0, 1.0)))
}

type Vector = [F64; 3]

fn to_vector(corner: Point) -> Vector { [F64(corner.x), F64(corner.y), F64(corner.z)] }

fn minus(a: Vector, b: Vector, times: F64 = 1.0) -> Vector {
  [a[0] - times * b[0], a[1] - times * b[1], a[2] - times * b[2]]
}

fn dot(a: Vector, b: Vector) -> F64 { a[0] * b[0] + a[1] * b[1] + a[2] * b[2] }

fn micrometers(gap: Vector) -> Int {
  (1000.0 * dot(gap, gap).sqrt()).round().to_int() else panic("it's in range")
}

// Generated solids have their corners on a small lattice, so that voxels' centers often fall
// exactly on their faces, edges and corners. Two tetrahedra may overlap, be inside out or be flat.
pub type Step = Int where -4 <= it <= 4
pub data Lumps { first: [[Step; 3]; 4], second: [[Step; 3]; 4] }

pub fn Lumps.triangles(self, scale: Int) -> List<Triangle> {
  [@first, @second].flat_map(corners => {
    tetrahedron(corners.map(at => point(at[0] * scale, at[1] * scale, at[2] * scale)))
  })
}
