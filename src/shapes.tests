// Solids for the other tests to use. Lengths are in millimeters.
import random
import ./mesh { Mesh, Point, Triangle }

pub fn point(x: Int, y: Int, z: Int) -> Point { Point { x, y, z } }

pub fn closed(take triangles: List<Triangle>) -> Mesh {
  Mesh.new(triangles) catch _ { panic("the test's mesh isn't closed") }
}

// The solid between two quadrilaterals, each given counterclockwise as seen from above.
pub fn prism(bottom: [Point], top: [Point]) -> List<Triangle> {
  var triangles =
    quad(bottom[3], bottom[2], bottom[1], bottom[0]) + quad(top[0], top[1], top[2], top[3])
  for i in 0..4 {
    triangles += quad(bottom[i], bottom[(i + 1) % 4], top[(i + 1) % 4], top[i])
  }

  triangles
}

pub fn quad(a: Point, b: Point, c: Point, d: Point) -> List<Triangle> {
  [Triangle { a, b, c }, Triangle { a, b: c, c: d }]
}

pub fn box(low: Point, high: Point) -> List<Triangle> {
  prism(rectangle(low, high, low.z), rectangle(low, high, high.z))
}

fn rectangle(low: Point, high: Point, z: Int) -> [Point; 4] {
  [
    point(low.x, low.y, z),
    point(high.x, low.y, z),
    point(high.x, high.y, z),
    point(low.x, high.y, z),
  ]
}

// An upright solid, with a ring of corners at each height. Its plan is counterclockwise, and its
// ends are fans from the first corner.
pub fn tube(plan: [(Int, Int)], heights: [Int]) -> List<Triangle> {
  rings = heights.map(z => plan.map(((x, y)) => point(x, y, z)))
  var triangles = List<Triangle>()
  for at in 1..rings.size {
    (low, high) = (rings[at - 1], rings[at])
    for i in 0..plan.size {
      next = (i + 1) % plan.size
      triangles += quad(low[i], low[next], high[next], high[i])
    }
  }

  (floor, back) = (rings[0], rings[rings.size - 1])
  for i in 2..plan.size {
    triangles.push(Triangle { a: floor[0], b: floor[i], c: floor[i - 1] })
    triangles.push(Triangle { a: back[0], b: back[i - 1], c: back[i] })
  }

  triangles
}

pub fn circle(center: (Int, Int), radius: Int, sides: Int) -> List<(Int, Int)> {
  List.filled_by(sides, at => {
    angle = (360.0 * F64(at) / F64(sides)).to_radians()
    (center.0 + nearest(F64(radius) * angle.cos()), center.1 + nearest(F64(radius) * angle.sin()))
  })
}

fn nearest(millimeters: F64) -> Int { millimeters.round().to_int() else panic("it's in range") }

pub fn cube(side: Int) -> List<Triangle> { box(point(0, 0, 0), point(side, side, side)) }

// A cube that reaches that far from the origin each way.
pub fn around_origin(reach: Int) -> List<Triangle> {
  box(point(-reach, -reach, -reach), point(reach, reach, reach))
}

// A box whose corners are in whole meters.
pub fn block(low: [Int; 3], high: [Int; 3]) -> List<Triangle> {
  box(
    point(1000 * low[0], 1000 * low[1], 1000 * low[2]),
    point(1000 * high[0], 1000 * high[1], 1000 * high[2]),
  )
}

// A box of 6 by 8 by 10 m, with a gap between two heights.
pub fn cracked_lifts(low: Int, high: Int) -> List<Triangle> {
  box(point(0, 0, 0), point(6000, 8000, low)) + box(point(0, 0, high), point(6000, 8000, 10_000))
}

pub fn tetrahedron(corners: [Point]) -> List<Triangle> {
  [a, b, c, d] = corners else panic("a tetrahedron has four corners")
  [
    Triangle { a, b: c, c: b },
    Triangle { a, b, c: d },
    Triangle { a: b, b: c, c: d },
    Triangle { a: c, b: a, c: d },
  ]
}

pub fn inside_out(triangles: [Triangle]) -> List<Triangle> {
  triangles.map(triangle => triangle.flipped())
}

// Follows a surface with its triangles turned over.
pub fn both_ways(surface: [Triangle]) -> List<Triangle> { surface + inside_out(surface) }

// With no seed, the order stays as it is.
pub fn shuffled(take triangles: List<Triangle>, seed: u64?) -> List<Triangle> {
  if seed is some(number) {
    var rng = random.new(number)
    rng.shuffle(edit triangles)
  }

  triangles
}

pub fn interleaved(one: [Triangle], other: [Triangle]) -> List<Triangle> {
  List.filled_by(2 * one.size, at => if at % 2 == 0 { one[at / 2] } else { other[at / 2] })
}

pub fn inside_out_if(is_turned: Bool, triangles: [Triangle]) -> List<Triangle> {
  if is_turned { inside_out(triangles) } else { copy triangles }
}

pub fn roofless(solid: [Triangle]) -> List<Triangle> { solid[..2] + solid[4..] }

// Turns each quad over, and cuts it along its other diagonal.
pub fn backs_of(quads: [Triangle]) -> List<Triangle> {
  quads.chunks(2).list().flat_map(it => quad(it[1].c, it[0].c, it[0].b, it[0].a))
}

// Follows each quad with its back.
pub fn two_sided(quads: [Triangle]) -> List<Triangle> {
  quads.chunks(2).list().flat_map(it => it + backs_of(it))
}

pub type Direction = east | north | up

// Rotates about the origin, so that what pointed east points in that direction.
pub fn turned(triangles: [Triangle], toward: Direction) -> List<Triangle> {
  moved(triangles, corner => turned_point(corner, toward))
}

pub fn turned_point(at: Point, toward: Direction) -> Point {
  match toward {
    :east => at
    :north => point(at.z, at.x, at.y)
    :up => point(at.y, at.z, at.x)
  }
}

// Makes a solid that many times as long from west to east, and then turns it.
pub fn stretched(triangles: [Triangle], toward: Direction, times: Int) -> List<Triangle> {
  turned(moved(triangles, corner => Point { ..corner, x: times * corner.x }), toward)
}

pub fn scaled(triangles: [Triangle], times: Int) -> List<Triangle> {
  moved(triangles, at => point(times * at.x, times * at.y, times * at.z))
}

pub type Degrees = Int where 0 <= it < 90

// Tips a solid about the origin, turns it about the vertical, and rounds each corner to a
// millimeter.
pub fn tilted(triangles: [Triangle], strike: F64, dip: F64) -> List<Triangle> {
  (turn, tip) = (strike.to_radians(), dip.to_radians())
  moved(triangles, corner => {
    (x, y, z) = (F64(corner.x), F64(corner.y), F64(corner.z))
    (across, up) = (x * tip.cos() - z * tip.sin(), x * tip.sin() + z * tip.cos())
    (east, north) = (across * turn.cos() - y * turn.sin(), across * turn.sin() + y * turn.cos())
    point(nearest(east), nearest(north), nearest(up))
  })
}

pub fn tilted_by(triangles: [Triangle], angles: [Degrees; 2]) -> List<Triangle> {
  tilted(triangles, F64(angles[0]), F64(angles[1]))
}

pub fn moved(triangles: [Triangle], to: fn(Point) -> Point) -> List<Triangle> {
  triangles.map(triangle => Triangle { a: to(triangle.a), b: to(triangle.b), c: to(triangle.c) })
}

pub fn in_meters(corner: Point) -> Text {
  [corner.x, corner.y, corner.z].map(mm => (F64(mm) / 1000.0).to_fixed(3)).join(" ")
}

pub fn as_obj(triangles: [Triangle]) -> Text {
  var text = ""
  for triangle in triangles {
    for corner in triangle.corners() { text.add("v {in_meters(corner)}\n") }
    text.add("f -3 -2 -1\n")
  }

  text
}

pub fn as_text_stl(triangles: [Triangle]) -> Text {
  var text = "solid stope\n"
  for triangle in triangles {
    text.add("facet normal 0 0 0\n outer loop\n")
    for corner in triangle.corners() { text.add("  vertex {in_meters(corner)}\n") }
    text.add(" endloop\nendfacet\n")
  }

  text + "endsolid stope\n"
}

pub fn as_binary_stl(triangles: [Triangle]) -> List<u8> {
  var bytes = "solid, but binary".pad_end(80).into_bytes()
  bytes.put_le32(u32(triangles.size))
  for triangle in triangles {
    bytes.grow_by(12, 0)
    for corner in triangle.corners() {
      for mm in [corner.x, corner.y, corner.z] { bytes.put_le32(F32(F64(mm) / 1000.0).bits()) }
    }

    bytes.put_le16(0)
  }

  bytes
}
