import ./mesh { offset }
import ./model { Step }
import ./shapes { box, closed, inside_out, point, prism, tetrahedron }

fn walls_of(design: [Triangle]) -> List<Wall> {
  var walls = faces(closed(design)).map(face => face.wall)
  walls.dedup()
  walls
}

fn wall_at(bearing: Int, dip: Int) -> Wall? { wall_at_angles(F64(bearing), F64(dip)) }

fn wall_at_angles(bearing: F64, dip: F64) -> Wall? {
  (turn, tilt) = (bearing.to_radians(), dip.to_radians())
  normal = [turn.sin() * tilt.sin(), turn.cos() * tilt.sin(), tilt.cos()].map(
    part => (part * 4e12).to_int() else panic("it's in range")
  )
  facing(normal[0], normal[1], normal[2])
}

test "a steep face goes by the nearest compass point" {
  compass: [Wall; 8] = [
    :north,
    :northeast,
    :east,
    :southeast,
    :south,
    :southwest,
    :west,
    :northwest,
  ]
  for bearing in 0..360 {
    for dip in [31, 45, 90, 149] {
      expect wall_at(bearing, dip) == compass[(bearing + 22) / 45 % 8]
    }
  }
}

test "a face that's turned over is on the opposite wall" {
  (bearing, dip) = (45 * each(0..8), each(0, 90, 180))
  expect wall_at(bearing, dip).map(wall => opposite(wall)) == wall_at(bearing + 180, 180 - dip)
}

test "a face that dips less than 30 degrees is the back or the floor" {
  for bearing in 0..360 {
    expect wall_at(bearing, 29) == :back and wall_at(bearing, 151) == :floor
  }
}

test "one wall ends and the next begins within a millionth of a degree of where it should" {
  for bearing in 0..360 by 45 {
    (edge, here, next) = (F64(bearing) + 22.5, wall_at(bearing, 90), wall_at(bearing + 45, 90))
    expect wall_at_angles(edge - 1e-6, 60.0) == here and wall_at_angles(edge + 1e-6, 60.0) == next
    for (dip, wall) in [
      (29.999999, some(Wall.back)),
      (30.000001, here),
      (149.999999, here),
      (150.000001, some(Wall.floor)),
    ] {
      expect wall_at_angles(F64(bearing), dip) == wall
    }
  }
}

test "each face of a tetrahedron is named for the side away from the fourth corner" (
  steps: [[Step; 3]; 4],
) {
  corners = steps.map(at => point(at[0], at[1], at[2]))
  for face in faces(closed(tetrahedron(corners))) {
    normal = normal_of(face.triangle)
    inward = corners.sum(corner => {
      to_corner = offset(face.triangle.a, corner)
      normal.x * to_corner.x + normal.y * to_corner.y + normal.z * to_corner.z
    })

    if inward == 0 { continue }  // A flat one has no inside.
    sign = if inward > 0 { -1 } else { 1 }
    expect facing(sign * normal.x, sign * normal.y, sign * normal.z) == face.wall
  }
}

test "a box has six walls, wherever it is and even inside out" {
  corner = each(0, -1_000_000_000_000, 999_998_000_000)
  far = corner + 2_000_000
  design = box(point(corner, corner, corner), point(far, far, far))
  expect walls_of(each(design, inside_out(design))) == [:floor, :back, :south, :east, :north, :west]
}

test "a stope that strikes northeast has its walls on the diagonals" {
  plan = [(0, -10), (30, 20), (20, 30), (-10, 0)]
  design =
    prism(plan.map(((x, y)) => point(x, y, 0)), plan.map(((x, y)) => point(x - 10, y + 10, 40)))
  expect walls_of(design) == [:floor, :back, :southeast, :northeast, :northwest, :southwest]
}

const in_line = Triangle { a: point(0, 0, 0), b: point(1, 1, 1), c: point(3, 3, 3) }
expect faces(closed([in_line, in_line.flipped()])).is_empty()
