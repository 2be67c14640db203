import ./shapes { box, point, prism }

fn walls_of(design: [Triangle]) -> List<Wall> {
  var walls = faces(design).map(face => face.wall)
  walls.dedup()
  walls
}

fn wall_at(bearing: Int, dip: Int) -> Wall? {
  (turn, tilt) = (F64(bearing).to_radians(), F64(dip).to_radians())
  normal = [turn.sin() * tilt.sin(), turn.cos() * tilt.sin(), tilt.cos()].map(
    part => (part * 4e12).to_int() else panic("it's in range")
  )
  facing(normal[0], normal[1], normal[2])
}

test "a steep face goes by the nearest compass point" {
  compass: [Wall; 8] = [
    :north,
    :northeast,
    :east,
    :southeast,
    :south,
    :southwest,
    :west,
    :northwest,
  ]
  for bearing in 0..360 {
    for dip in [31, 45, 90, 149] {
      expect wall_at(bearing, dip) == compass[(bearing + 22) / 45 % 8]
    }
  }
}

test "a face that dips less than 30 degrees is the back or the floor" {
  for bearing in 0..360 {
    expect wall_at(bearing, 29) == :back and wall_at(bearing, 151) == :floor
  }
}

test "a box has six walls, wherever it is and even inside out" {
  corner = each(0, -1_000_000_000_000, 999_998_000_000)
  far = corner + 2_000_000
  design = box(point(corner, corner, corner), point(far, far, far))
  expect walls_of(each(design, design.map(triangle => triangle.flipped())))
    == [:floor, :back, :south, :east, :north, :west]
}

test "a stope that strikes northeast has its walls on the diagonals" {
  plan = [(0, -10), (30, 20), (20, 30), (-10, 0)]
  design =
    prism(plan.map(((x, y)) => point(x, y, 0)), plan.map(((x, y)) => point(x - 10, y + 10, 40)))
  expect walls_of(design) == [:floor, :back, :southeast, :northeast, :northwest, :southwest]
}

expect faces([Triangle { a: point(0, 0, 0), b: point(1, 1, 1), c: point(3, 3, 3) }]).is_empty()
