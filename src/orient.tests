import ./shapes { box, cube, inside_out, point }

type Index = Int where 0 <= it < 12

fn with_flips(take triangles: List<Triangle>, flips: [Index]) -> List<Triangle> {
  for at in flips { triangles[at] = triangles[at].flipped() }
  triangles
}

test "a few wrong triangles are turned back, and a pillar stays one" (
  outer: [Index; 5],
  inner: [Index; 5],
) {
  pillar = inside_out(box(point(2, 2, 2), point(4, 4, 4)))
  expect closed_mesh(with_flips(cube(10), outer) + with_flips(pillar, inner)).triangles
    == cube(10) + pillar
}

test "in a large shell, the larger half wins, whichever one comes first" {
  // This is a spindle of 400 triangles, around a ring of corners on a parabola.
  ring = List.filled_by(200, at => point(at, at * at, 0))
  spindle = List.filled_by(200, at => at).flat_map(at => {
    (a, b) = (ring[at], ring[(at + 1) % 200])
    [
      Triangle { a, b, c: point(100, 15_000, 9) },
      Triangle { a: b, b: a, c: point(100, 15_000, -9) },
    ]
  })

  reversed = inside_out(spindle)
  expect closed_mesh(reversed[..199] + spindle[199..]).triangles == spindle
  expect closed_mesh(reversed[..201] + spindle[201..]).triangles == reversed
}

test "any turning of a cube's triangles is mended" (flips: List<Index>) {
  mended = closed_mesh(with_flips(cube(10), flips)).triangles
  expect mended == cube(10) or mended == inside_out(cube(10))
}

test "triangles with merged corners don't get in the way" {
  wrong = cube(10)[0]
  slivers = wrong.sides().map(side => Triangle { a: side.from, b: side.to, c: side.to })
  expect closed_mesh(slivers + with_flips(cube(10), [0])).triangles[3..] == cube(10)
}

test "no turning of the other triangles gets a hole through" (flips: List<Index>, missing: Index) {
  var triangles = with_flips(cube(10), flips)
  triangles.remove(missing)
  expect closed_mesh(triangles) fails Defect.hole(_)
}

test "a hole is still refused" {
  expect closed_mesh(with_flips(cube(10), [3])[1..]) fails Defect.hole(_)
}

test "a surface with only one side is refused" {
  // This is the projective plane, on six corners.
  corners = List.filled_by(6, at => point(at, at * at, at * at * at))
  var triangles = List<Triangle>()
  for at in 0..5 {
    (a, b) = (corners[at], corners[(at + 1) % 5])
    triangles += [Triangle { a, b, c: corners[5] }, Triangle { a, b, c: corners[(at + 3) % 5] }]
  }

  expect closed_mesh(triangles) fails Defect.twisted(_)
}
