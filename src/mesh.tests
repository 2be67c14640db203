import ./shapes { box, cube, inside_out, point, tetrahedron }

expect from_meters(1.2344) == 1234 and from_meters(-1.2346) == -1235
expect from_meters(7_654_321.987) == 7_654_321_987
expect from_meters(each(1.1e9, -1.1e9, F64.infinity(), F64.infinity() * 0.0)) is none

test "every micrometer goes to its nearest millimeter, on both sides of zero" {
  (whole, sign) = (each(0, 1234, 7_654_321_987), each(1, -1))
  for micrometers in -499..=499 {
    expect from_meters(F64(sign * (1000 * whole + micrometers)) / 1e6) == sign * whole
  }
}

expect Mesh.new([]) fails Defect.empty

test "a cube is closed, even inside out" {
  expect Mesh.new(cube(10)).triangles == cube(10)
  expect Mesh.new(inside_out(cube(10))).triangles.size == 12
}

test "a cube without any one triangle has a hole, at one of that triangle's sides" {
  var triangles = cube(10)
  missing = triangles.remove(each(0..12)).corners()
  _ = Mesh.new(triangles) catch defect {
    expect defect is :hole(edge) and missing.has(edge.from) and missing.has(edge.to)
    return
  }

  panic("the hole was missed")
}

test "a stray triangle is refused" {
  expect Mesh.new(cube(10) + [cube(10)[0]]) fails Defect.hole(_)
}

test "shells may share an edge or a face, or be given twice" {
  other = box(each(point(10, 10, 0), point(10, 0, 0), point(0, 0, 0)), point(20, 20, 10))
  expect Mesh.new(cube(10) + other + other).triangles.size == 36
}

test "merging corners leaves a mesh closed" {
  corners = [point(0, 0, 0), point(0, 0, 0), point(0, 5, 0), point(0, 0, 5)]
  expect Mesh.new(tetrahedron(corners)).triangles.size == 4
}
