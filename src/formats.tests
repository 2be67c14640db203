import ./shapes { as_obj, point }

const one_triangle = Triangle { a: point(0, 0, 0), b: point(1500, 0, -250), c: point(0, 2000, 1) }
const three_vertices = "v 0 0 0\nv 1.5 0 -0.25\nv 0 2 0.001\n"

test "an OBJ face may name its vertices in several ways" {
  face = each("f 1 2 3", "f 1/9 2/9/9 3//9\n", "f -3 -2 -1 # a comment", "\tf  1\t2 3 \r\n")
  expect read_obj(three_vertices + face) == [one_triangle]
}

test "an OBJ file's colors, normals, groups and byte-order mark are passed over" {
  text =
    "\u{feff}v 0 0 0 1 1 1\r\nvn 0 0 1\r\n\r\nv 15E-1 +0 -.25\r\ng ore\r\nv 0 2. 1e-3\r\nf 1 2 3"
  expect read_obj(text) == [one_triangle]
}

test "a bad OBJ vertex is refused" {
  line = each("v 1 2", "v 1 2 x", "v 1,5 2 3", "v nan 0 0", "v 0 inf 0", "v 0 0 2e9")
  expect read_obj("\n" + line) fails Malformed.at_line(2, :bad_vertex)
}

test "a bad OBJ face is refused" {
  expect read_obj(three_vertices + each("f 1 2", "f 1 2 3 1")) fails Malformed.at_line(
    4,
    :not_triangle,
  )
  expect read_obj(
    three_vertices + "f 1 2 " + each("0", "4", "-4", "x", "-9223372036854775808")
  ) fails Malformed.at_line(4, :no_such_vertex)
}

test "OBJ keeps every millimeter, however far from the origin" (triangles: List<Triangle>) {
  expect read_obj(as_obj(triangles)) == triangles
}
