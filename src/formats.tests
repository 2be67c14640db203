import ./shapes { as_binary_stl, as_obj, as_text_stl, cube, point }

const one_triangle = Triangle { a: point(0, 0, 0), b: point(1500, 0, -250), c: point(0, 2000, 1) }
const three_vertices = "v 0 0 0\nv 1.5 0 -0.25\nv 0 2 0.001\n"

test "an OBJ face may name its vertices in several ways" {
  face = each("f 1 2 3", "f 1/9 2/9/9 3//9\n", "f -3 -2 -1 # a comment", "\tf  1\t2 3 \r\n")
  expect read_obj(three_vertices + face) == [one_triangle]
}

test "an OBJ file's colors, normals, groups and byte-order mark are passed over" {
  text =
    "\u{feff}v 0 0 0 1 1 1\r\nvn 0 0 1\r\n\r\nv 15E-1 +0 -.25\r\ng ore\r\nv 0 2. 1e-3\r\nf 1 2 3"
  expect read_obj(text) == [one_triangle]
}

test "a bad OBJ vertex is refused" {
  line = each("v 1 2", "v 1 2 x", "v 1,5 2 3", "v nan 0 0", "v 0 inf 0", "v 0 0 2e9")
  expect read_obj("\n" + line) fails Malformed.at_line(2, :bad_vertex)
}

test "a bad OBJ face is refused" {
  expect read_obj(three_vertices + each("f 1 2", "f 1 2 3 1")) fails Malformed.at_line(
    4,
    :not_triangle,
  )
  expect read_obj(
    three_vertices + "f 1 2 " + each("0", "4", "-4", "x", "-9223372036854775808")
  ) fails Malformed.at_line(4, :no_such_vertex)
}

test "OBJ keeps every millimeter, however far from the origin" (triangles: List<Triangle>) {
  expect read_obj(as_obj(triangles)) == triangles
}

test "each format's coordinates go to the nearest millimeter" {
  corner = "1.2346 -0.0004 -2.0006"
  expected = [
    Triangle { a: point(1235, 0, -2001), b: point(1235, 0, -2001), c: point(1235, 0, -2001) },
  ]
  expect read_obj("v {corner}\nf 1 1 1") == expected
  expect read_stl("vertex {corner}\n".repeat(3) + "endfacet\nendsolid") == expected

  var record = List.filled(12, u8(0))
  for word in "{corner} ".repeat(3).words() {
    record.put_le32((word.to_f32() else panic("it's a number")).bits())
  }

  expect read_stl_records(record + [0, 0]) == expected
}

expect Format.of_file("scan.2.STL") == :stl and Format.of_file("design.obj") == :obj
expect Format.of_file(each("scan.mtl", "obj", "scan.obj.bak")) is none

test "text STL keeps every millimeter, in either case" (triangles: List<Triangle>) {
  expect read_stl(as_text_stl(triangles)) == triangles
  expect read_stl(as_text_stl(triangles).upper_ascii()) == triangles
}

test "binary STL is told from text by its size" {
  triangles = cube(12_345) + [one_triangle]
  expect read_stl(as_binary_stl(triangles)) == triangles
}

test "an STL file that's cut short is refused" {
  whole = each(as_binary_stl([one_triangle]), as_text_stl([one_triangle]).into_bytes())
  for size in 0..whole.size - " stope\n".size { expect read_stl(whole[..size]) fails Malformed(_) }
}

test "a bad STL triangle is refused" {
  text = as_text_stl([one_triangle])
  expect read_stl(text.replace("endloop", "vertex 1 1 1")) fails Malformed.at_line(8, :not_triangle)
  expect read_stl(text.replace("outer", "inner")) fails Malformed.at_line(3, :not_stl)

  var bytes = as_binary_stl([one_triangle, one_triangle])
  for at in 0..4 { bytes[84 + 50 + 12 + at] = 0xff }  // This makes a NaN.
  expect read_stl(bytes) fails Malformed.at_triangle(2)
}

test "a damaged file is read or refused, with no panic" (position: u16, new_byte: u8) {
  for (format, whole) in [
    (Format.obj, as_obj(cube(1500)).into_bytes()),
    (Format.stl, as_text_stl(cube(1500)).into_bytes()),
    (Format.stl, as_binary_stl(cube(1500))),
  ] {
    var bytes = copy whole
    bytes[Int(position) % bytes.size] = new_byte
    triangles = format.read(bytes) catch _ { continue }
    expect triangles.size <= 12
  }
}

type Digits = Int where 0 <= it <= 12

test "binary STL is read to within 4 mm or refused, and only refused past 100,000 m" (
  triangle: Triangle,
  dropped: [Digits; 3],
) {
  // Each corner is drawn at its own scale, so that one far corner is often among near ones.
  [a, b, c] = [0, 1, 2].map(at => {
    (corner, scale) = (triangle.corners()[at], Int(10).pow(dropped[at]))
    point(corner.x / scale, corner.y / scale, corner.z / scale)
  }) else panic("there are three corners")

  written = coordinates_of(Triangle { a, b, c })
  triangles = read_stl(as_binary_stl([Triangle { a, b, c }])) catch _ {
    expect written.any(mm => mm.abs() > 100_000_000)
    return
  }

  for at, mm in coordinates_of(triangles[0]) { expect (mm - written[at]).abs() <= 4 }
}

fn coordinates_of(triangle: Triangle) -> List<Int> {
  triangle.corners().flat_map(corner => [corner.x, corner.y, corner.z])
}

test "the limit on binary STL holds for each coordinate, on both sides of zero" {
  (at, sign) = (84 + 50 + 12 + 4 * each(0..9), each(1.0, -1.0))
  (meters, is_read) = each((100_000.0, true), (100_000.01, false), (2e9, false))
  bytes = as_binary_stl([one_triangle, one_triangle])
  changed = concat([bytes[..at], F32(sign * meters).bits().le_bytes(), bytes[at + 4..]])
  if is_read {
    expect read_stl(changed) succeeds
  } else {
    expect read_stl(changed) fails Malformed(_)
  }
}
