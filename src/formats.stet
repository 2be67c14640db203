// Reads the triangles of a mesh file, whose coordinates are in meters.
import ./mesh { Point, Triangle }

pub type Format = obj | stl

// Goes by the file's extension, in either case.
pub fn Format.of_file(name: Str) -> Format? {
  Format.from_name((try name.cut_last('.').1).lower_ascii())
}

pub fn Format.read(self, bytes: [u8]) -> List<Triangle> {
  match self {
    :obj => read_obj(bytes)
    :stl => read_stl(bytes)
  }
}

pub table Problem | message: Str {
  bad_vertex      | "a vertex needs three numbers, each within a billion meters of zero"
  not_triangle    | "a face must be a triangle"
  no_such_vertex  | "a face names a vertex that hasn't been given"
  not_stl         | "this isn't a line of an STL file"
}

pub type Malformed = at_line(Int, Problem) | at_triangle(Int) | incomplete_stl | too_far_for_binary

pub fn Malformed.message(self) -> Text {
  match self {
    :at_line(number, problem) => "line {number}: {problem.message}"
    :at_triangle(number) => "triangle {number}: {Problem.bad_vertex.message}"
    :incomplete_stl => "this isn't a whole STL file"
    :too_far_for_binary => "binary STL loses detail more than 100,000 m from zero. "
      + "Export it again as OBJ or text STL"
  }
}

// Reads Wavefront OBJ. Only vertices and faces shape a solid, so other lines are passed over.
fn read_obj(bytes: [u8]) -> List<Triangle> {
  var vertices = List<Point>(), triangles = List<Triangle>()
  each_statement(bytes, (keyword, values) => {
    if keyword == "v".bytes {
      vertices.push(parse_point(values))
    } else if keyword == "f".bytes {
      [a, b, c] = values else fail Problem.not_triangle
      triangles.push(Triangle {
        a: find_vertex(vertices, a),
        b: find_vertex(vertices, b),
        c: find_vertex(vertices, c),
      })
    }
  })

  triangles
}

// A reference is like "7" or "7/2/3". It counts from 1, or back from the end if it's negative.
fn find_vertex(vertices: [Point], reference: [u8]) -> Point {
  number = reference.cut('/').0.to_int() else fail Problem.no_such_vertex
  index = if number < 0 { vertices.size + number } else { number - 1 }
  vertices.get(index) else fail Problem.no_such_vertex
}

// Binary STL has an 80-byte title and a count. Each record is a normal, three corners and a tag.
const stl_header_size = 84
const stl_record_size = 50

// Its numbers keep only seven digits, so this many meters from zero they're already 8 mm apart.
const stl_max_meters = 100_000.0

// A binary file's title may begin with "solid" too, so its size is what tells it from text.
fn read_stl(bytes: [u8]) -> List<Triangle> {
  if bytes.le32(80) is some(count)
      and bytes.size == stl_header_size + stl_record_size * Int(count) {
    return read_stl_records(bytes[stl_header_size..])
  }

  if bytes.has(0) { fail Malformed.incomplete_stl }
  read_stl_text(bytes)
}

fn read_stl_records(records: [u8]) -> List<Triangle> {
  var triangles = List<Triangle>()
  for record in records.chunks(stl_record_size) {
    (some(a), some(b), some(c)) = (
      corner_at(record, 12),
      corner_at(record, 24),
      corner_at(record, 36),
    ) else fail Malformed.at_triangle(triangles.size + 1)
    triangles.push(Triangle { a, b, c })
  }

  triangles
}

fn corner_at(record: [u8], at: Int) -> Point? {
  point_at(meters_at(record, at), meters_at(record, at + 4), meters_at(record, at + 8))
}

fn meters_at(record: [u8], at: Int) -> F64 {
  bits = record.le32(at) else panic("the file's size shows that each record is whole")
  meters = F64(F32.from_bits(bits))
  if meters.abs() > stl_max_meters { fail Malformed.too_far_for_binary }
  meters
}

fn read_stl_text(bytes: [u8]) -> List<Triangle> {
  var corners = List<Point>(), triangles = List<Triangle>(), has_ended = false
  each_statement(bytes, (word, values) => {
    keyword = word.utf8_lossy().lower_ascii()
    has_ended = keyword == "endsolid" and corners.is_empty()
    match keyword {
      "vertex" => corners.push(parse_point(values))
      "endfacet" => {
        [a, b, c] = corners else fail Problem.not_triangle
        triangles.push(Triangle { a, b, c })
        corners.clear()
      }
      "solid" | "facet" | "outer" | "endloop" | "endsolid" => {}
      else => fail Problem.not_stl
    }
  })

  if not has_ended { fail Malformed.incomplete_stl }
  triangles
}

// Passes on each line's first word and its other words, without any comment.
fn each_statement(bytes: [u8], handle: fn([u8], [[u8]]) fails Problem) {
  var line_number = 0
  for line in (bytes.strip_prefix("\u{feff}") else bytes).split('\n') {
    line_number += 1
    words = line.cut('#').0.words().list()
    keyword = words.first() else continue
    handle(keyword, words[1..]) catch problem { fail Malformed.at_line(line_number, problem) }
  }
}

// Scanners often write a color after the three coordinates.
fn parse_point(values: [[u8]]) -> Point {
  [x, y, z, ..] = values else fail Problem.bad_vertex
  point_at(parse_number(x), parse_number(y), parse_number(z)) else fail Problem.bad_vertex
}

fn parse_number(word: [u8]) -> F64 { word.to_float() else fail Problem.bad_vertex }

fn point_at(x: F64, y: F64, z: F64) -> Point? {
  Point { x: try mesh.from_meters(x), y: try mesh.from_meters(y), z: try mesh.from_meters(z) }
}
