// Reads the triangles of a mesh file, whose coordinates are in meters.
import ./mesh { Point, Triangle }

pub table Problem | message: Str {
  bad_vertex      | "a vertex needs three numbers, each within a billion meters of zero"
  not_triangle    | "a face must be a triangle"
  no_such_vertex  | "a face names a vertex that hasn't been given"
}

pub type Malformed = at_line(Int, Problem)

pub fn Malformed.message(self) -> Text {
  match self {
    :at_line(number, problem) => "line {number}: {problem.message}"
  }
}

// Reads Wavefront OBJ. Only vertices and faces shape a solid, so other lines are passed over.
pub fn read_obj(bytes: [u8]) -> List<Triangle> {
  var vertices = List<Point>(), triangles = List<Triangle>()
  each_statement(bytes, (keyword, values) => {
    if keyword == "v".bytes {
      vertices.push(parse_point(values))
    } else if keyword == "f".bytes {
      [a, b, c] = values else fail Problem.not_triangle
      triangles.push(Triangle {
        a: find_vertex(vertices, a),
        b: find_vertex(vertices, b),
        c: find_vertex(vertices, c),
      })
    }
  })

  triangles
}

// A reference is like "7" or "7/2/3". It counts from 1, or back from the end if it's negative.
fn find_vertex(vertices: [Point], reference: [u8]) -> Point {
  number = reference.cut('/').0.to_int() else fail Problem.no_such_vertex
  index = if number < 0 { vertices.size + number } else { number - 1 }
  vertices.get(index) else fail Problem.no_such_vertex
}

// Passes on each line's first word and its other words, without any comment.
fn each_statement(bytes: [u8], handle: fn([u8], [[u8]]) fails Problem) {
  var line_number = 0
  for line in (bytes.strip_prefix("\u{feff}") else bytes).split('\n') {
    line_number += 1
    words = line.cut('#').0.words().list()
    keyword = words.first() else continue
    handle(keyword, words[1..]) catch problem { fail Malformed.at_line(line_number, problem) }
  }
}

// Scanners often write a color after the three coordinates.
fn parse_point(values: [[u8]]) -> Point {
  [x, y, z, ..] = values else fail Problem.bad_vertex
  point_at(parse_number(x), parse_number(y), parse_number(z)) else fail Problem.bad_vertex
}

fn parse_number(word: [u8]) -> F64 { word.to_float() else fail Problem.bad_vertex }

fn point_at(x: F64, y: F64, z: F64) -> Point? {
  Point { x: try mesh.from_meters(x), y: try mesh.from_meters(y), z: try mesh.from_meters(z) }
}
