// Mends a mesh that has no hole, but some of whose triangles face the wrong way. Wireframes that
// were edited by hand often do. `Mesh.new` still decides whether the result is closed.
import ./mesh { Defect, Edge, Mesh, Triangle }

// Whether two lists have the same triangles in the same order, though some may face the other way.
pub spec fn is_same_surface(mended: [Triangle], given: [Triangle]) -> Bool {
  mended.size == given.size and every at, triangle in given {
    mended[at] == triangle or mended[at] == Triangle { a: triangle.a, b: triangle.c, c: triangle.b }
  }
}

// How many sides lie along an edge, in either direction.
spec fn sides_on(triangles: [Triangle], edge: Edge) -> Int {
  triangles.sum(triangle => {
    mesh.sides_along(triangle, edge.from, edge.to) + mesh.sides_along(triangle, edge.to, edge.from)
  })
}

pub fn closed_mesh(triangles: [Triangle]) -> Mesh {
  claim if succeeds { is_same_surface(result.triangles, triangles) }
  claim if not triangles.is_empty() and mesh.is_closed(triangles) {
    succeeds and result.triangles == triangles
  }

  // Mending never hides a hole, whose rim has a side with no other to pair with.
  claim if succeeds {
    every edge: Edge { sides_on(triangles, edge) % 2 == 0 }
  }

  mended = Mesh.new(triangles) catch defect {
    if defect is not :twisted(_) { fail defect }
    Mesh.new(turned_to_agree(triangles))
  }

  prove every edge: Edge { sides_on(triangles, edge) % 2 == 0 } by {
    turning_keeps_parity(mended.triangles, triangles, edge)
  }

  mended
}

proof fn turning_keeps_parity(mended: [Triangle], given: [Triangle], edge: Edge) {
  require is_same_surface(mended, given)
  claim (sides_on(given, edge) - mesh.surplus(mended, edge)) % 2 == 0

  if not given.is_empty() {
    turning_keeps_parity(mended[..given.size - 1], given[..given.size - 1], edge)
  }
}

// The triangle across a side. They agree if they run along that side in opposite directions.
data Neighbor { index: Int, agrees: Bool }

// Turns the fewer triangles in each connected shell, so that a pillar stays a pillar.
fn turned_to_agree(triangles: [Triangle]) -> List<Triangle> {
  claim is_same_surface(result, triangles)

  owners = triangles_by_side(triangles)
  var turned = copy triangles, is_seen = List.filled(triangles.size, false)
  for first in 0..triangles.size {
    if is_seen[first] { continue }
    is_seen[first] = true

    // Each triangle of the shell so far, and whether it faces the same way as the first.
    var shell: List<(Int, Bool)> = [(first, true)], visited = 0
    while shell.get(visited) is some((index, is_like_first)) {
      visited += 1
      for side in triangles[index].sides() {
        neighbor = only_neighbor(owners, index, side) else continue
        if is_seen[neighbor.index] { continue }
        is_seen[neighbor.index] = true
        shell.push((neighbor.index, is_like_first == neighbor.agrees))
      }
    }

    most_are_like_first = leans_to_first(triangles, shell)
    for (index, is_like_first) in shell {
      if is_like_first != most_are_like_first { turned[index] = triangles[index].flipped() }
    }
  }

  turned
}

fn leans_to_first(triangles: [Triangle], shell: [(Int, Bool)]) -> Bool {
  lead = 2 * shell.count(member => member.1) - shell.size
  if lead != 0 { return lead > 0 }
  (shell.min_by(member => triangles[member.0].rank()) else panic("a shell has a triangle")).1
}

fn triangles_by_side(triangles: [Triangle]) -> Map<Edge, List<Int>> {
  var owners = Map<Edge, List<Int>>()
  for index, triangle in triangles {
    // A triangle with merged corners faces nowhere, and would come between its two neighbors.
    if triangle.has_merged_corners() { continue }
    for side in triangle.sides() { owners.get_or_insert(side, []).push(index) }
  }

  owners
}

// Where more than two triangles share a side, nothing says which of them are in one shell.
fn only_neighbor(owners: Map<Edge, List<Int>>, index: Int, side: Edge) -> Neighbor? {
  match (owners.get(side) else [], owners.get(side.reversed()) else []) {
    ([own], [other]) if own == index => Neighbor { index: other, agrees: true }
    ([one, other], []) => Neighbor { index: if one == index { other } else { one }, agrees: false }
    else => none
  }
}
