// Divides a closed mesh into groups of triangles. There are four kinds:
// - A shell is closed by itself. Each triangle is in one, and shells are what's turned or marked.
// - A surface is any set of shells that's judged as one, such as those that are joined at their
//   corners, or at their edges. A two-sided surface may fall into a shell for each face.
// - A run is a surface whose shells are joined at their edges, and were written in one go.
// - A sheet stops at any edge that more than two triangles have, so it needn't be closed. Unlike a
//   shell, it doesn't depend on the triangles' order. C cuts faces where two sheets meet.
import graph { UnionFind }
import ./mesh { Edge, Point, Triangle, normal_of, offset }

// Some of a mesh's triangles, by their places in its list.
pub type Places = List<Int>

// `sixfold_room` is more than the volume's size if part of the shell is inside out, and cancels the
// rest. The shell encloses at least that much.
pub data Shell {
  places: Places,
  sixfold_volume: i128,
  sixfold_room: F64,
  area: F64,
  bounds: Bounds,
}

pub data Bounds { low: Point, high: Point }

// Some of a mesh's shells, by their places in the list of those.
pub type Surface = List<Int>

// The average thickness is twice the volume over the area.
pub fn thickness(sixfold_volume: F64, area: F64) -> F64 { sixfold_volume / (3.0 * area) }

pub fn Shell.faces_against(self, other: Shell) -> Bool {
  if other.sixfold_volume > 0 { @sixfold_volume < 0 } else { @sixfold_volume > 0 }
}

// Of shells that are equally large, one that faces outward is the largest.
pub fn largest(shells: [Shell], surface: [Int]) -> read Shell {
  found = surface.max_by(at => (shells[at].sixfold_volume.abs(), shells[at].sixfold_volume))
  shells[found else panic("a surface has a shell")]
}

pub fn all_of<T>(items: [T]) -> List<Int> { List.filled_by(items.size, at => at) }

pub fn select(triangles: [Triangle], places: [Int]) -> List<Triangle> {
  places.map(at => triangles[at])
}

// Picks a corner to name in a refusal, which is the same however the triangles are ordered.
pub fn landmark(triangles: [Triangle]) -> Point {
  corners_of(triangles).min_by(corner => corner.rank()) else panic("a surface has a triangle")
}

pub fn corners_of(triangles: [Triangle]) -> List<Point> {
  triangles.flat_map(triangle => copy triangle.corners()[..])
}

// There has to be a point.
pub fn Bounds.around(points: [Point]) -> Bounds {
  var low = points[0], high = points[0]
  for point in points {
    low = mesh.lowest(low, point)
    high = mesh.highest(high, point)
  }

  Bounds { low, high }
}

// Whether the other bounds stick out of these by no more than `margin`.
pub fn Bounds.holds(self, other: Bounds, margin: Int) -> Bool {
  [offset(other.low, @low), offset(@high, other.high)].all(out => {
    out.x <= margin and out.y <= margin and out.z <= margin
  })
}

// Some sides along one edge that have no partner yet. Their triangles are all joined to `owner`.
data Waiting { owner: Int, count: Int }

// Joins each side's triangle to its partner's, so that each shell is closed. Shells that share an
// edge stay apart if one is finished with it before the other comes to it.
pub fn shells_of(triangles: [Triangle]) -> List<Shell> {
  var joined = UnionFind.new(), unmatched = Map<Edge, Waiting>()
  for at, triangle in triangles {
    for side in triangle.sides() {
      if side.from == side.to { continue }
      is_partner = unmatched.has(side.reversed())
      edge = if is_partner { side.reversed() } else { side }
      edit waiting = unmatched.get_or_insert(edge, Waiting { owner: at, count: 0 })
      _ = joined.union(at, waiting.owner)
      waiting.count += if is_partner { -1 } else { 1 }
      if waiting.count == 0 { _ = unmatched.swap_remove(edge) }
    }
  }

  groups_of(joined, triangles.size).map(places => {
    own = select(triangles, places)
    (sixfold_volume, bounds) = (mesh.sixfold_volume(own), Bounds.around(corners_of(own)))
    Shell {
      places,
      sixfold_volume,
      sixfold_room: max(F64(sixfold_volume.abs()), room_by_moment(own, bounds)),
      area: own.sum(triangle => normal_of(triangle).length()) / 2.0,
      bounds,
    }
  })
}

// Parts whose volumes cancel are in different places, so their moments about a corner of the bounds
// don't. No part is further from that corner than the diagonal, so this gives six times the least
// volume that could have that moment.
fn room_by_moment(shell: [Triangle], bounds: Bounds) -> F64 {
  var x: i128 = 0, y: i128 = 0, z: i128 = 0
  for triangle in shell {
    (a, b, c) = (
      offset(bounds.low, triangle.a),
      offset(bounds.low, triangle.b),
      offset(bounds.low, triangle.c),
    )
    pyramid = normal_of(triangle).dot(a)
    x += pyramid * (a.x + b.x + c.x)
    y += pyramid * (a.y + b.y + c.y)
    z += pyramid * (a.z + b.z + c.z)
  }

  moment = (F64(x).powi(2) + F64(y).powi(2) + F64(z).powi(2)).sqrt() / 4.0
  if moment == 0.0 { 0.0 } else { moment / offset(bounds.low, bounds.high).length() }
}

// Divides a surface into the smaller ones that have no corner in common.
pub fn joined_at_corners(triangles: [Triangle], shells: [Shell], surface: [Int]) -> List<Surface> {
  joined_by(shells, surface, place => triangles[place].corners())
}

// Divides a surface into the smaller ones that have no edge in common.
pub fn joined_at_edges(triangles: [Triangle], shells: [Shell], surface: [Int]) -> List<Surface> {
  joined_by(shells, surface, place => {
    [a, b, c] = triangles[place].sides()
    [a.undirected(), b.undirected(), c.undirected()]
  })
}

// Divides a surface wherever all that's been written of it so far is closed. Its shells have to be
// joined at their edges, and in order.
pub fn runs_of(shells: [Shell], surface: [Int]) -> List<Surface> {
  var runs = List<Surface>(), end = -1
  for at in surface {
    places = shells[at].places
    if places[0] > end { runs.push([]) }
    runs[runs.size - 1].push(at)
    end = max(end, places[places.size - 1])
  }

  runs
}

// Joins the shells whose triangles have a key in common, and keeps them in order.
fn joined_by<K: Key + Copy>(
  shells: [Shell],
  surface: [Int],
  keys_of: fn(Int) -> [K; 3],
) -> List<Surface> {
  if surface.size == 1 { return [copy surface] }
  var joined = UnionFind.new(), first_with = Map<K, Int>()
  for at, shell in surface {
    for place in shells[shell].places {
      for key in keys_of(place) { _ = joined.union(at, first_with.get_or_insert(key, at)) }
    }
  }

  groups_of(joined, surface.size).map(group => group.map(at => surface[at]))
}

fn groups_of(joined: UnionFind, size: Int) -> List<List<Int>> {
  var groups = Map<Int, List<Int>>()
  for at, label in joined.labels(size) { groups.get_or_insert(label, []).push(at) }

  groups.values()
}

// How many triangles have an edge, and the first and last of them.
data Owners { count: Int, first: Int, last: Int }

// Numbers each triangle's sheet. A sheet is never in two solids, in whatever order they were
// written.
pub fn sheets_of(triangles: [Triangle]) -> List<Size> {
  var edges = Map<Edge, Owners>()
  for at, triangle in triangles {
    if triangle.has_merged_corners() { continue }
    for side in triangle.sides() {
      edit owners = edges.get_or_insert(side.undirected(), Owners { count: 0, first: at, last: at })
      owners = Owners { ..owners, count: owners.count + 1, last: at }
    }
  }

  var joined = UnionFind.new()
  for _, owners in edges {
    if owners.count == 2 { _ = joined.union(owners.first, owners.last) }
  }

  joined.labels(triangles.size)
}
