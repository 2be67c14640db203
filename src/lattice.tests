// Boxes on a small lattice, for tests to generate. They often touch, overlap or nest.
import ./mesh { Point, Triangle }
import ./shapes { box, inside_out, moved, point }

pub type Start<below, above> = Int where -below <= it <= above
pub type Length<longest> = Int where 1 <= it <= longest

// Its sizes bound where it starts and how long it is, in cells. A mirrored one has its faces' other
// diagonals.
pub data Block<below, above, longest> {
  starts: [Start<below, above>; 3],
  lengths: [Length<longest>; 3],
  is_mirrored: Bool = false,
}

// The fewer cells that a lattice has, the more often two blocks share a corner, an edge or a face.
pub type LargeBlock = Block<0, 2, 4>     // Its cells are from 0 to 6 each way.
pub type SmallBlock = Block<0, 1, 2>     // Its cells are from 0 to 3.
pub type CenteredBlock = Block<2, 0, 2>  // Its cells are from -2 to 2.

pub fn Block.end(self, axis: Int) -> Int { @starts[axis] + @lengths[axis] }

// A cell goes by its lowest corner.
pub fn Block.has(self, cell: Point) -> Bool {
  at = [cell.x, cell.y, cell.z]
  [0, 1, 2].all(axis => @starts[axis] <= at[axis] < @end(axis))
}

pub fn Block.cells_shared_with(self, other: Block<below, above, longest>) -> Int {
  [x, y, z] = [0, 1, 2].map(axis => {
    max(min(@end(axis), other.end(axis)) - max(@starts[axis], other.starts[axis]), 0)
  }) else panic("there are three axes")

  x * y * z
}

pub fn Block.is_within(self, other: Block<below, above, longest>) -> Bool {
  @cells_shared_with(other) == @cells_shared_with(self)
}

// It faces outward, and its corners are in cells. As in any box, each two triangles are a quad.
pub fn Block.triangles(self) -> List<Triangle> {
  (low, high) = (point(@starts[0], @starts[1], @starts[2]), point(@end(0), @end(1), @end(2)))
  if not @is_mirrored { return box(low, high) }
  mirrored = moved(box(low, high), corner => Point { ..corner, x: low.x + high.x - corner.x })
  inside_out(mirrored).reversed()
}

// Makes each cell a meter wide.
pub fn Block.in_meters(self) -> List<Triangle> { shapes.scaled(@triangles(), 1000) }

// The faces of the centered lattice's cells that have design on one side only.
pub fn surface_of(is_designed: fn(Point) -> Bool) -> List<Triangle> {
  var surface = List<Triangle>()
  for at in 0..64 {
    cell = point(at % 4 - 2, at / 4 % 4 - 2, at / 16 - 2)
    if not is_designed(cell) { continue }
    for triangle in box(cell, point(cell.x + 1, cell.y + 1, cell.z + 1)) {
      out = mesh.normal_of(triangle)
      neighbor = point(cell.x + Int(out.x), cell.y + Int(out.y), cell.z + Int(out.z))
      if not is_designed(neighbor) { surface.push(triangle) }
    }
  }

  surface
}

// How far each of the lattice's axes leans along the next, in fifths.
pub type Lean = Int where -2 <= it <= 2

// Makes each cell 1.4 m wide.
pub fn placed(triangles: [Triangle], leans: [Lean; 3]) -> List<Triangle> {
  moved(triangles, at => {
    point(
      1400 * at.x + 280 * leans[0] * at.z,
      1400 * at.y + 280 * leans[1] * at.x,
      1400 * at.z + 280 * leans[2] * at.y,
    )
  })
}
