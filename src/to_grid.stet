// Puts triangles and faces in the form that C takes, measured from a grid's lowest corner.
import ./layout { Layout }
import ./mesh { Point, Triangle }
import ./voxels { Faces }
import ./walls { Face }

// Whether the numbers are the triangles' corners, in order, measured from the grid's lowest corner.
pub spec fn is_solid_of(numbers: [i32], layout: Layout, triangles: [Triangle]) -> Bool {
  numbers.size == 9 * triangles.size and every at, triangle in triangles {
    has_corner(numbers, 9 * at, layout, triangle.a)
      and has_corner(numbers, 9 * at + 3, layout, triangle.b)
      and has_corner(numbers, 9 * at + 6, layout, triangle.c)
  }
}

spec fn has_corner(numbers: [i32], at: Int, layout: Layout, corner: Point) -> Bool {
  layout.x.start + numbers[at] == corner.x
    and layout.y.start + numbers[at + 1] == corner.y
    and layout.z.start + numbers[at + 2] == corner.z
}

pub fn grid_coordinates(layout: Layout, triangles: [Triangle]) -> List<i32> {
  claim is_solid_of(result, layout, triangles)

  var numbers = List<i32>()
  for triangle in triangles {
    push_corner(edit numbers, layout, triangle.a)
    push_corner(edit numbers, layout, triangle.b)
    push_corner(edit numbers, layout, triangle.c)
  }

  numbers
}

fn push_corner(edit numbers: List<i32>, layout: Layout, corner: Point) {
  numbers.push(i32(corner.x - layout.x.start))
  numbers.push(i32(corner.y - layout.y.start))
  numbers.push(i32(corner.z - layout.z.start))
}

pub fn grid_faces(layout: Layout, faces: [Face]) -> Faces {
  Faces {
    corners: grid_coordinates(layout, faces.map(face => face.triangle)),
    walls: faces.map(face => u8(Int(face.wall))),
    opposite_walls: faces.map(face => u8(Int(walls.opposite(face.wall)))),
    sheets: faces.map(face => face.sheet),
    roles: faces.map(face => face.role),
  }
}
