// These tests call the real C module.
import ./grids { open_stope }
import ./mesh { Point, Triangle }
import ./model { Lumps, Step }
import ./shapes { box, closed, cube, inside_out, point, prism, tetrahedron }

fn report(
  design: [Triangle],
  scans: [List<Triangle>],
  voxel: Int,
  priors: [List<Triangle>] = [],
) -> Report {
  stope =
    open_stope(closed(design), scans.map(it => closed(it)), voxel, priors.map(it => closed(it)))
  Report.of(stope, Banding { height: 7, datum: 0 })
}

fn on_mine_grid(x: Int, y: Int, z: Int) -> Point {
  point(500_000_000 + x, 7_000_000_000 + y, z - 400_000)
}

// A stope that dips east at 53 degrees, so its hangingwall is on the east side. Moving that wall 5
// units east makes the stope 4 units thicker.
fn dipping_stope(width: Int) -> List<Triangle> {
  plan = [(0, 0), (width, 0), (width, 10_000), (0, 10_000)]
  prism(
    plan.map(((x, y)) => on_mine_grid(x, y, 0)),
    plan.map(((x, y)) => on_mine_grid(x - 9000, y, 12_000)),
  )
}

test "a slab off the hangingwall is all on that wall" {
  figures = report(dipping_stope(4000), [dipping_stope(5000)], 100)
  expect figures.layout.volume(figures.counts.overbreak) == 1000 * 10_000 * 12_000
  expect figures.walls[Int(Wall.east)].overbreak.voxels == figures.counts.overbreak
  expect figures.counts.underbreak == 0
}

test "a spike is found where it is, and its thickness is square to the wall" {
  // The tip is 2 m out from the middle of the hangingwall.
  tip = on_mine_grid(-500 + 1600, 5000, 6000 + 1200)
  spike = tetrahedron([
    on_mine_grid(2500, 1000, 2000),
    on_mine_grid(2500, 9000, 2000),
    on_mine_grid(-3500, 5000, 10_000),
    tip,
  ])
  [spot] = report(dipping_stope(4000), [dipping_stope(4000), spike], 50).thickest_spots()
    else panic("there should be one spot")
  expect spot.kind == :overbreak and spot.wall == :east
  expect (spot.thickness - 2000).abs() <= 50
  expect [spot.x - tip.x, spot.y - tip.y, spot.z - tip.z].all(miss => miss.abs() <= 100)
}

test "in a tall grid, breakage is on its own level, however many empty layers are around it" {
  height = each(7, 28, 35, 70, 259, 70_000)
  floor = each(0, height / 14 * 7, height - 7)
  design = box(point(0, 0, -7), point(1, 1, height + 7))
  figures = report(design, [design, box(point(1, 0, floor), point(2, 1, floor + 7))], 1)
  expect figures.levels.size == height / 7 + 2
  expect figures.levels.filter((_, level) => level.overbreak + level.underbreak > 0).keys()
    == [floor]
}

test "a thickness goes to the nearest millimeter" {
  (voxel, depth_micrometers, thickness) = each(
    (100, 0, 50),
    (100, 7499, 57),
    (100, 7500, 58),
    (100, 7999, 58),
    (3, 6999, 8),
    (3, 7000, 9),
  )
  axis = Axis { start: -10 * voxel, count: 20 }
  patch = Patch { voxels: 1, depth_micrometers, column: 0, row: 0, layer: 0 }
  expect spot_of(Layout { voxel, x: axis, y: axis, z: axis }, :overbreak, :east, patch).thickness
    == thickness
}

test "a spot off a corner of the design has its own center and thickness" {
  // The center is (7.5, 4.5, 1.5) from the corner, which is 8.87 mm, and half a voxel is 1.5 mm.
  lump = box(point(-3, 3, 6), point(0, 6, 9))
  design = box(point(-18, -9, 0), point(-9, 0, 6))
  expect report(design, [design, lump], 3).thickest_spots()
    == [Spot { kind: :overbreak, wall: :east, thickness: 10, x: -2, y: 4, z: 7 }]
}

test "feeding the same scan twice changes no figure" (design: Lumps, scan: Lumps, other: Lumps) {
  planned = design.triangles(3) + cube(6)
  (first, second) = (scan.triangles(3), other.triangles(3))
  expect report(planned, [first, second, first], 2) == report(planned, [first, second], 2)
}

test "a flat design is refused" {
  flat = tetrahedron([point(0, 0, 0), point(9, 0, 9), point(0, 9, 0), point(9, 9, 9)])
  expect report(flat, [cube(9)], 1) fails EmptyDesign {}
  expect report(flat, [cube(9)], 1, [cube(9)]) fails EmptyDesign {}
}

test "a design is refused just when its prior void leaves none of it" {
  (lower, upper) = (box(point(-9, -9, -9), point(9, 9, 1)), box(point(0, 0, 1), point(2, 2, 2)))
  scan = each(cube(1), cube(3))
  expect report(cube(2), [scan], 1, [lower, upper]) fails FilledDesign {}
  expect report(cube(2), [scan], 1, [lower]) succeeds
}

test "a prior void only takes away, and as much as it says, however often it's given" (
  design: Lumps,
  scan: Lumps,
  priors: [Lumps; 2],
) {
  // The prior void doesn't reach the box, so some of the design is always left.
  planned = design.triangles(2) + box(point(12, 0, 0), point(14, 2, 2))
  (scanned, first, second) = (scan.triangles(2), priors[0].triangles(3), priors[1].triangles(2))
  (plain, less) = (report(planned, [scanned], 2), report(planned, [scanned], 2, [first, second]))
  open = less.already_open else panic("it has a prior void")
  expect plain.already_open is none and less.layout == plain.layout
  expect less.counts.inside_both + open.inside_both == plain.counts.inside_both
  expect less.counts.overbreak + open.overbreak == plain.counts.overbreak
  expect less.counts.underbreak + open.underbreak == plain.counts.underbreak
  expect report(planned, [scanned, scanned], 2, [second, first, second]) == less
}

test "overbreak off a pointed end isn't given to the wall on the far side" {
  // The design tapers to a point at the bottom. The lump is below that, and north of it.
  design = tetrahedron([
    point(0, 0, 20_000),
    point(10_000, 0, 20_000),
    point(5000, 9000, 20_000),
    point(5000, 3000, 0),
  ])
  lump = box(point(4800, 4000, -1000), point(5200, 5000, -200))
  spots = report(design, [design, lump], 100).thickest_spots()
  expect spots.map(spot => spot.wall) == [:northeast, :northwest]
}

fn is_in_front(spot: Spot, triangle: Triangle) -> Bool {
  normal = mesh.normal_of(triangle)
  to_spot = mesh.offset(triangle.a, point(spot.x, spot.y, spot.z))
  normal.x * to_spot.x + normal.y * to_spot.y + normal.z * to_spot.z >= 0
}

fn voxel_at(at: [Step; 3]) -> List<Triangle> {
  low = point(20 * at[0], 20 * at[1], 20 * at[2])
  box(low, point(low.x + 20, low.y + 20, low.z + 20))
}

// This goes by the corners alone, and shares no distance or tie-break with C or the model.
test "no voxel counts against a wall that has its back to it" (
  steps: [[Step; 3]; 4],
  places: [[Step; 3]; 8],
) {
  solid = tetrahedron(steps.map(at => point(30 * at[0], 30 * at[1], 30 * at[2])))
  if mesh.sixfold_volume(solid) == 0 { return }
  outward = if mesh.sixfold_volume(solid) > 0 { solid } else { inside_out(solid) }
  named = walls.faces(closed(outward))

  // As a pillar, it's in a stope so wide that the outer walls are never the nearest.
  pillared = inside_out(outward) + shapes.around_origin(600)
  pillar_named = walls.faces(closed(pillared))
  for at in places {
    broken = report(solid, [solid, voxel_at(at)], 20) catch EmptyDesign(_) { return }
    for spot in broken.thickest_spots() {
      expect [0, 1, 2, 3].any(i => named[i].wall == spot.wall and is_in_front(spot, outward[i]))
    }

    left = report(pillared, [pillared + inside_out(voxel_at(at))], 20)
    for spot in left.thickest_spots().filter(spot => spot.kind == :underbreak) {
      expect [0, 1, 2, 3].any(
        i => pillar_named[i].wall == spot.wall and is_in_front(spot, outward[i])
      )
    }
  }
}
