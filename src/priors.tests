// Which overbreak goes to the prior void, and how thick it is. These tests call the real C module.
import ./grids { expect_walls_agree, open_stope, patches_of }
import ./lattice { CenteredBlock, Lean, placed, surface_of }
import ./mesh { Mesh, Point, Triangle }
import ./model { Lumps, Step }
import ./shapes {
  Direction, around_origin, box, closed, cube, inside_out, inside_out_if, point, tetrahedron,
  turned,
}
import ./shells { settled_prior }
import ./stope { Stope }
import ./voxels { WallPatches }
import ./walls { Wall }

fn walls_less(design: Mesh, scan: Mesh, priors: [Mesh], voxel: Int) -> List<WallPatches> {
  patches_of(open_stope(design, [scan], voxel, priors))
}

data Shard { steps: [[Step; 3]; 4] }

// It faces outward, and is empty if its corners are in one plane.
fn Shard.triangles(self, scale: Int) -> List<Triangle> {
  solid = tetrahedron(@steps.map(at => point(scale * at[0], scale * at[1], scale * at[2])))
  volume = mesh.sixfold_volume(solid)
  if volume == 0 { [] } else if volume > 0 { solid } else { inside_out(solid) }
}

fn as_meshes(files: [List<Triangle>]) -> List<Mesh> {
  files.filter(file => not file.is_empty()).map(file => closed(file))
}

test "C charges a prior void with what the model does, in one file or in several" (
  shards: [Shard; 3],
  scan: Lumps,
) {
  // At the smallest scale, many voxels are just 2 mm nearer. At the largest, it reaches 10 km off.
  for (voxel, scale) in [(2, 3), (1000, 1700), (250_000, 2_499_999)] {
    files = shards.map(shard => shard.triangles(scale))
    design = closed(cube(2 * voxel))
    for (scanned, priors) in [
      (closed(around_origin(4 * voxel)), as_meshes(files)),
      (closed(scan.triangles(voxel)), as_meshes([files.flat_map(it => it)])),
    ] {
      expect_walls_agree(open_stope(design, [scanned], voxel, priors), design, scanned, priors)
    }
  }
}

test "overbreak only goes to a prior void that's more than 2 mm nearer, even if it's off the grid" {
  (along, lead) = (each(Direction.all), each(-1, 0, 2, 3))
  scan = closed(turned(box(point(90_000, 0, 0), point(91_000, 1000, 1000)), along))

  // The one voxel of overbreak is 89.5 m from the design, and the drive is on its other side.
  drive = turned(box(point(180_000 - lead, -5_000_000, 0), point(185_000, 5_000_000, 4000)), along)
  patch =
    walls_less(closed(cube(1000)), scan, [closed(drive)], 1000)[Int(Wall.prior_void)].overbreak
  expect (patch.voxels, patch.depth_micrometers) == if lead == 3 { (1, 89_497_000) } else { (0, 0) }
}

test "a voxel in a crack between two of a prior void's solids is no distance from it" {
  drive = box(point(2000, 0, 0), point(4499, 9000, 9000))
    + box(point(4501, 0, 0), point(7000, 9000, 9000))
  scan = closed(box(point(2000, 0, 0), point(7000, 9000, 9000)))
  patch =
    walls_less(closed(cube(1000)), scan, [closed(drive)], 1000)[Int(Wall.prior_void)].overbreak
  expect (patch.voxels, patch.depth_micrometers) == (81, 1000)
}

test "off the grid, a drive that's inside out draws overbreak, and a pillar's stump doesn't" {
  (design, scan) = (closed(cube(1000)), closed(box(point(0, 0, 0), point(8000, 1000, 1000))))
  layout = Stope.open(design, [scan], 1000).layout
  level = box(point(-9000, -9000, -9000), point(9000, 9000, 1000))
  far = shapes.moved(level, at => Point { ..at, z: at.z - 90_000 })
  drive = box(point(9000, 0, 0), point(10_000, 1000, 1000))
  expect walls_less(design, scan, [settled_prior(closed(far + inside_out(drive)), layout)], 1000)
    == walls_less(design, scan, [closed(drive)], 1000)

  // The pillar stands through the grid, and sticks out of its void above that.
  pillared = level + inside_out(box(point(-1000, -4000, -4000), point(9000, 5000, 7000)))
  flush = level + inside_out(box(point(-1000, -4000, -4000), point(9000, 5000, 1000)))
  expect walls_less(design, scan, [settled_prior(closed(pillared), layout)], 1000)
    == walls_less(design, scan, [settled_prior(closed(flush), layout)], 1000)
}

fn starting_at(block: CenteredBlock, x: Int) -> CenteredBlock {
  CenteredBlock { ..block, starts: [x, block.starts[1], block.starts[2]] }
}

// The prior void is the lattice's western half, less some pillars. In the eastern half is another
// solid, which is inside out. The grid is a slab that may cross any of them, or miss them all.
test "a prior file's pillars and reversed shells leave it the surface of the whole, on or off the grid" (
  drawn: [CenteredBlock; 3],
  stray: CenteredBlock,
  leans: [Lean; 3],
  is_inside_out: Bool,
  height: model.Step,
) {
  pillars = drawn.map(block => starting_at(block, min(block.starts[0], -block.lengths[0])))
  east = starting_at(stray, 0)
  reversed = (pillars + [east]).flat_map(block => inside_out(block.triangles()))
  file = placed(box(point(-2, -2, -2), point(0, 2, 2)) + reversed, leans)
  whole = closed(
    placed(
      surface_of(cell => {
        in_half = -2 <= cell.x < 0 and -2 <= cell.y < 2 and -2 <= cell.z < 2
        east.has(cell) or (in_half and not pillars.any(it => it.has(cell)))
      }),
      leans,
    )
  )

  low = point(-4200, -4200, 1050 * height)
  design = closed(box(low, point(-3150, -3150, low.z + 1050)))
  scan = closed(box(low, point(4200, 4200, low.z + 1050)))
  var stope = Stope.open(design, [scan], 1050)
  stope.take_out(settled_prior(closed(inside_out_if(is_inside_out, file)), stope.layout))
  expect_walls_agree(stope, design, scan, [whole])
}

// Where shells overlap, a pillar takes away only one of them.
test "a prior file's overlapping solids leave it the surface of the whole, with or without a pillar" (
  blocks: [CenteredBlock; 3],
  pillar: CenteredBlock,
  leans: [Lean; 3],
) {
  file = blocks.flat_map(block => block.triangles()) + inside_out(pillar.triangles())
  var prior = closed(placed(file, leans))
  prior.mark(List.filled_by(12, at => 36 + at), :pillar)
  surface =
    surface_of(cell => blocks.count(it => it.has(cell)) > if pillar.has(cell) { 1 } else { 0 })
  if surface.is_empty() { return }
  (design, whole) =
    (closed(box(point(4200, 0, 0), point(5250, 1050, 1050))), closed(placed(surface, leans)))
  scan = closed(around_origin(4200))
  expect_walls_agree(open_stope(design, [scan], 1050, [prior]), design, scan, [whole])
}
