// Specks and flat slivers are passed over, unless they're thin lifts. These tests call the real C
// module.
import server/scenarios { CommandResult, run_command, write_file }
import ./grids { open_stope, patches_of }
import ./hollows { Hollow }
import ./mesh { Point, Triangle }
import ./shapes {
  around_origin, as_obj, block, both_ways, box, closed, cracked_lifts, cube, inside_out,
  inside_out_if, point,
}
import ./shells { settled }
import ./tool { run_on, three_meters_east, with_tool }

test "a flattened speck or sliver is let through beside a real shell, but not alone" {
  at = point(2000, 0, 0)
  speck = box(at, point(2002, 2, 2))[1..]
  scrap = each(
    box(at, at),
    box(at, point(9000, 0, 0)),
    shapes.tetrahedron([at, point(9000, 0, 7000), point(2000, 500, 0), point(9000, 500, 7000)]),
    both_ways(speck),
  )
  expect settled(closed(scrap + cube(1000)), 100).triangles == scrap + cube(1000)
  expect settled(closed(scrap), 100) fails Hollow { .. }
}

// A two-sided quad at x = 11.5 m, with one corner a millimeter east of that.
fn sliver() -> List<Triangle> {
  (south, north) = (point(11_500, 0, 0), point(11_500, 10_000, 0))
  shapes.two_sided(
    shapes.quad(south, north, point(11_501, 10_000, 20_000), point(11_500, 0, 20_000))
  )
}

fn speck(low: Point) -> List<Triangle> { box(low, point(low.x + 2, low.y + 2, low.z + 2)) }

test "a sliver or a speck beside a design is no wall" with scenarios {
  design = block([0, 0, 0], [10, 10, 20]) + each(sliver(), speck(point(12_000, 5000, 10_000)))
  with_tool(() => {
    expect run_on(design, block([0, 0, 0], [13, 10, 20]), 1000).stdout.ends_with(three_meters_east)
  })
}

test "a speck that faces inward inside a design is no wall" with scenarios {
  expected = """
    Wall   Overbreak m3  Underbreak m3
    back              0            220
    north             0            230
    east              0            195
    south             0            195
    west              0            160
    total             0          1,000

    Thickest spot      Thickness m  Easting  Northing  Elevation
    underbreak, back         5.000    4.500     4.500     15.500
    underbreak, north        5.000    4.500     5.500     10.500
    underbreak, east         5.000    5.500     4.500     10.500
    underbreak, south        5.000    4.500     4.500     10.500
    underbreak, west         4.000    3.500     4.500     10.500

    """
  design = block([0, 0, 0], [10, 10, 20]) + inside_out(speck(point(5200, 5200, 15_200)))
  with_tool(() => {
    expect run_on(design, cube(10_000), 1000).stdout.ends_with(expected)
  })
}

test "a speck still has the grid laid around it" with scenarios {
  with_tool(() => {
    result = run_on(cube(4000) + speck(point(-900, 8000, 0)), cube(4000), 1000)
    expect result.stdout.contains("Grid: 5 x 9 x 4 voxels of 1000 mm, from (-1.000, 0.000, 0.000)")
    expect result.stdout.ends_with("the scan matches the design.\n")
  })
}

test "a sliver in a prior file draws no overbreak, and a 10 mm plate does" with scenarios {
  with_plate = """
    Wall        Overbreak m3  Underbreak m3
    east                 200              0
    prior void           400              0
    total                600              0

    Thickest spot          Thickness m  Easting  Northing  Elevation
    overbreak, prior void        1.290   12.500     0.500      0.500
    overbreak, east              1.000   10.500     0.500      0.500

    """
  plate = box(point(11_700, 0, 0), point(11_710, 10_000, 20_000))
  (extra, expected) = each(
    (sliver(), three_meters_east.cut_text("Level").1 else panic("it has levels")),
    (plate, with_plate),
  )
  with_tool(() => {
    write_file("b/prior.obj", as_obj(block([100, 0, 0], [105, 5, 5]) + extra))
    result = run_on(block([0, 0, 0], [10, 10, 20]), block([0, 0, 0], [13, 10, 20]), 1000)
    expect result.stdout.ends_with(expected)
  })
}

test "a flat sliver beside a prior void draws no overbreak" {
  drive = box(point(-9000, -3000, 0), point(9000, -2000, 1000))
  flat = box(point(3000, -9000, -9000), point(3000, each(-2500, -1000), 9000))
  (design, scan) = (closed(cube(1000)), closed(around_origin(4000)))
  expect patches_of(open_stope(design, [scan], 1000, [closed(drive + flat)]))
    == patches_of(open_stope(design, [scan], 1000, [closed(drive)]))
}

type ScrapShape = speck | needle | plate | warped_quad | two_sided_slab
type Index = Int where 0 <= it <= 5

// It's around the center of one voxel, and clear of that voxel's faces.
data Scrap { shape: ScrapShape, cell: [Index; 3], angles: [shapes.Degrees; 2], is_inside_out: Bool }

fn Scrap.triangles(self) -> List<Triangle> {
  drawn = match @shape {
    :speck => box(point(-2, -2, -2), point(2, 2, 2))
    :needle => box(point(-1, -1, -400), point(1, 1, 400))
    :plate => box(point(0, -300, -300), point(1, 300, 300))
    :warped_quad => shapes.two_sided(
      shapes.quad(
        point(-1, -300, -300),
        point(1, 300, -300),
        point(-1, 300, 300),
        point(1, -300, 300),
      )
    )
    :two_sided_slab => both_ways(box(point(-50, -300, -300), point(50, 300, 300)))
  }

  placed = shapes.moved(shapes.tilted_by(drawn, @angles), at => {
    point(at.x + 1000 * @cell[0] + 500, at.y + 1000 * @cell[1] + 500, at.z + 1000 * @cell[2] + 500)
  })

  inside_out_if(@is_inside_out, placed)
}

test "specks and flat slivers change nothing, wherever they are and whichever file they're in" (
  scraps: [Scrap; 3],
  is_inside_out: Bool,
) with scenarios {
  files = [
    ("design", cube(4000) + inside_out(block([1, 1, 1], [2, 2, 3]))),
    ("scan", block([1, 0, 0], [6, 6, 6]) + inside_out(block([2, 3, 3], [4, 5, 5]))),
    ("prior", block([5, 0, 0], [9, 2, 6])),
  ]
  with_tool(() => {
    for (name, solid) in files { write_file("b/{name}.obj", as_obj(solid)) }
    clean = run_command("--voxel 1000 b")
    expect clean.exit_code == 0
    for at, (name, solid) in files {
      file = scraps[at].triangles() + solid
      write_file("b/{name}.obj", as_obj(inside_out_if(is_inside_out, file)))
      expect run_command("--voxel 1000 b") == clean
    }
  })
}

test "a sliver that's a millimeter clear of a wall is passed over, though it's the largest shell"
    with scenarios {
  design = box(point(0, 0, 0), point(2499, 2000, 2000))
  plate = box(point(2500, -50_000, -50_000), point(2501, 50_000, 50_000))
  scan = block([0, -50, -50], [4, 50, 50])
  with_tool(() => {
    expect run_on(design + each(plate, inside_out(plate)), scan, 1000) == run_on(design, scan, 1000)
  })
}

test "a sliver that stops a millimeter short of the walls all round is passed over" with scenarios {
  plate = inside_out(box(point(1, 1, 5500), point(5999, 7999, 5501)))
  (whole, scan) = (block([0, 0, 0], [6, 8, 10]), block([2, 0, 0], [6, 8, 10]))
  with_tool(() => {
    expect run_on(whole + plate, scan, 1000) == run_on(whole, scan, 1000)
  })
}

type Thin = Int where 0 <= it <= 2

// The thin ones hold voxels' centers. If the thick ones overlap, they share no corner with those.
test "thin lifts and panels count as part of the solid that they touch" (
  lift: Thin,
  panel: Thin,
  is_lift_inside_out: Bool,
  shares_corners: Bool,
) with scenarios {
  (xs, zs) = ([0, 2500, 2500 + panel, 6000], [0, 3500, 3500 + lift, 6000])
  var design = List<Triangle>()
  for at in 0..9 {
    (column, layer) = (at % 3, at / 3)
    (low, high) = (point(xs[column], 0, zs[layer]), point(xs[column + 1], 4000, zs[layer + 1]))
    if low.x == high.x or low.z == high.z { continue }
    if column != 1 and layer != 1 {
      design += box(low, high)
    } else {
      margin = if shares_corners { 0 } else { 100 }
      thin = box(Point { ..low, y: margin }, Point { ..high, y: 4000 - margin })
      design += if is_lift_inside_out and layer == 1 { inside_out(thin) } else { thin }
    }
  }

  (whole, scan) = (block([0, 0, 0], [6, 4, 6]), block([4, 0, 0], [6, 4, 6]))
  with_tool(() => {
    expect run_on(design, scan, 1000) == run_on(whole, scan, 1000)
  })
}

test "a thin lift counts as part of the solid if there's only a crack on each side of it"
    with scenarios {
  (below, thickness, above) = (each(1, 2), each(1, 2), each(1, 2))
  (floor, is_inside_out) = (each(5000, 5500), each(false, true))
  thin = box(point(0, 0, floor), point(6000, 8000, floor + thickness))
  lifts = cracked_lifts(floor - below, floor + thickness + above)
  design = lifts + inside_out_if(is_inside_out, thin)
  (whole, scan) = (block([0, 0, 0], [6, 8, 10]), block([2, 0, 0], [6, 8, 10]))
  with_tool(() => {
    expect run_on(design, scan, 1000) == run_on(whole, scan, 1000)
  })
}

test "a thin lift that faces inward is part of a pillar that it touches, and otherwise is no pillar"
    with scenarios {
  floor = each(5000, 5500)
  [lower, thin, upper] = [(2000, floor), (floor, floor + 1), (floor + 1, 8000)].map(
    ((low, high)) => inside_out(box(point(2000, 0, low), point(4000, 6000, high)))
  ) else panic("there are three lifts")

  (void, scan) = (block([0, 0, 0], [6, 8, 10]), block([3, 0, 0], [6, 8, 10]))
  whole = void + inside_out(block([2, 0, 2], [4, 6, 8]))
  with_tool(() => {
    expect run_on(void + lower + thin + upper, scan, 1000) == run_on(whole, scan, 1000)
    expect run_on(void + thin, scan, 1000) == run_on(void, scan, 1000)
  })
}

test "a thin lift between cracks, or a speck around a center, leaves the design's figures"
    with scenarios {
  expected = """
    Stope thin: design.obj against scan.obj
    Grid: 6 x 8 x 10 voxels of 1000 mm, from (0.000, 0.000, 0.000)

    Class         Voxels       Volume mm3  Volume m3  Of design
    inside both      320  320,000,000,000        320      66.7%
    overbreak          0                0          0       0.0%
    underbreak       160  160,000,000,000        160      33.3%
    outside both       0                0          0
    whole grid       480  480,000,000,000        480

    Level            Overbreak m3  Underbreak m3
    5.000 to 10.000             0             80
    0.000 to 5.000              0             80
    total                       0            160

    Wall   Overbreak m3  Underbreak m3
    back              0             22
    floor             0             22
    north             0             22
    south             0             22
    west              0             72
    total             0            160

    Thickest spot      Thickness m  Easting  Northing  Elevation
    underbreak, back         2.000    1.500     1.500      8.500
    underbreak, floor        2.000    1.500     1.500      1.500
    underbreak, north        2.000    1.500     6.500      2.500
    underbreak, south        2.000    1.500     1.500      2.500
    underbreak, west         2.000    1.500     2.500      2.500

    Stope speck: design.obj against scan.obj
    Grid: 9 x 10 x 10 voxels of 1000 mm, from (-3.000, 0.000, 0.000)

    Class         Voxels       Volume mm3  Volume m3  Of design
    inside both      320  320,000,000,000        320      66.7%
    overbreak          0                0          0       0.0%
    underbreak       160  160,000,000,000        160      33.3%
    outside both     420  420,000,000,000        420
    whole grid       900  900,000,000,000        900

    Level            Overbreak m3  Underbreak m3
    5.000 to 10.000             0             80
    0.000 to 5.000              0             80
    total                       0            160

    Wall   Overbreak m3  Underbreak m3
    back              0             22
    floor             0             22
    north             0             22
    south             0             22
    west              0             72
    total             0            160

    Thickest spot      Thickness m  Easting  Northing  Elevation
    underbreak, back         2.000    1.500     1.500      8.500
    underbreak, floor        2.000    1.500     1.500      1.500
    underbreak, north        2.000    1.500     6.500      2.500
    underbreak, south        2.000    1.500     1.500      2.500
    underbreak, west         2.000    1.500     2.500      2.500

    """
  lift = box(point(0, 0, 5000), point(6000, 8000, 5001))
  with_tool(() => {
    write_file("thin/design.obj", as_obj(cracked_lifts(4999, 5002) + lift))
    write_file(
      "speck/design.obj",
      as_obj(block([0, 0, 0], [6, 8, 10]) + speck(point(-2501, 9499, 499))),
    )
    for name in ["thin", "speck"] {
      write_file("{name}/scan.obj", as_obj(block([2, 0, 0], [6, 8, 10])))
    }

    expect run_command("--voxel 1000 thin speck") == CommandResult { stdout: expected }
  })
}
