// The reports and refusals of stopes that have prior files. These tests run the whole command.
import server/scenarios { CommandResult, run_command, write_file }
import ./main
import ./mesh { Triangle }
import ./shapes { as_binary_stl, as_obj, as_text_stl, block, box, cube, inside_out, point }
import ./tool { crossed_shells, expect_refusal, run_on, with_tool }

test "drives that the scanner saw aren't overbreak" with scenarios {
  expected = """
    Stope s: design.obj against scan.obj, less prior.obj
    Grid: 14 x 36 x 28 voxels of 500 mm, from (0.000, -8.000, 0.000)

    Class         Voxels         Volume mm3  Volume m3  Of design
    inside both    4,800    600,000,000,000    600.000     100.0%
    overbreak        800    100,000,000,000    100.000      16.7%
    underbreak         0                  0      0.000       0.0%
    outside both   8,512  1,064,000,000,000  1,064.000
    whole grid    14,112  1,764,000,000,000  1,764.000

    Already open  Voxels       Volume mm3  Volume m3
    inside both        0                0      0.000
    overbreak      2,304  288,000,000,000    288.000
    underbreak         0                0      0.000
    total          2,304  288,000,000,000    288.000

    Level             Overbreak m3  Underbreak m3
    10.000 to 15.000         0.000          0.000
    5.000 to 10.000         50.000          0.000
    0.000 to 5.000          50.000          0.000
    total                  100.000          0.000

    Wall   Overbreak m3  Underbreak m3
    east        100.000          0.000
    total       100.000          0.000

    Thickest spot    Thickness m  Easting  Northing  Elevation
    overbreak, east        1.000    6.750     0.250      0.250

    """
  with_tool(() => {
    write_file("s/design.obj", as_obj(block([0, 0, 0], [6, 10, 10])))
    drives = block([1, -8, 0], [5, 1, 4]) + block([1, 0, 10], [5, 10, 14])
    write_file("s/scan.obj", as_obj(block([0, 0, 0], [7, 10, 10]) + drives))
    write_file(
      "s/prior.obj",
      as_obj(block([1, -40, 0], [5, 0, 4]) + block([1, -40, 10], [5, 40, 14])),
    )
    expect run_command("--voxel 500 s") == CommandResult { stdout: expected }
  })
}

test "an undercut is taken out of the design, whether or not the scanner saw it" with scenarios {
  expected = """
    Stope s: design.obj against scan.obj, less Prior-undercut.STL
    Grid: 12 x 20 x 20 voxels of 500 mm, from (0.000, 0.000, 0.000)

    Class         Voxels       Volume mm3  Volume m3  Of design
    inside both    2,400  300,000,000,000    300.000      83.3%
    overbreak          0                0      0.000       0.0%
    underbreak       480   60,000,000,000     60.000      16.7%
    outside both   1,920  240,000,000,000    240.000
    whole grid     4,800  600,000,000,000    600.000

    Already open  Voxels       Volume mm3  Volume m3
    inside both      800  100,000,000,000    100.000
    overbreak          0                0      0.000
    underbreak     1,120  140,000,000,000    140.000
    total          1,920  240,000,000,000    240.000

    Level            Overbreak m3  Underbreak m3
    5.000 to 10.000         0.000         50.000
    0.000 to 5.000          0.000         10.000
    total                   0.000         60.000

    Wall   Overbreak m3  Underbreak m3
    back          0.000          7.250
    north         0.000          4.000
    south         0.000          4.000
    west          0.000         44.750
    total         0.000         60.000

    Thickest spot      Thickness m  Easting  Northing  Elevation
    underbreak, back         1.000    0.750     0.750      9.250
    underbreak, north        1.000    0.750     9.250      4.250
    underbreak, south        1.000    0.750     0.750      4.250
    underbreak, west         1.000    0.750     1.250      4.250

    """
  with_tool(() => {
    write_file("s/design.obj", as_obj(block([0, 0, 0], [6, 10, 10])))
    write_file("s/scan.obj", as_obj(block([1, 0, 2], [6, 10, 10])))
    write_file("s/Prior-undercut.STL", as_text_stl(block([0, -20, 0], [6, 10, 4])))
    expect run_command("--voxel 500 s") == CommandResult { stdout: expected }
  })
}

test "a drive's slough goes to the prior void" with scenarios {
  expected = """
    Stope s: design.obj against scan1.obj, scan2.obj, less prior.obj
    Grid: 12 x 36 x 20 voxels of 500 mm, from (0.000, -8.000, 0.000)

    Class         Voxels         Volume mm3  Volume m3  Of design
    inside both    4,800    600,000,000,000    600.000     100.0%
    overbreak        128     16,000,000,000     16.000       2.7%
    underbreak         0                  0      0.000       0.0%
    outside both   3,712    464,000,000,000    464.000
    whole grid     8,640  1,080,000,000,000  1,080.000

    Already open  Voxels       Volume mm3  Volume m3
    inside both        0                0      0.000
    overbreak      1,024  128,000,000,000    128.000
    underbreak         0                0      0.000
    total          1,024  128,000,000,000    128.000

    Level            Overbreak m3  Underbreak m3
    5.000 to 10.000         0.000          0.000
    0.000 to 5.000         16.000          0.000
    total                  16.000          0.000

    Wall        Overbreak m3  Underbreak m3
    south              1.000          0.000
    prior void        15.000          0.000
    total             16.000          0.000

    Thickest spot          Thickness m  Easting  Northing  Elevation
    overbreak, south             0.500    5.250    -0.250      0.250
    overbreak, prior void        0.500    5.250    -7.750      0.250

    """
  with_tool(() => {
    write_file("s/design.obj", as_obj(block([0, 0, 0], [6, 10, 10])))
    write_file("s/scan1.obj", as_obj(block([0, 0, 0], [6, 10, 10])))
    write_file("s/scan2.obj", as_obj(box(point(1000, -8000, 0), point(5500, 0, 4000))))
    write_file("s/prior.obj", as_obj(block([1, -40, 0], [5, 0, 4])))
    expect run_command("--voxel 500 s") == CommandResult { stdout: expected }
  })
}

test "a prior void that's 2 mm nearer takes no overbreak, and one that's 3 mm nearer does"
    with scenarios {
  expected = """
    Stope two: design.obj against scan.obj, less prior.obj
    Grid: 5 x 4 x 6 voxels of 1000 mm, from (0.000, 0.000, 0.000)

    Class         Voxels       Volume mm3  Volume m3  Of design
    inside both       64   64,000,000,000         64     100.0%
    overbreak         24   24,000,000,000         24      37.5%
    underbreak         0                0          0       0.0%
    outside both      32   32,000,000,000         32
    whole grid       120  120,000,000,000        120

    Already open  Voxels      Volume mm3  Volume m3
    inside both       32  32,000,000,000         32
    overbreak          0               0          0
    underbreak         0               0          0
    total             32  32,000,000,000         32

    Level            Overbreak m3  Underbreak m3
    5.000 to 10.000             4              0
    0.000 to 5.000             20              0
    total                      24              0

    Wall   Overbreak m3  Underbreak m3
    east             24              0
    total            24              0

    Thickest spot    Thickness m  Easting  Northing  Elevation
    overbreak, east        1.000    4.500     0.500      0.500

    Stope three: design.obj against scan.obj, less prior.obj
    Grid: 5 x 4 x 6 voxels of 1000 mm, from (0.000, 0.000, 0.000)

    Class         Voxels       Volume mm3  Volume m3  Of design
    inside both       64   64,000,000,000         64     100.0%
    overbreak         24   24,000,000,000         24      37.5%
    underbreak         0                0          0       0.0%
    outside both      32   32,000,000,000         32
    whole grid       120  120,000,000,000        120

    Already open  Voxels      Volume mm3  Volume m3
    inside both       32  32,000,000,000         32
    overbreak          0               0          0
    underbreak         0               0          0
    total             32  32,000,000,000         32

    Level            Overbreak m3  Underbreak m3
    5.000 to 10.000             4              0
    0.000 to 5.000             20              0
    total                      24              0

    Wall        Overbreak m3  Underbreak m3
    east                  16              0
    prior void             8              0
    total                 24              0

    Thickest spot          Thickness m  Easting  Northing  Elevation
    overbreak, east              1.000    4.500     0.500      2.500
    overbreak, prior void        0.997    4.500     0.500      0.500

    """
  with_tool(() => {
    for (name, east) in [("two", 4002), ("three", 4003)] {
      write_file("{name}/design.obj", as_obj(block([0, 0, 0], [4, 4, 6])))
      write_file("{name}/scan.obj", as_obj(block([0, 0, 0], [5, 4, 6])))
      write_file("{name}/prior.obj", as_obj(box(point(0, -9000, 0), point(east, 9000, 2000))))
    }

    expect run_command("--voxel 1000 two three") == CommandResult { stdout: expected }
  })
}

test "a crack in a prior file that has a pillar makes no thick spot" with scenarios {
  expected = """
    Stope b: design.obj against scan.obj, less prior.obj
    Grid: 20 x 10 x 10 voxels of 1000 mm, from (0.000, 0.000, 0.000)

    Class         Voxels         Volume mm3  Volume m3  Of design
    inside both      400    400,000,000,000        400     100.0%
    overbreak        700    700,000,000,000        700     175.0%
    underbreak         0                  0          0       0.0%
    outside both     900    900,000,000,000        900
    whole grid     2,000  2,000,000,000,000      2,000

    Already open  Voxels       Volume mm3  Volume m3
    inside both        0                0          0
    overbreak        900  900,000,000,000        900
    underbreak         0                0          0
    total            900  900,000,000,000        900

    Level            Overbreak m3  Underbreak m3
    5.000 to 10.000           400              0
    0.000 to 5.000            300              0
    total                     700              0

    Wall        Overbreak m3  Underbreak m3
    east                 300              0
    prior void           400              0
    total                700              0

    Thickest spot          Thickness m  Easting  Northing  Elevation
    overbreak, east              3.000    6.500     0.500      0.500
    overbreak, prior void        3.000    7.500     0.500      0.500

    """
  lifts = box(point(10_000, -10_000, -10_000), point(30_000, 20_000, 5500))
    + box(point(10_000, -10_000, 5501), point(30_000, 20_000, 20_000))
  with_tool(() => {
    write_file("b/prior.obj", as_obj(lifts + inside_out(block([22, 2, 2], [24, 8, 8]))))
    expect run_on(block([0, 0, 0], [4, 10, 10]), block([0, 0, 0], [20, 10, 10]), 1000)
      == CommandResult { stdout: expected }
  })
}

test "a prior file's drive that's inside out and off the grid is a void" with scenarios {
  expected = """
    Stope b: design.obj against scan.obj, less prior.obj
    Grid: 8 x 2 x 2 voxels of 1000 mm, from (0.000, 0.000, 0.000)

    Class         Voxels      Volume mm3  Volume m3  Of design
    inside both        8   8,000,000,000          8     100.0%
    overbreak         24  24,000,000,000         24     300.0%
    underbreak         0               0          0       0.0%
    outside both       0               0          0
    whole grid        32  32,000,000,000         32

    Already open  Voxels  Volume mm3  Volume m3
    inside both        0           0          0
    overbreak          0           0          0
    underbreak         0           0          0
    total              0           0          0

    Level           Overbreak m3  Underbreak m3
    0.000 to 5.000            24              0
    total                     24              0

    Wall        Overbreak m3  Underbreak m3
    east                  16              0
    prior void             8              0
    total                 24              0

    Thickest spot          Thickness m  Easting  Northing  Elevation
    overbreak, east              4.000    5.500     0.500      0.500
    overbreak, prior void        3.000    6.500     0.500      0.500

    """
  prior = block([-9, -9, -99], [9, 9, -89]) + inside_out(block([9, 0, 0], [10, 2, 2]))
  with_tool(() => {
    write_file("b/prior.obj", as_obj(prior))
    expect run_on(cube(2000), block([0, 0, 0], [8, 2, 2]), 1000)
      == CommandResult { stdout: expected }
  })
}

test "a prior file's pillar may stick out of its void off the grid" with scenarios {
  expected = """
    Stope b: design.obj against scan.obj, less prior.obj
    Grid: 8 x 2 x 2 voxels of 1000 mm, from (0.000, 0.000, 0.000)

    Class         Voxels      Volume mm3  Volume m3  Of design
    inside both        8   8,000,000,000          8     100.0%
    overbreak         24  24,000,000,000         24     300.0%
    underbreak         0               0          0       0.0%
    outside both       0               0          0
    whole grid        32  32,000,000,000         32

    Already open  Voxels  Volume mm3  Volume m3
    inside both        0           0          0
    overbreak          0           0          0
    underbreak         0           0          0
    total              0           0          0

    Level           Overbreak m3  Underbreak m3
    0.000 to 5.000            24              0
    total                     24              0

    Wall        Overbreak m3  Underbreak m3
    east                  18              0
    prior void             6              0
    total                 24              0

    Thickest spot          Thickness m  Easting  Northing  Elevation
    overbreak, east              5.000    6.500     0.500      0.500
    overbreak, prior void        5.000    7.500     0.500      0.500

    """
  prior = block([-9, -9, -9], [19, 9, 2]) + inside_out(block([-1, -4, -4], [12, 5, 7]))
  with_tool(() => {
    write_file("b/prior.obj", as_obj(prior))
    expect run_on(cube(2000), block([0, 0, 0], [8, 2, 2]), 1000)
      == CommandResult { stdout: expected }
  })
}

fn at_utm(solid: [Triangle]) -> List<Triangle> {
  shapes.moved(solid, at => point(at.x + 512_000_000, at.y + 7_012_000_000, at.z + 940_000))
}

test "a level's as-built is given to every stope, even one whose grid it misses" with scenarios {
  expected = """
    Stope a: design.obj against scan.obj, less prior1.obj, prior2.obj, levels/940.obj, levels/940-copy.stl
    Grid: 6 x 10 x 9 voxels of 1000 mm, from (512000.000, 7012000.000, 940.000)

    Class         Voxels       Volume mm3  Volume m3  Of design
    inside both      196  196,000,000,000        196     100.0%
    overbreak         36   36,000,000,000         36      18.4%
    underbreak         0                0          0       0.0%
    outside both     308  308,000,000,000        308
    whole grid       540  540,000,000,000        540

    Already open  Voxels       Volume mm3  Volume m3
    inside both       92   92,000,000,000         92
    overbreak         48   48,000,000,000         48
    underbreak         0                0          0
    total            140  140,000,000,000        140

    Level               Overbreak m3  Underbreak m3
    945.000 to 950.000            36              0
    940.000 to 945.000             0              0
    total                         36              0

    Wall   Overbreak m3  Underbreak m3
    back             36              0
    total            36              0

    Thickest spot    Thickness m     Easting     Northing  Elevation
    overbreak, back        1.000  512000.500  7012000.500    948.500

    Stope b: design.obj against scan.obj, less levels/940.obj, levels/940-copy.stl
    Grid: 9 x 4 x 3 voxels of 1000 mm, from (512005.000, 7014500.000, 940.000)

    Class         Voxels       Volume mm3  Volume m3  Of design
    inside both       48   48,000,000,000         48     100.0%
    overbreak         60   60,000,000,000         60     125.0%
    underbreak         0                0          0       0.0%
    outside both       0                0          0
    whole grid       108  108,000,000,000        108

    Already open  Voxels  Volume mm3  Volume m3
    inside both        0           0          0
    overbreak          0           0          0
    underbreak         0           0          0
    total              0           0          0

    Level               Overbreak m3  Underbreak m3
    940.000 to 945.000            60              0
    total                         60              0

    Wall        Overbreak m3  Underbreak m3
    west                  36              0
    prior void            24              0
    total                 60              0

    Thickest spot          Thickness m     Easting     Northing  Elevation
    overbreak, west              3.000  512007.500  7014500.500    940.500
    overbreak, prior void        2.000  512006.500  7014500.500    940.500

    Stope c: design.obj against scan.obj, less levels/940.obj, levels/940-copy.stl
    Grid: 4 x 4 x 4 voxels of 1000 mm, from (512100.000, 7012000.000, 940.000)

    Class         Voxels      Volume mm3  Volume m3  Of design
    inside both       64  64,000,000,000         64     100.0%
    overbreak          0               0          0       0.0%
    underbreak         0               0          0       0.0%
    outside both       0               0          0
    whole grid        64  64,000,000,000         64

    Already open  Voxels  Volume mm3  Volume m3
    inside both        0           0          0
    overbreak          0           0          0
    underbreak         0           0          0
    total              0           0          0

    Level               Overbreak m3  Underbreak m3
    940.000 to 945.000             0              0
    total                          0              0

    Wall   Overbreak m3  Underbreak m3
    total             0              0

    No thickest spots: the scan matches the design.

    """
  scenarios.run(main.main, autostart: false, () => {
    write_file("levels/940.obj", as_obj(at_utm(block([1, -3000, 0], [5, 3000, 3]))))
    write_file("levels/940-copy.stl", as_text_stl(at_utm(block([1, -3000, 0], [5, 3000, 3]))))
    write_file("a/design.obj", as_obj(at_utm(block([0, 0, 0], [6, 6, 8]))))
    write_file(
      "a/scan.obj",
      as_obj(at_utm(block([0, 0, 0], [6, 6, 9]) + block([1, 6, 0], [5, 10, 3]))),
    )
    write_file("a/prior1.obj", as_obj(at_utm(block([2, 2, 0], [4, 4, 8]))))
    write_file("a/prior2.obj", as_obj(at_utm(block([2, 2, 0], [4, 4, 8]))))
    write_file("b/design.obj", as_obj(at_utm(block([10, 2500, 0], [14, 2504, 3]))))
    write_file("b/scan.obj", as_obj(at_utm(block([5, 2500, 0], [14, 2504, 3]))))
    write_file("c/design.obj", as_obj(at_utm(block([100, 0, 0], [104, 4, 4]))))
    write_file("c/scan.obj", as_obj(at_utm(block([100, 0, 0], [104, 4, 4]))))
    expect run_command("--voxel 1000 --prior levels/940.obj --prior levels/940-copy.stl a b c")
      == CommandResult { stdout: expected }
  })
}

// Each end is a rectangle that's 8 m from south to north, given by its west side and its elevation.
fn leaning(width: Int, floor: (Int, Int), back: (Int, Int)) -> List<Triangle> {
  ends = [floor, back].map(((x, z)) => {
    [point(x, 0, z), point(x + width, 0, z), point(x + width, 8000, z), point(x, 8000, z)]
  })

  shapes.prism(ends[0], ends[1])
}

test "a leaning stope in lifts, with a ramp and an old stope that has a pillar" with scenarios {
  expected = """
    Stope s: design.obj against scan.obj, less prior-old.obj, prior-ramp.obj
    Grid: 12 x 19 x 10 voxels of 1000 mm, from (0.000, -5.000, 0.000)

    Class         Voxels         Volume mm3  Volume m3  Of design
    inside both      270    270,000,000,000        270      81.6%
    overbreak        168    168,000,000,000        168      50.8%
    underbreak        61     61,000,000,000         61      18.4%
    outside both   1,781  1,781,000,000,000      1,781
    whole grid     2,280  2,280,000,000,000      2,280

    Already open  Voxels       Volume mm3  Volume m3
    inside both       52   52,000,000,000         52
    overbreak        253  253,000,000,000        253
    underbreak        17   17,000,000,000         17
    total            322  322,000,000,000        322

    Level            Overbreak m3  Underbreak m3
    6.000 to 10.000            72             32
    2.000 to 6.000             64             21
    -2.000 to 2.000            32              8
    total                     168             61

    Wall        Overbreak m3  Underbreak m3
    back                   0              8
    north                  0              2
    east                 148              0
    south                  0              3
    west                   0             48
    prior void            20              0
    total                168             61

    Thickest spot          Thickness m  Easting  Northing  Elevation
    overbreak, east              2.081   11.500     0.500      9.500
    overbreak, prior void        2.000    9.500     6.500      5.500
    underbreak, west             1.171    2.500     1.500      3.500
    underbreak, back             1.000    5.500     0.500      9.500
    underbreak, north            1.000    3.500     7.500      5.500
    underbreak, south            1.000    2.500     0.500      3.500

    """
  with_tool(() => {
    old_stope = block([5, 8, 4], [11, 14, 10])
    ramp = shapes.moved(block([1, -30, 0], [4, 30, 3]), at => point(at.x, at.y, at.z + at.y / 10))
    write_file(
      "s/design.obj",
      as_obj(leaning(5000, (0, 0), (2500, 5000)) + leaning(5000, (2500, 5000), (5000, 10_000))),
    )
    write_file(
      "s/scan.obj",
      as_obj(leaning(6000, (1000, 0), (6000, 10_000)) + block([1, -5, 0], [4, 1, 3]) + old_stope),
    )
    write_file("s/prior-old.obj", as_obj(old_stope + inside_out(block([7, 10, 6], [9, 12, 8]))))
    write_file("s/prior-ramp.obj", as_obj(ramp))
    expect run_command("--voxel 1000 --level-height 4 --datum 2 s")
      == CommandResult { stdout: expected }
  })
}

test "a prior file is refused as a scan would be, or if it's too far off or fills the design"
    with scenarios {
  drive = block([1, -9, 0], [3, 9, 2])
  with_tool(() => {
    write_file("a/prior.obj", as_obj(drive[1..]))
    expect_refusal(
      "a",
      "a: prior.obj: it isn't closed, along the edge (1.000, 9.000, 0.000) to (3.000, -9.000, 0.000)",
    )
    write_file("a/prior.obj", as_obj(drive + inside_out(block([2, 1, 1], [4, 2, 2]))))
    expect_refusal("a", "a: prior.obj: {crossed_shells}. It has a corner at (2.000, 2.000, 1.000)")
    write_file("a/prior.obj", as_obj(box(point(1000, -10_000_001, 0), point(3000, 9000, 2000))))
    expect_refusal(
      "a",
      "a: prior.obj: it reaches over 10 km beyond the stope's grid. Is it in meters, on the same mine grid?",
    )
    write_file("a/prior.obj", as_obj(block([-1, -1, -1], [4, 6, 10])))
    expect_refusal("a", "a: its prior void fills its design")
    write_file("a/PRIOR.STL", as_binary_stl(block([0, 100_001, 0], [1, 100_002, 1])))
    expect run_command("a").stderr.starts_with("stope-solid: a: PRIOR.STL: binary STL loses detail")
    write_file("a/prior.dxf", "")
    write_file("a/prior2.DXF", "")
    expect_refusal(
      "a",
      "a: prior2.DXF: a prior file in this format can't be read. Convert it to OBJ or STL",
    )
  })
}

test "a prior file that's refused stops only its own stope" with scenarios {
  expected = """
    Stope near: design.obj against scan.obj, less prior.obj
    Grid: 5 x 4 x 4 voxels of 1000 mm, from (0.000, 0.000, 0.000)

    Class         Voxels      Volume mm3  Volume m3  Of design
    inside both       48  48,000,000,000         48     100.0%
    overbreak         16  16,000,000,000         16      33.3%
    underbreak         0               0          0       0.0%
    outside both      16  16,000,000,000         16
    whole grid        80  80,000,000,000         80

    Already open  Voxels      Volume mm3  Volume m3
    inside both       16  16,000,000,000         16
    overbreak          0               0          0
    underbreak         0               0          0
    total             16  16,000,000,000         16

    Level           Overbreak m3  Underbreak m3
    0.000 to 5.000            16              0
    total                     16              0

    Wall   Overbreak m3  Underbreak m3
    east             16              0
    total            16              0

    Thickest spot    Thickness m  Easting  Northing  Elevation
    overbreak, east        1.000    4.500     0.500      0.500

    Stope plain: design.obj against scan.obj
    Grid: 5 x 4 x 4 voxels of 1000 mm, from (0.000, 0.000, 0.000)

    Class         Voxels      Volume mm3  Volume m3  Of design
    inside both       64  64,000,000,000         64     100.0%
    overbreak         16  16,000,000,000         16      25.0%
    underbreak         0               0          0       0.0%
    outside both       0               0          0
    whole grid        80  80,000,000,000         80

    Level           Overbreak m3  Underbreak m3
    0.000 to 5.000            16              0
    total                     16              0

    Wall   Overbreak m3  Underbreak m3
    east             16              0
    total            16              0

    Thickest spot    Thickness m  Easting  Northing  Elevation
    overbreak, east        1.000    4.500     0.500      0.500

    """
  stopes = ["holed", "unconverted", "filled", "far", "near", "plain"]
  with_tool(() => {
    for name in stopes {
      write_file("{name}/design.obj", as_obj(cube(4000)))
      write_file("{name}/scan.obj", as_obj(block([0, 0, 0], [5, 4, 4])))
    }

    write_file("holed/prior.obj", as_obj(block([1, -9, 0], [3, 9, 2])[1..]))
    write_file("filled/prior.obj", as_obj(block([-1, -1, -1], [4, 4, 4])))
    write_file("far/prior.obj", as_obj(box(point(1000, -10_000_001, 0), point(3000, 9000, 2000))))
    write_file("near/prior.obj", as_obj(block([1, -10_000, 0], [3, 10_004, 2])))
    write_file("unconverted/prior2.DXF", "0\nEOF\n")
    write_file("near/prior.dxf", "0\nEOF\n")
    write_file("plain/prior.txt", "none\n")
    result = run_command("--voxel 1000 " + stopes.join(" "))
    expect result.exit_code == 1 and result.stdout == expected
    expect result.stderr.lines().size == 4 and result.stderr.contains("prior2.DXF")
  })
}

test "a --prior that's missing or in another format stops every stope" with scenarios {
  (name, reason) = each(
    ("levels/965.obj", "no such file or folder"),
    ("levels/940.dxf", "a prior file in this format can't be read. Convert it to OBJ or STL"),
  )
  with_tool(() => {
    write_file("levels/940.dxf", "0\nEOF\n")
    write_file("levels/940.obj", as_obj(cube(1000)))
    expect run_command("--prior {name} a a")
      == CommandResult { exit_code: 1, stderr: "stope-solid: a: {name}: {reason}\n".repeat(2) }
  })
}
