import server/scenarios { CommandResult, run_command, write_file }
import ./shapes { as_obj, block, box, cube, point }
import ./tool { with_tool }

const cubic_meter = 1_000_000_000

expect weigh(cubic_meter, 2.499) == 2
expect weigh(cubic_meter, 2.5) == 3
expect weigh(cubic_meter - 1, 2.5) == 2
expect weigh(0, 25) == 0
expect weigh(2_000_000.pow(3), 25) == 200_000_000_000  // This is the largest grid.
expect weigh(2_000_000.pow(3), 0.001) == 8_000_000

// At a density of 1, a liter is a kilogram.
fn rows_of(kilograms: [Int]) -> List<Int> { weigh_rows(kilograms.map(it => it * 1_000_000), 1) }

test "rows have their nearest tonnes where those add up" {
  expect rows_of([]) == []
  expect rows_of([2500]) == [3]
  expect rows_of([1499, 0, 2500, 7000]) == [1, 0, 3, 7]
}

test "otherwise the rows that are nearest to a half give way" {
  expect rows_of([1300, 2400, 3200]) == [1, 3, 3]
  expect rows_of([1700, 2600, 3800]) == [2, 2, 4]
}

test "of equal fractions the first goes up, and a whole number of tonnes never moves" {
  expect rows_of([2500, 2500]) == [3, 2]
  expect rows_of([0, 5000, 400, 400, 400, 400, 0]) == [0, 5, 1, 1, 0, 0, 0]
}

// Starts from each row's nearest tonne, and moves one row at a time until they add up.
fn slow_rows(volumes: [Int], density: Density) -> List<Int> {
  scale = 1000 * cubic_meter
  var rows = volumes.map(it => it.mul_div(density.units, scale, :half_up) else panic("it fits"))
  total = volumes.sum().mul_div(density.units, scale, :half_up) else panic("it fits")
  while rows.sum() != total {
    excesses = List.filled_by(rows.size, at => {
      (i128(rows[at]) * scale - i128(volumes[at]) * density.units, at)
    })

    if rows.sum() > total {
      rows[(excesses.max() else panic("there's a row")).1] -= 1
    } else {
      rows[(excesses.min() else panic("there's a row")).1] += 1
    }
  }

  rows
}

test "rows match a slow model, from a cubic millimeter to a large stope" (
  counts: List<u8>,
  density: Density,
) {
  for unit in [1, 1_000_000, 125_000_000, 333.pow(3), cubic_meter, 9999.pow(3)] {
    volumes = counts.map(count => unit * count)
    for each_density in [density, 2.5] {
      expect weigh_rows(volumes, each_density) == slow_rows(volumes, each_density)
    }
  }
}

test "overbreak is weighed as waste, and underbreak as ore" with scenarios {
  expected = """
    Stope slid: design.obj against scan.obj
    Grid: 8 x 20 x 15 voxels of 1000 mm, from (0.000, 0.000, 0.000)
    Density: ore 3.400 t/m3, waste 2.700 t/m3

    Class         Voxels         Volume mm3  Volume m3  Of design
    inside both    1,500  1,500,000,000,000      1,500      83.3%
    overbreak        600    600,000,000,000        600      33.3%
    underbreak       300    300,000,000,000        300      16.7%
    outside both       0                  0          0
    whole grid     2,400  2,400,000,000,000      2,400

    Level             Overbreak m3  Underbreak m3  Overbreak t  Underbreak t
    10.000 to 15.000           200            100          540           340
    5.000 to 10.000            200            100          540           340
    0.000 to 5.000             200            100          540           340
    total                      600            300        1,620         1,020

    Wall   Overbreak m3  Underbreak m3  Overbreak t  Underbreak t
    back              0             20            0            68
    floor             0             20            0            68
    north             0             13            0            44
    east            600              0        1,620             0
    south             0             13            0            44
    west              0            234            0           796
    total           600            300        1,620         1,020

    Thickest spot      Thickness m  Easting  Northing  Elevation
    overbreak, east          2.000    7.500     0.500      0.500
    underbreak, back         1.000    0.500     0.500     14.500
    underbreak, floor        1.000    0.500     0.500      0.500
    underbreak, north        1.000    0.500    19.500      1.500
    underbreak, south        1.000    0.500     0.500      1.500
    underbreak, west         1.000    0.500     1.500      1.500

    """
  with_tool(() => {
    write_file("slid/design.obj", as_obj(block([0, 0, 0], [6, 20, 15])))
    write_file("slid/scan.obj", as_obj(block([1, 0, 0], [8, 20, 15])))
    expect run_command("--voxel 1000 --density 3.4 --waste-density 2.7 slid")
      == CommandResult { stdout: expected }
  })
}

test "one density does for both and for every stope, and half a tonne goes up" with scenarios {
  expected = """
    Stope half: design.obj against scan.obj
    Grid: 8 x 1 x 1 voxels of 1000 mm, from (0.000, 0.000, 0.000)
    Density: ore 2.500 t/m3, waste 2.500 t/m3

    Class         Voxels     Volume mm3  Volume m3  Of design
    inside both        2  2,000,000,000          2      66.7%
    overbreak          5  5,000,000,000          5     166.7%
    underbreak         1  1,000,000,000          1      33.3%
    outside both       0              0          0
    whole grid         8  8,000,000,000          8

    Level           Overbreak m3  Underbreak m3  Overbreak t  Underbreak t
    0.000 to 5.000             5              1           13             3
    total                      5              1           13             3

    Wall   Overbreak m3  Underbreak m3  Overbreak t  Underbreak t
    back              0              1            0             3
    east              5              0           13             0
    total             5              1           13             3

    Thickest spot     Thickness m  Easting  Northing  Elevation
    overbreak, east         5.000    7.500     0.500      0.500
    underbreak, back        1.000    0.500     0.500      0.500

    Stope match: design.obj against scan.obj
    Grid: 2 x 2 x 2 voxels of 1000 mm, from (0.000, 0.000, 0.000)
    Density: ore 2.500 t/m3, waste 2.500 t/m3

    Class         Voxels     Volume mm3  Volume m3  Of design
    inside both        8  8,000,000,000          8     100.0%
    overbreak          0              0          0       0.0%
    underbreak         0              0          0       0.0%
    outside both       0              0          0
    whole grid         8  8,000,000,000          8

    Level           Overbreak m3  Underbreak m3  Overbreak t  Underbreak t
    0.000 to 5.000             0              0            0             0
    total                      0              0            0             0

    Wall   Overbreak m3  Underbreak m3  Overbreak t  Underbreak t
    total             0              0            0             0

    No thickest spots: the scan matches the design.

    """
  with_tool(() => {
    write_file("half/design.obj", as_obj(block([0, 0, 0], [3, 1, 1])))
    write_file("half/scan.obj", as_obj(block([1, 0, 0], [8, 1, 1])))
    write_file("match/design.obj", as_obj(cube(2000)))
    write_file("match/scan.obj", as_obj(cube(2000)))
    expect run_command("--voxel 1000 --density 2.5 half match")
      == CommandResult { stdout: expected }
  })
}

test "densities keep their three places" with scenarios {
  expected = """
    Stope tall: design.obj against scan.obj
    Grid: 8 x 7 x 14 voxels of 500 mm, from (0.000, 0.000, 0.000)
    Density: ore 4.121 t/m3, waste 2.625 t/m3

    Class         Voxels      Volume mm3  Volume m3  Of design
    inside both      588  73,500,000,000     73.500      87.5%
    overbreak         98  12,250,000,000     12.250      14.6%
    underbreak        84  10,500,000,000     10.500      12.5%
    outside both      14   1,750,000,000      1.750
    whole grid       784  98,000,000,000     98.000

    Level            Overbreak m3  Underbreak m3  Overbreak t  Underbreak t
    5.000 to 10.000         3.500          3.000            9            12
    0.000 to 5.000          8.750          7.500           23            31
    total                  12.250         10.500           32            43

    Wall   Overbreak m3  Underbreak m3  Overbreak t  Underbreak t
    back          0.000          0.750            0             3
    floor         0.000          0.750            0             3
    north        12.250          1.500           32             6
    south         0.000          1.500            0             6
    west          0.000          6.000            0            25
    total        12.250         10.500           32            43

    Thickest spot      Thickness m  Easting  Northing  Elevation
    overbreak, north         0.500    0.750     3.250      0.250
    underbreak, back         0.500    0.250     0.250      6.750
    underbreak, floor        0.500    0.250     0.250      0.250
    underbreak, north        0.500    0.250     2.750      0.750
    underbreak, south        0.500    0.250     0.250      0.750
    underbreak, west         0.500    0.250     0.750      0.750

    """
  with_tool(() => {
    write_file("tall/design.obj", as_obj(block([0, 0, 0], [4, 3, 7])))
    write_file("tall/scan.obj", as_obj(box(point(500, 0, 0), point(4000, 3500, 7000))))
    expect run_command("--voxel 500 --waste-density 2.625 --density 4.121 tall")
      == CommandResult { stdout: expected }
  })
}

test "levels and walls each add up, though rows of one volume then differ" with scenarios {
  expected = """
    Stope slot: design.obj against scan.obj
    Grid: 3 x 1 x 3 voxels of 1000 mm, from (0.000, 0.000, 0.000)
    Density: ore 3.400 t/m3, waste 2.500 t/m3

    Class         Voxels     Volume mm3  Volume m3  Of design
    inside both        3  3,000,000,000          3      50.0%
    overbreak          3  3,000,000,000          3      50.0%
    underbreak         3  3,000,000,000          3      50.0%
    outside both       0              0          0
    whole grid         9  9,000,000,000          9

    Level           Overbreak m3  Underbreak m3  Overbreak t  Underbreak t
    2.000 to 3.000             1              1            3             4
    1.000 to 2.000             1              1            3             3
    0.000 to 1.000             1              1            2             3
    total                      3              3            8            10

    Wall   Overbreak m3  Underbreak m3  Overbreak t  Underbreak t
    back              0              1            0             4
    floor             0              1            0             3
    north             0              1            0             3
    east              3              0            8             0
    total             3              3            8            10

    Thickest spot      Thickness m  Easting  Northing  Elevation
    overbreak, east          1.000    2.500     0.500      0.500
    underbreak, back         1.000    0.500     0.500      2.500
    underbreak, floor        1.000    0.500     0.500      0.500
    underbreak, north        1.000    0.500     0.500      1.500

    """
  with_tool(() => {
    write_file("slot/design.obj", as_obj(block([0, 0, 0], [2, 1, 3])))
    write_file("slot/scan.obj", as_obj(block([1, 0, 0], [3, 1, 3])))
    expect run_command("--voxel 1000 --level-height 1 --density 3.4 --waste-density 2.5 slot")
      == CommandResult { stdout: expected }
  })
}

test "the prior void's overbreak is waste, and what was open isn't weighed" with scenarios {
  expected = """
    Stope drive: design.obj against scan.obj, less prior.obj
    Grid: 70 x 5 x 5 voxels of 1000 mm, from (0.000, 0.000, 0.000)
    Density: ore 3.000 t/m3, waste 2.800 t/m3

    Class         Voxels         Volume mm3  Volume m3  Of design
    inside both      125    125,000,000,000        125     100.0%
    overbreak        217    217,000,000,000        217     173.6%
    underbreak         0                  0          0       0.0%
    outside both   1,408  1,408,000,000,000      1,408
    whole grid     1,750  1,750,000,000,000      1,750

    Already open  Voxels       Volume mm3  Volume m3
    inside both        0                0          0
    overbreak        576  576,000,000,000        576
    underbreak         0                0          0
    total            576  576,000,000,000        576

    Level           Overbreak m3  Underbreak m3  Overbreak t  Underbreak t
    0.000 to 5.000           217              0          608             0
    total                    217              0          608             0

    Wall        Overbreak m3  Underbreak m3  Overbreak t  Underbreak t
    east                  16              0           45             0
    prior void           201              0          563             0
    total                217              0          608             0

    Thickest spot          Thickness m  Easting  Northing  Elevation
    overbreak, east              1.000    5.500     3.500      0.500
    overbreak, prior void        1.000   30.500     3.500      0.500

    """
  near = box(point(5000, 0, 0), point(30_499, 3000, 3000))
  far = box(point(30_501, 0, 0), point(90_000, 3000, 3000))
  with_tool(() => {
    write_file("drive/design.obj", as_obj(cube(5000)))
    write_file("drive/scan.obj", as_obj(block([0, 0, 0], [6, 5, 5]) + block([6, 0, 0], [70, 4, 3])))
    write_file("drive/prior.obj", as_obj(near + far))
    expect run_command("--voxel 1000 --density 3 --waste-density 2.8 drive")
      == CommandResult { stdout: expected }
  })
}

test "the widest grid is weighed at the highest density and the lowest" with scenarios {
  expected = """
    Stope large: design.obj against scan.obj
    Grid: 2 x 2 x 1 voxels of 1000000 mm, from (0.000, 0.000, 0.000)
    Density: ore 25.000 t/m3, waste 0.001 t/m3

    Class         Voxels                 Volume mm3      Volume m3  Of design
    inside both        1  1,000,000,000,000,000,000  1,000,000,000      50.0%
    overbreak          1  1,000,000,000,000,000,000  1,000,000,000      50.0%
    underbreak         1  1,000,000,000,000,000,000  1,000,000,000      50.0%
    outside both       1  1,000,000,000,000,000,000  1,000,000,000
    whole grid         4  4,000,000,000,000,000,000  4,000,000,000

    Level               Overbreak m3  Underbreak m3  Overbreak t    Underbreak t
    0.000 to 1000.000  1,000,000,000  1,000,000,000    1,000,000  25,000,000,000
    total              1,000,000,000  1,000,000,000    1,000,000  25,000,000,000

    Wall    Overbreak m3  Underbreak m3  Overbreak t    Underbreak t
    back               0  1,000,000,000            0  25,000,000,000
    north  1,000,000,000              0    1,000,000               0
    total  1,000,000,000  1,000,000,000    1,000,000  25,000,000,000

    Thickest spot     Thickness m   Easting  Northing  Elevation
    overbreak, north     1000.000  1500.000  1500.000    500.000
    underbreak, back     1000.000   500.000   500.000    500.000

    """
  with_tool(() => {
    write_file("large/design.obj", as_obj(block([0, 0, 0], [2000, 1000, 1000])))
    write_file("large/scan.obj", as_obj(block([1000, 0, 0], [2000, 2000, 1000])))
    expect run_command(
      "--voxel 1000000 --level-height 1000 --density 25 --waste-density 0.001 large"
    ) == CommandResult { stdout: expected }
  })
}

fn expect_wrong_option(arguments: Str, message: Str) {
  result = run_command(arguments)
  expect result.exit_code == 2 and result.stdout == ""
  expect result.stderr.starts_with("stope-solid: {message}")
}

test "a density that's out of range or too fine is a wrong command line" with scenarios {
  value = each("0", "-2.7", "25.001", "2700", "0.0001", "2.7001", "2,7", "nan", "1e99", "")
  with_tool(() => {
    expect_wrong_option("--density={value} a", "--density ")
    expect_wrong_option("--density 2.7 --waste-density={value} a", "--waste-density ")
  })
}

test "the waste's density needs the ore's" with scenarios {
  with_tool(() => expect_wrong_option("--waste-density 2.7 a", "--waste-density needs --density"))
}

test "a density goes by its value, and not by how it's written" with scenarios {
  with_tool(() => {
    expect run_command("--voxel 500 --density 2.7000 a").stdout.contains("ore 2.700 t/m3")
  })
}
