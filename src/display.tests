import ./layout { Axis, VoxelSize }
import ./levels { Banding }
import ./model { Lumps }
import ./shapes { box, closed, cube, point, prism }
import ./stope { Stope }

fn one_voxel(voxel: VoxelSize) -> Layout {
  axis = Axis { start: 0, count: 1 }
  Layout { voxel, x: axis, y: axis, z: axis }
}

expect cubic_meters(one_voxel(100), 1_234_500) == "1,234.500"
expect cubic_meters(one_voxel(250), 1) == "0.015625"
expect cubic_meters(one_voxel(33), 1) == "0.000035937"
expect cubic_meters(one_voxel(2000), 3) == "24"
expect position(-1, 0, 7_654_321_987) == "(-0.001, 0.000, 7654321.987)"

type Side = Int where 1 <= it <= 2000

test "cubic meters are printed without rounding" (voxel: Side, voxels: u16) {
  expect read_volume(cubic_meters(one_voxel(voxel), voxels)) == voxel * voxel * voxel * voxels
}

// Reads cubic meters back, as cubic millimeters.
fn read_volume(cell: Str) -> Int {
  (whole, fraction) = cell.replace(",", "").cut('.')
  "{whole}{(fraction else "").pad_end(9, '0')}".to_int() else panic("it isn't a volume")
}

// Returns the cells under a table's heading. Columns have at least two spaces between them.
fn read_table(text: Str) -> List<List<Text>> {
  text.lines()[1..].map(
    line => line.split_text("  ").filter(cell => not cell.is_blank()).map(cell => "{cell.trim()}")
  )
}

fn expect_adds_up(text: Str, overbreak: Int, underbreak: Int) {
  rows = read_table(text).map(row => (read_volume(row[1]), read_volume(row[2])))
  parts = rows[..rows.size - 1]
  expect (parts.sum(row => row.0), parts.sum(row => row.1)) == (overbreak, underbreak)
  expect rows.last() == (overbreak, underbreak)
}

// Reads a report's text as a surveyor would, and checks it against the figures.
fn expect_prints_exactly(figures: Report) {
  [_, classes, levels, walls, spots] =
    report_text(figures).split_text("\n\n").list() else panic("a report has five parts")
  (side, counts) = (figures.layout.voxel, figures.counts)
  one = side * side * side
  voxels = [counts.inside_both, counts.overbreak, counts.underbreak, counts.outside_both]
  expect read_table(classes)
      .map(row => (row[1].replace(",", ""), row[2].replace(",", ""), read_volume(row[3])))
    == (copy voxels[..] + [voxels.sum()]).map(count => ("{count}", "{count * one}", count * one))
  expect_adds_up(levels, counts.overbreak * one, counts.underbreak * one)
  expect_adds_up(walls, counts.overbreak * one, counts.underbreak * one)
  expect read_table(spots)
      .map(row => row[1..].map(cell => cell.replace(".", "").to_int() else panic("no length")))
    == figures.thickest_spots().map(spot => copy [spot.thickness, spot.x, spot.y, spot.z][..])
}

fn measured(
  design: [mesh.Triangle],
  scan: [mesh.Triangle],
  voxel: Int,
  level_height: Int,
) -> Report {
  Report.of(Stope.open(closed(design), [closed(scan)], voxel), Banding {
    height: level_height,
    datum: 0,
  })
}

test "the printed figures are exact and add up, from the smallest voxel to the largest volume" (
  design: Lumps,
  scan: Lumps,
) {
  for voxel in [1, 30, 1000, 249_999] {
    planned = design.triangles(voxel) + cube(2 * voxel)
    expect_prints_exactly(measured(planned, scan.triangles(voxel), voxel, 2 * voxel))
  }
}

test "every level, wall and spot is printed, even if it has one voxel" {
  // A square and a diamond have all ten walls between them. The scan is too wide in one band, and
  // leaves the rest of the design but for a voxel over its back and one under its floor.
  diamond = [(-14, 0), (0, -14), (14, 0), (0, 14)]
  design = box(point(-10, -10, 0), point(10, 10, 30))
    + prism(diamond.map(((x, y)) => point(x, y, 0)), diamond.map(((x, y)) => point(x, y, 30)))
  scan = box(point(-16, -16, 10), point(16, 16, 15))
    + box(point(0, 0, 30), point(1, 1, 31))
    + box(point(0, 0, -1), point(1, 1, 0))
  figures = measured(design, scan, 1, 1)
  expect figures.levels.size == 32 and figures.thickest_spots().size == 20
  expect_prints_exactly(figures)
  expect_prints_exactly(measured(cube(2), cube(2) + box(point(2, 0, 0), point(3, 1, 1)), 1, 1))
}

test "what's already open follows the classes" {
  var stope = Stope.open(closed(cube(4)), [closed(box(point(1, 0, 0), point(6, 4, 4)))], 1)
  stope.take_out(closed(box(point(-9, 0, 0), point(9, 1, 1))))
  parts = report_text(Report.of(stope, Banding { height: 9, datum: 0 })).split_text("\n\n").list()
  expect parts.size == 6 and parts[2] == """
    Already open  Voxels  Volume mm3    Volume m3
    inside both        3           3  0.000000003
    overbreak          2           2  0.000000002
    underbreak         1           1  0.000000001
    total              6           6  0.000000006
    """
}

// Checks one column of tonnes against the volumes that are printed beside it.
fn expect_weighed(rows: [List<Text>], column: Int, density: Density) {
  tonne: i128 = 1_000_000_000_000
  figures = rows.map(row => row[column + 2].replace(",", "").to_int() else panic("no tonnes"))
  exact = rows.map(row => i128(read_volume(row[column])) * density.units)
  nearest = exact.map(micrograms => Int((2 * micrograms + tonne) / (2 * tonne)))
  total = rows.size - 1
  for at, figure in figures { expect (tonne * figure - exact[at]).abs() < tonne }
  expect figures[..total].sum() == figures[total] and figures[total] == nearest[total]
  if nearest[..total].sum() == nearest[total] { expect figures == nearest }
}

fn expect_adds_only_tonnes(figures: Report, densities: Densities) {
  plain = report_text(figures).split_text("\n\n").list()
  weighed = report_text(figures, densities).split_text("\n\n").list()
  expect weighed.size == plain.size
  expect weighed[0] == "{plain[0]}\nDensity: ore {densities.ore} t/m3, waste {densities.waste} t/m3"
  for at in 1..plain.size {
    if plain[at].starts_with("Level") or plain[at].starts_with("Wall") {
      rows = read_table(weighed[at])
      expect rows.map(row => copy row[..row.size - 2]) == read_table(plain[at])
      expect_weighed(rows, 1, densities.waste)
      expect_weighed(rows, 2, densities.ore)
    } else {
      expect weighed[at] == plain[at]
    }
  }
}

test "the printed tonnes add up, are each within a tonne, and change nothing else" (
  design: Lumps,
  scan: Lumps,
  prior: Lumps?,
  densities: Densities,
) {
  for voxel in [1, 333, 500, 1000, 222_221] {
    // The prior void doesn't reach the box, so some of the design is always left.
    planned = design.triangles(voxel) + box(point(4 * voxel, 0, 0), point(5 * voxel, voxel, voxel))
    var stope = Stope.open(closed(planned), [closed(scan.triangles(voxel))], voxel)
    if prior is some(lumps) { stope.take_out(closed(lumps.triangles(voxel))) }
    figures = Report.of(stope, Banding { height: voxel, datum: 0 })
    expect_adds_only_tonnes(figures, densities)
    expect_adds_only_tonnes(figures, Densities { ore: 2.5, waste: 1.4 })
  }
}

test "where the nearest tonnes wouldn't add up, the upper levels are the ones rounded up" {
  (design, scan) =
    (box(point(0, 0, 0), point(2000, 1000, 3000)), box(point(1000, 0, 0), point(3000, 1000, 3000)))
  expect level_table(measured(design, scan, 1000, 1000), Densities { ore: 3.4, waste: 2.5 }) == """
    Level           Overbreak m3  Underbreak m3  Overbreak t  Underbreak t
    2.000 to 3.000             1              1            3             4
    1.000 to 2.000             1              1            3             3
    0.000 to 1.000             1              1            2             3
    total                      3              3            8            10

    """
}
