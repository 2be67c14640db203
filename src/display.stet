// Writes a report for people to read. Lengths and volumes get as many places as make them exact.
import unicode
import ./layout { Layout }
import ./mesh { Meters }
import ./report { AlreadyOpen, Report }
import ./tonnes { Densities, Density }
import ./walls { Wall }

pub fn report_text(report: Report, densities: Densities? = none) -> Text {
  layout = report.layout
  grid = "{layout.x.count} x {layout.y.count} x {layout.z.count} voxels of {layout.voxel} mm"
  origin = position(layout.x.start, layout.y.start, layout.z.start)
  var heading = "Grid: {grid}, from {origin}\n"
  if densities is some(rock) {
    heading += "Density: ore {rock.ore} t/m3, waste {rock.waste} t/m3\n"
  }

  var parts: List<Text> = [heading, class_table(report)]
  if report.already_open is some(open) { parts.push(open_table(layout, open)) }
  parts += [level_table(report, densities), wall_table(report, densities), spot_table(report)]
  parts.join("\n")
}

fn class_table(report: Report) -> Text {
  (layout, counts) = (report.layout, report.counts)
  designed = counts.inside_both + counts.underbreak
  format_table([
    ["Class", "Voxels", "Volume mm3", "Volume m3", "Of design"],
    class_row(layout, "inside both", counts.inside_both) + [percent(counts.inside_both, designed)],
    class_row(layout, "overbreak", counts.overbreak) + [percent(counts.overbreak, designed)],
    class_row(layout, "underbreak", counts.underbreak) + [percent(counts.underbreak, designed)],
    class_row(layout, "outside both", counts.outside_both),
    class_row(layout, "whole grid", layout.size()),
  ])
}

fn open_table(layout: Layout, open: AlreadyOpen) -> Text {
  format_table([
    ["Already open", "Voxels", "Volume mm3", "Volume m3"],
    class_row(layout, "inside both", open.inside_both),
    class_row(layout, "overbreak", open.overbreak),
    class_row(layout, "underbreak", open.underbreak),
    class_row(layout, "total", open.inside_both + open.overbreak + open.underbreak),
  ])
}

fn class_row(layout: Layout, name: Str, voxels: Int) -> List<Text> {
  [name, voxels.with_commas(), layout.volume(voxels).with_commas(), cubic_meters(layout, voxels)]
}

// A level or a wall, with its counts of voxels.
data BreakageRow { name: Text, overbreak: Int, underbreak: Int }

// The top level comes first, as on a section drawing.
fn level_table(report: Report, densities: Densities?) -> Text {
  rows = report.levels.entry_list().sorted_by(entry => -entry.key).map(entry => BreakageRow {
    name: "{meters(entry.key)} to {meters(entry.key + report.banding.height)}",
    overbreak: entry.value.overbreak,
    underbreak: entry.value.underbreak,
  })

  breakage_table(report, "Level", rows, densities)
}

fn wall_table(report: Report, densities: Densities?) -> Text {
  var rows = List<BreakageRow>()
  for at, patches in report.walls {
    (overbreak, underbreak) = (patches.overbreak.voxels, patches.underbreak.voxels)
    if overbreak == 0 and underbreak == 0 { continue }
    rows.push(BreakageRow { name: Wall.all[at].label(), overbreak, underbreak })
  }

  breakage_table(report, "Wall", rows, densities)
}

fn breakage_table(report: Report, title: Str, rows: [BreakageRow], densities: Densities?) -> Text {
  (layout, counts) = (report.layout, report.counts)
  var lines: List<List<Text>> = [[title, "Overbreak m3", "Underbreak m3"]]
  for row in rows {
    lines.push(volume_row(layout, row.name, row.overbreak, row.underbreak))
  }

  lines.push(volume_row(layout, "total", counts.overbreak, counts.underbreak))
  if densities is some(rock) {
    waste = tonnes_column(layout, rows.map(row => row.overbreak), counts.overbreak, rock.waste)
    ore = tonnes_column(layout, rows.map(row => row.underbreak), counts.underbreak, rock.ore)
    lines[0] += ["Overbreak t", "Underbreak t"]
    for at in 0..=rows.size { lines[at + 1] += [waste[at], ore[at]] }
  }

  format_table(lines)
}

fn volume_row(layout: Layout, name: Str, overbreak: Int, underbreak: Int) -> List<Text> {
  [name, cubic_meters(layout, overbreak), cubic_meters(layout, underbreak)]
}

// Has a cell for each row's count of voxels, and then one for their total.
fn tonnes_column(layout: Layout, rows: [Int], total: Int, density: Density) -> List<Text> {
  parts = tonnes.weigh_rows(rows.map(voxels => layout.volume(voxels)), density)
  (parts + [tonnes.weigh(layout.volume(total), density)]).map(figure => figure.with_commas())
}

fn spot_table(report: Report) -> Text {
  spots = report.thickest_spots()
  if spots.is_empty() { return "No thickest spots: the scan matches the design.\n" }
  var rows: List<List<Text>> = [
    ["Thickest spot", "Thickness m", "Easting", "Northing", "Elevation"],
  ]
  for spot in spots {
    lengths = [spot.thickness, spot.x, spot.y, spot.z].map(meters)
    rows.push(["{spot.kind.name}, {spot.wall.label()}"] + lengths)
  }

  format_table(rows)
}

// The first column names the row, and the others hold numbers.
fn format_table(rows: [List<Text>]) -> Text {
  unicode.format_table(rows, List.filled_by(rows[0].size, at => if at == 0 {
    :left
  } else {
    :right
  }))
}

// Every volume on a grid is a multiple of one voxel's, so they all need the same number of places.
fn cubic_meters(layout: Layout, voxels: Int) -> Text {
  var places = 9
  while places > 0 and layout.volume(1) % 10.pow(10 - places) == 0 { places -= 1 }
  volume = layout.volume(voxels)
  whole = (volume / 1_000_000_000).with_commas()
  if places == 0 { return whole }
  "{whole}.{(volume % 1_000_000_000).zero_pad(9).first_bytes(places)}"
}

fn percent(part: Int, whole: Int) -> Text { "{(100.0 * F64(part) / F64(whole)).to_fixed(1)}%" }

fn meters(millimeters: Int) -> Text { Meters.units(millimeters).text() }

pub fn position(x: Int, y: Int, z: Int) -> Text { "({meters(x)}, {meters(y)}, {meters(z)})" }
