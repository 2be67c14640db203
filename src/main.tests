// These tests run the real main, and the real C module, on a simulated machine.
import server/scenarios { CommandResult, run_command, write_file }
import ./shapes {
  as_binary_stl, as_obj, as_text_stl, block, box, cracked_lifts, cube, inside_out, interleaved,
  point,
}
import ./tool { expect_refusal, planned, report_on_a, run_on, scanned, with_tool }

test "a stope's report" with scenarios {
  with_tool(() => {
    expect run_command("--voxel 500 a") == CommandResult { stdout: report_on_a }
  })
}

test "levels can be set to the mine's own" with scenarios {
  expected = """
    Level            Overbreak m3  Underbreak m3
    6.500 to 14.000         7.500         24.000
    -1.000 to 6.500        19.500          0.000
    total                  27.000         24.000
    """
  with_tool(() => {
    expect run_command("--level-height 7.5 --datum -1 a").stdout.contains(expected)
  })
}

test "a level's height and datum keep their millimeters" with scenarios {
  // The floors are a millimeter above the center of one layer, and at the center of another.
  expected = """
    Level            Overbreak m3  Underbreak m3
    7.750 to 15.249         4.500         24.000
    0.251 to 7.750         21.000          0.000
    -7.248 to 0.251         1.500          0.000
    """
  with_tool(() => {
    expect run_command("--voxel 500 --level-height 7.499 --datum 0.251 a").stdout.contains(expected)
  })
}

test "a perfect stope has no walls or spots to list" with scenarios {
  expected = """
    Wall   Overbreak m3  Underbreak m3
    total         0.000          0.000

    No thickest spots: the scan matches the design.

    """
  with_tool(() => {
    write_file("a/scan.stl", as_text_stl(planned()))
    expect run_command("a").stdout.ends_with(expected)
  })
}

test "the same scan twice changes only the list of files" with scenarios {
  with_tool(() => {
    write_file("a/Scan-again.STL", as_text_stl(scanned()))
    write_file("a/scan.mtl", "not a mesh")
    expect run_command("--voxel 500 a")
      == CommandResult { stdout: report_on_a.replace("scan.stl", "Scan-again.STL, scan.stl") }
  })
}

test "a void that's scanned in many slices has the report of the whole" with scenarios {
  slices = List.filled_by(9, at => box(point(0, 0, 1000 * at), point(4500, 6000, 1000 * at + 1000)))
  names = List.filled_by(8, at => "scan{at + 1}.obj")
  with_tool(() => {
    write_file("a/scan.stl", as_binary_stl(slices[0]))
    for at, name in names { write_file("a/{name}", as_obj(slices[at + 1])) }
    expect run_command("--voxel 500 a")
      == CommandResult { stdout: report_on_a.replace("scan.stl", "scan.stl, " + names.join(", ")) }
  })
}

test "triangles that face the wrong way don't change the report" with scenarios {
  var design = planned()
  design[6] = design[6].flipped()
  with_tool(() => {
    write_file("a/design.obj", as_obj(design))
    expect run_command("--voxel 500 a") == CommandResult { stdout: report_on_a }
  })
}

test "each stope gets a grid of its own, and a bad one doesn't stop the rest" with scenarios {
  with_tool(() => {
    expect run_command("--voxel 500 x a a") == CommandResult {
      exit_code: 1,
      stdout: "{report_on_a}\n{report_on_a}",
      stderr: "stope-solid: x: no such file or folder\n",
    }
  })
}

test "a folder needs one design and a scan" with scenarios {
  with_tool(() => {
    write_file("a/design2.obj", as_obj(planned()))
    expect_refusal("a", "a: it needs one design*.obj or design*.stl, and has 2")
    write_file("b/design.obj", as_obj(planned()))
    expect_refusal("b", "b: it has no scan*.obj or scan*.stl")
  })
}

test "one bad scan refuses its stope" with scenarios {
  with_tool(() => {
    write_file("a/scan2.obj", as_obj(cube(1000)[1..]))
    expect_refusal(
      "a",
      "a: scan2.obj: it isn't closed, along the edge (0.000, 1.000, 0.000) to (1.000, 0.000, 0.000)",
    )
    write_file("a/scan2.obj", "")
    expect_refusal("a", "a: scan2.obj: it has no triangles")
    write_file("a/scan2.obj", "\nf 1 2 3 4")
    expect_refusal("a", "a: scan2.obj: line 2: a face must be a triangle")
  })
}

test "a scan that's cut short or can't be read isn't passed over" with scenarios {
  with_tool(() => {
    write_file("a/scan of the north drive, 2027-01-07.stl", as_binary_stl(cube(1000))[..600])
    expect_refusal("a", "a: scan of the north drive, 2027-01-07.stl: this isn't a whole STL file")
    write_file("b/design.obj", as_obj(planned()))
    write_file("b/scan.obj/notes.txt", "")
    expect_refusal("b", "b: scan.obj: it's a folder")
  })
}

test "a grid that's too coarse, too fine or too wide is refused" with scenarios {
  with_tool(() => {
    expect_refusal("--voxel 9000 a", "a: its design holds no voxel's center. Try a smaller --voxel")
    write_file("a/scan2.obj", as_obj(cube(2_000_000)))
    expect_refusal("--voxel 1 a", "a: its grid doesn't fit in memory. Try a larger --voxel")
    write_file("a/scan2.obj", as_obj(cube(2_000_001)))
    expect_refusal(
      "a",
      "a: its grid would be over 2 km across. Are the meshes in meters, on one mine grid?",
    )
  })
}

test "a wrong command line exits with 2" with scenarios {
  arguments = each("", "--voxel 0 a", "--voxel 0.1 a", "--level-height 0 a", "--datum 0.0001 a")
  with_tool(() => { expect run_command(arguments).exit_code == 2 })
}

test "binary STL at UTM coordinates is refused, and text STL is measured" with scenarios {
  low = point(512_345_300, 7_012_345_200, 940_000)
  perfect = box(low, point(low.x + 6000, low.y + 20_000, low.z + 25_000))
  (name, other) = each(("scan.stl", "design.obj"), ("design.stl", "scan.obj"))
  with_tool(() => {
    write_file("b/{other}", as_obj(perfect))
    write_file("b/{name}", as_binary_stl(perfect))
    expect_refusal(
      "b",
      "b: {name}: binary STL loses detail more than 100,000 m from zero. "
        + "Export it again as OBJ or text STL",
    )
    write_file("b/{name}", as_text_stl(perfect))
    expect run_command("b").stdout.ends_with("the scan matches the design.\n")
  })
}

const unconverted = "a scan in this format can't be read. Convert it to OBJ or STL"

test "a scan in another format stops its stope until it's converted" with scenarios {
  with_tool(() => {
    write_file("a/Scan2.PLY", "ply\n")
    expect_refusal("a", "a: Scan2.PLY: {unconverted}")
    write_file("a/scan2.obj", as_obj(scanned()))
    write_file("a/SCAN.dxf", "0\nEOF\n")
    expect run_command("--voxel 500 a")
      == CommandResult { stdout: report_on_a.replace("scan.stl", "scan.stl, scan2.obj") }

    write_file("b/design.obj", as_obj(planned()))
    write_file("b/scan.00t", "")
    write_file("b/scan.dtm", "")
    expect_refusal("b", "b: scan.00t, scan.dtm: {unconverted}")
  })
}

table Stem | text: Str {
  plain    | "scan"
  numbered | "scan2"
  dotted   | "scan2.ply"
  accented | "scan öst"
  other    | "old scan"
}

table Extension | text: Str | is_read: Bool | is_mesh: Bool {
  obj           | "obj"     | true          | true
  stl           | "stl"     | true          | true
  ply           | "ply"     | false         | true
  dxf           | "dxf"     | false         | true
  dwg           | "dwg"     | false         | true
  dtm           | "dtm"     | false         | true
  vulcan        | "00t"     | false         | true
  mtl           | "mtl"     | false         | false
  backup        | "dxf.bak" | false         | false
}

data FileName { stem: Stem, extension: Extension, has_capitals: Bool }

fn FileName.text(self) -> Text {
  name = "{@stem.text}.{@extension.text}"
  if @has_capitals { name.upper_ascii().replace("ö", "Ö") } else { name }
}

test "a stope is reported just when each of its scans, or a copy of it, is in the report" (
  files: [FileName; 4],
) with scenarios {
  scans = files.filter(file => file.stem != :other and file.extension.is_mesh)
  unread = scans.filter(scan => not scans.any(it => it.stem == scan.stem and it.extension.is_read))
  with_tool(() => {
    write_file("b/design.obj", as_obj(planned()))
    write_file("b/scan0.obj", as_obj(scanned()))
    for file in files {
      mesh_text = if file.extension == :obj { as_obj(scanned()) } else { as_text_stl(scanned()) }
      write_file("b/{file.text()}", mesh_text)
    }

    result = run_command("--voxel 1000 b")
    if unread.is_empty() {
      expect result.exit_code == 0
      expect scans.all(scan => not scan.extension.is_read or result.stdout.contains(scan.text()))
    } else {
      expect result.exit_code == 1 and result.stdout == ""
      expect unread.all(scan => result.stderr.contains(scan.text()))
    }
  })
}

test "a design in two lifts has the report of one box" with scenarios {
  scan = block([2, 0, 0], [6, 20, 20])
  with_tool(() => {
    result = run_on(block([0, 0, 0], [6, 20, 10]) + block([0, 0, 10], [6, 20, 20]), scan, 500)
    expect result.stdout.contains("back          0.000         47.500")
    expect result == run_on(block([0, 0, 0], [6, 20, 20]), scan, 500)
  })
}

test "a lift that's inside out has its walls' true names, even if it can't be told apart"
    with scenarios {
  (lower, upper) = (block([0, 0, 0], [6, 6, 6]), block([0, 0, 6], [6, 6, 10]))
  scan = block([2, 0, 0], [8, 6, 10])
  with_tool(() => {
    expect run_on(interleaved(lower, inside_out(upper)), scan, 1000)
      == run_on(block([0, 0, 0], [6, 6, 10]), scan, 1000)
  })
}

test "only the open part of a step is a wall, whether its solids touch or overlap" with scenarios {
  expected = """
    Wall   Overbreak m3  Underbreak m3
    back             40             62
    floor             0             96
    north             0             40
    east              0             70
    south             0             32
    west              0            100
    total            40            400

    Thickest spot      Thickness m  Easting  Northing  Elevation
    overbreak, back          1.000    4.500     0.500      4.500
    underbreak, back         2.621    2.500     2.500      2.500
    underbreak, east         2.081    2.500     2.500      3.500
    """
  upper =
    each(block([0, 0, 4], [4, 10, 10]), block([0, 0, 1], [4, 10, 10]) + block([1, 4, 2], [3, 6, 9]))
  with_tool(() => {
    result = run_on(block([0, 0, 0], [8, 10, 4]) + upper, block([3, 0, 1], [8, 10, 5]), 1000)
    expect result.stdout.contains(expected)
  })
}

test "a crack that rounding left between two leaning lifts draws no underbreak" with scenarios {
  expected = """
    Wall   Overbreak m3  Underbreak m3
    floor             0             22
    north             0             12
    east            144              0
    south             0             12
    west              0             98
    total           144            144

    Thickest spot      Thickness m  Easting  Northing  Elevation
    overbreak, east          2.794    8.500     0.500      0.500
    underbreak, west         2.291    2.500     5.500      2.500
    underbreak, floor        2.000    2.500     1.500      1.500
    underbreak, north        2.000    2.500     6.500      2.500
    underbreak, south        2.000    2.500     1.500      2.500

    """
  plan = [(0, 0), (6000, 0), (6000, 8000), (0, 8000)]
  (floor, back) =
    (plan.map(((x, y)) => point(x, y, 0)), plan.map(((x, y)) => point(x + 2600, y, 10_000)))

  // The join isn't quite flat, and each lift cuts it along its own diagonal.
  join = [
    point(1300, 0, 5000),
    point(7300, 0, 5001),
    point(7300, 8000, 5000),
    point(1300, 8000, 5001),
  ]
  upper = shapes.prism(join, back)
  with_tool(() => {
    result = run_on(shapes.prism(floor, join) + upper, block([3, 0, 0], [9, 8, 10]), 1000)
    expect result.stdout.ends_with(expected)
  })
}

test "a gap of up to 2 mm is a crack, and a wider one has walls" with scenarios {
  (gap, scan) = (each(1, 2, 3), block([2, 0, 0], [6, 8, 10]))
  with_tool(() => {
    whole = run_on(block([0, 0, 0], [6, 8, 10]), scan, 500)
    expect (run_on(cracked_lifts(5000, 5000 + gap), scan, 500) == whole) == (gap <= 2)
  })
}

test "voxels in a crack are still overbreak, but make no thick spot and move none" with scenarios {
  expected = """
    Thickest spot    Thickness m  Easting  Northing  Elevation
    overbreak, east        0.500    6.250     0.250      0.250
    overbreak, back        0.251    0.250     0.250      5.250

    """
  with_tool(() => {
    result = run_on(cracked_lifts(5249, 5251), box(point(0, 0, 0), point(6500, 8000, 10_000)), 500)
    expect result.stdout.contains("inside both    3,648")
    expect result.stdout.ends_with(expected)
  })
}

test "a crack leaves a finely divided raise its walls" with scenarios {
  expected = """
    Wall       Overbreak m3  Underbreak m3
    north             0.080          0.000
    northeast         0.120          0.000
    east              0.080          0.000
    southeast         0.120          0.000
    south             0.160          0.000
    southwest         0.120          0.000
    west              0.160          0.000
    northwest         0.120          0.000
    total             0.960          0.000

    Thickest spot         Thickness m  Easting  Northing  Elevation
    overbreak, southwest        0.196   -0.250    -0.150      0.050
    overbreak, northwest        0.189   -0.250     0.150      0.050
    overbreak, southeast        0.181    0.150    -0.250      0.050
    overbreak, northeast        0.169    0.150     0.250      0.050
    overbreak, west             0.159   -0.250    -0.050      0.050
    overbreak, south            0.154   -0.050    -0.250      0.050
    overbreak, north            0.141   -0.050     0.250      0.050
    overbreak, east             0.133    0.250    -0.050      0.050

    """
  plan = shapes.circle((13, 7), 160, 120)
  design = shapes.tube(plan, [0, 2000]) + shapes.tube(plan, [2001, 4000])
  scan = shapes.tube(shapes.circle((13, 7), 330, 12), [0, 4000])
  with_tool(() => { expect run_on(design, scan, 100).stdout.ends_with(expected) })
}
