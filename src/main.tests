// The report on a plain stope, and the refusal of a bad file or command line. The other subjects
// have files of their own, which run the command by tool.tests too.
import server/scenarios { CommandResult, run_command, write_file }
import ./shapes { as_binary_stl, as_obj, as_text_stl, block, box, cube, inside_out, point }
import ./tool { expect_refusal, planned, report_on_a, scanned, with_tool }

test "a stope's report" with scenarios {
  with_tool(() => {
    expect run_command("--voxel 500 a") == CommandResult { stdout: report_on_a }
  })
}

test "levels can be set to the mine's own" with scenarios {
  expected = """
    Level            Overbreak m3  Underbreak m3
    6.500 to 14.000         7.500         24.000
    -1.000 to 6.500        19.500          0.000
    total                  27.000         24.000
    """
  with_tool(() => {
    expect run_command("--level-height 7.5 --datum -1 a").stdout.contains(expected)
  })
}

test "a level's height and datum keep their millimeters" with scenarios {
  // The floors are a millimeter above the center of one layer, and at the center of another.
  expected = """
    Level            Overbreak m3  Underbreak m3
    7.750 to 15.249         4.500         24.000
    0.251 to 7.750         21.000          0.000
    -7.248 to 0.251         1.500          0.000
    """
  with_tool(() => {
    expect run_command("--voxel 500 --level-height 7.499 --datum 0.251 a").stdout.contains(expected)
  })
}

test "a perfect stope has no walls or spots to list" with scenarios {
  expected = """
    Wall   Overbreak m3  Underbreak m3
    total         0.000          0.000

    No thickest spots: the scan matches the design.

    """
  with_tool(() => {
    write_file("a/scan.stl", as_text_stl(planned()))
    expect run_command("a").stdout.ends_with(expected)
  })
}

test "the same scan twice changes only the list of files" with scenarios {
  with_tool(() => {
    write_file("a/Scan-again.STL", as_text_stl(scanned()))
    write_file("a/scan.mtl", "not a mesh")
    expect run_command("--voxel 500 a")
      == CommandResult { stdout: report_on_a.replace("scan.stl", "Scan-again.STL, scan.stl") }
  })
}

test "a void that's scanned in many slices has the report of the whole" with scenarios {
  slices = List.filled_by(9, at => box(point(0, 0, 1000 * at), point(4500, 6000, 1000 * at + 1000)))
  names = List.filled_by(8, at => "scan{at + 1}.obj")
  with_tool(() => {
    write_file("a/scan.stl", as_binary_stl(slices[0]))
    for at, name in names { write_file("a/{name}", as_obj(slices[at + 1])) }
    expect run_command("--voxel 500 a")
      == CommandResult { stdout: report_on_a.replace("scan.stl", "scan.stl, " + names.join(", ")) }
  })
}

test "triangles that face the wrong way don't change the report" with scenarios {
  var design = planned()
  design[6] = design[6].flipped()
  with_tool(() => {
    write_file("a/design.obj", as_obj(design))
    expect run_command("--voxel 500 a") == CommandResult { stdout: report_on_a }
  })
}

test "an odd voxel, below zero, with a wrong-way face and one scan in two formats" with scenarios {
  expected = """
    Stope odd: design.obj against scan1.obj, scan2.stl
    Grid: 10 x 9 x 10 voxels of 333 mm, from (-3.330, -2.331, -4.329)

    Class         Voxels      Volume mm3     Volume m3  Of design
    inside both      360  13,293,373,320  13.293373320      83.3%
    overbreak         64   2,363,266,368   2.363266368      14.8%
    underbreak        72   2,658,674,664   2.658674664      16.7%
    outside both     404  14,918,118,948  14.918118948
    whole grid       900  33,233,433,300  33.233433300

    Level             Overbreak m3  Underbreak m3
    -1.650 to -0.400   0.590816592    2.067858072
    -2.900 to -1.650   1.477041480    0.590816592
    -4.150 to -2.900   0.295408296    0.000000000
    -5.400 to -4.150   0.000000000    0.000000000
    total              2.363266368    2.658674664

    Wall   Overbreak m3  Underbreak m3
    back    0.000000000    1.550893554
    north   0.000000000    0.332334333
    east    2.363266368    0.000000000
    south   0.000000000    0.110778111
    west    0.000000000    0.664668666
    total   2.363266368    2.658674664

    Thickest spot      Thickness m  Easting  Northing  Elevation
    overbreak, east          0.667   -0.500    -1.832     -1.832
    underbreak, west         0.336   -2.831    -1.499     -2.165
    underbreak, south        0.335   -2.831    -1.832     -2.165
    underbreak, back         0.332   -2.831    -1.832     -1.166
    underbreak, north        0.167   -2.831     0.499     -2.165

    """
  var design = box(point(-3000, -2000, -4000), point(-1000, 500, -1000))
  design[6] = design[6].flipped()
  ends = [(-3200, -1000, -4000), (-2600, -300, -1200)].map(((west, east, z)) => {
    [point(west, -2000, z), point(east, -2000, z), point(east, 500, z), point(west, 500, z)]
  })

  scan = shapes.prism(ends[0], ends[1])
  colored =
    as_obj(scan).replace("\n", " 0.5 0.5 0.5\n").replace("-3 -2 -1 0.5 0.5 0.5", "-3/1 -2/1 -1/1")
  with_tool(() => {
    write_file("odd/design.obj", as_obj(design))
    write_file("odd/scan1.obj", colored)
    write_file("odd/scan2.stl", as_text_stl(inside_out(scan)))
    expect run_command("--voxel 333 --level-height 1.25 --datum -0.4 odd")
      == CommandResult { stdout: expected }
  })
}

test "each stope gets a grid of its own, and a bad one doesn't stop the rest" with scenarios {
  with_tool(() => {
    expect run_command("--voxel 500 x a a") == CommandResult {
      exit_code: 1,
      stdout: "{report_on_a}\n{report_on_a}",
      stderr: "stope-solid: x: no such file or folder\n",
    }
  })
}

test "stopes are refused in turn, each for its own reason, before a good one" with scenarios {
  stdout = """
    Stope good: design.obj against scan.obj
    Grid: 3 x 2 x 2 voxels of 1000 mm, from (0.000, 0.000, 0.000)

    Class         Voxels      Volume mm3  Volume m3  Of design
    inside both        8   8,000,000,000          8     100.0%
    overbreak          4   4,000,000,000          4      50.0%
    underbreak         0               0          0       0.0%
    outside both       0               0          0
    whole grid        12  12,000,000,000         12

    Level           Overbreak m3  Underbreak m3
    0.000 to 5.000             4              0
    total                      4              0

    Wall   Overbreak m3  Underbreak m3
    east              4              0
    total             4              0

    Thickest spot    Thickness m  Easting  Northing  Elevation
    overbreak, east        1.000    2.500     0.500      0.500

    """
  reasons = [
    "two: it needs one design*.obj or design*.stl, and has 2",
    "unscanned: it has no scan*.obj or scan*.stl",
    "holed: scan.obj: it isn't closed, along the edge (0.000, 2.000, 0.000) to (3.000, 0.000, 0.000)",
    "wide: its grid would be over 2 km across. Are the meshes in meters, on one mine grid?",
    "small: its design holds no voxel's center. Try a smaller --voxel",
    "quads: scan.obj: line 1: a face must be a triangle",
  ]
  stopes = ["two", "unscanned", "holed", "wide", "small", "quads", "good"]
  scan = block([0, 0, 0], [3, 2, 2])
  with_tool(() => {
    for name in stopes {
      write_file("{name}/design.obj", as_obj(cube(2000)))
      if name != "unscanned" { write_file("{name}/scan.obj", as_obj(scan)) }
    }

    write_file("two/design2.obj", as_obj(cube(2000)))
    write_file("holed/scan.obj", as_obj(scan[1..]))
    write_file("wide/scan.obj", as_obj(box(point(1_999_000, 0, 0), point(2_000_001, 1000, 1000))))
    write_file("small/design.obj", as_obj(box(point(0, 0, 0), point(400, 2000, 2000))))
    write_file("quads/scan.obj", "f 1 2 3 4\n")
    stderr = reasons.map(reason => "stope-solid: {reason}\n").join("")
    expect run_command("--voxel 1000 " + stopes.join(" "))
      == CommandResult { exit_code: 1, stdout, stderr }
  })
}

test "one bad scan refuses its stope" with scenarios {
  with_tool(() => {
    write_file("a/scan2.obj", as_obj(cube(1000)[1..]))
    expect_refusal(
      "a",
      "a: scan2.obj: it isn't closed, along the edge (0.000, 1.000, 0.000) to (1.000, 0.000, 0.000)",
    )
    write_file("a/scan2.obj", "")
    expect_refusal("a", "a: scan2.obj: it has no triangles")
    write_file("a/scan2.obj", "\nf 1 2 3 4")
    expect_refusal("a", "a: scan2.obj: line 2: a face must be a triangle")
  })
}

test "a scan that's cut short or can't be read isn't passed over" with scenarios {
  with_tool(() => {
    write_file("a/scan of the north drive, 2027-01-07.stl", as_binary_stl(cube(1000))[..600])
    expect_refusal("a", "a: scan of the north drive, 2027-01-07.stl: this isn't a whole STL file")
    write_file("b/design.obj", as_obj(planned()))
    write_file("b/scan.obj/notes.txt", "")
    expect_refusal("b", "b: scan.obj: it's a folder")
  })
}

test "a grid that's too coarse, too fine or too wide is refused" with scenarios {
  with_tool(() => {
    expect_refusal("--voxel 9000 a", "a: its design holds no voxel's center. Try a smaller --voxel")
    write_file("a/scan2.obj", as_obj(cube(2_000_000)))
    expect_refusal("--voxel 1 a", "a: its grid doesn't fit in memory. Try a larger --voxel")
    write_file("a/scan2.obj", as_obj(cube(2_000_001)))
    expect_refusal(
      "a",
      "a: its grid would be over 2 km across. Are the meshes in meters, on one mine grid?",
    )
  })
}

test "a wrong command line exits with 2" with scenarios {
  arguments = each("", "--voxel 0 a", "--voxel 0.1 a", "--level-height 0 a", "--datum 0.0001 a")
  with_tool(() => { expect run_command(arguments).exit_code == 2 })
}

test "binary STL at UTM coordinates is refused, and text STL is measured" with scenarios {
  low = point(512_345_300, 7_012_345_200, 940_000)
  perfect = box(low, point(low.x + 6000, low.y + 20_000, low.z + 25_000))
  (name, other) = each(("scan.stl", "design.obj"), ("design.stl", "scan.obj"))
  with_tool(() => {
    write_file("b/{other}", as_obj(perfect))
    write_file("b/{name}", as_binary_stl(perfect))
    expect_refusal(
      "b",
      "b: {name}: binary STL loses detail more than 100,000 m from zero. "
        + "Export it again as OBJ or text STL",
    )
    write_file("b/{name}", as_text_stl(perfect))
    expect run_command("b").stdout.ends_with("the scan matches the design.\n")
  })
}
