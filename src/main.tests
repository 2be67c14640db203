// The report on a plain stope, and the refusal of a bad file or command line. The other subjects
// have files of their own, which run the command by tool.tests too.
import server/scenarios { CommandResult, run_command, write_file }
import ./shapes { as_binary_stl, as_obj, as_text_stl, box, cube, point }
import ./tool { expect_refusal, planned, report_on_a, scanned, with_tool }

test "a stope's report" with scenarios {
  with_tool(() => {
    expect run_command("--voxel 500 a") == CommandResult { stdout: report_on_a }
  })
}

test "levels can be set to the mine's own" with scenarios {
  expected = """
    Level            Overbreak m3  Underbreak m3
    6.500 to 14.000         7.500         24.000
    -1.000 to 6.500        19.500          0.000
    total                  27.000         24.000
    """
  with_tool(() => {
    expect run_command("--level-height 7.5 --datum -1 a").stdout.contains(expected)
  })
}

test "a level's height and datum keep their millimeters" with scenarios {
  // The floors are a millimeter above the center of one layer, and at the center of another.
  expected = """
    Level            Overbreak m3  Underbreak m3
    7.750 to 15.249         4.500         24.000
    0.251 to 7.750         21.000          0.000
    -7.248 to 0.251         1.500          0.000
    """
  with_tool(() => {
    expect run_command("--voxel 500 --level-height 7.499 --datum 0.251 a").stdout.contains(expected)
  })
}

test "a perfect stope has no walls or spots to list" with scenarios {
  expected = """
    Wall   Overbreak m3  Underbreak m3
    total         0.000          0.000

    No thickest spots: the scan matches the design.

    """
  with_tool(() => {
    write_file("a/scan.stl", as_text_stl(planned()))
    expect run_command("a").stdout.ends_with(expected)
  })
}

test "the same scan twice changes only the list of files" with scenarios {
  with_tool(() => {
    write_file("a/Scan-again.STL", as_text_stl(scanned()))
    write_file("a/scan.mtl", "not a mesh")
    expect run_command("--voxel 500 a")
      == CommandResult { stdout: report_on_a.replace("scan.stl", "Scan-again.STL, scan.stl") }
  })
}

test "a void that's scanned in many slices has the report of the whole" with scenarios {
  slices = List.filled_by(9, at => box(point(0, 0, 1000 * at), point(4500, 6000, 1000 * at + 1000)))
  names = List.filled_by(8, at => "scan{at + 1}.obj")
  with_tool(() => {
    write_file("a/scan.stl", as_binary_stl(slices[0]))
    for at, name in names { write_file("a/{name}", as_obj(slices[at + 1])) }
    expect run_command("--voxel 500 a")
      == CommandResult { stdout: report_on_a.replace("scan.stl", "scan.stl, " + names.join(", ")) }
  })
}

test "triangles that face the wrong way don't change the report" with scenarios {
  var design = planned()
  design[6] = design[6].flipped()
  with_tool(() => {
    write_file("a/design.obj", as_obj(design))
    expect run_command("--voxel 500 a") == CommandResult { stdout: report_on_a }
  })
}

test "each stope gets a grid of its own, and a bad one doesn't stop the rest" with scenarios {
  with_tool(() => {
    expect run_command("--voxel 500 x a a") == CommandResult {
      exit_code: 1,
      stdout: "{report_on_a}\n{report_on_a}",
      stderr: "stope-solid: x: no such file or folder\n",
    }
  })
}

test "one bad scan refuses its stope" with scenarios {
  with_tool(() => {
    write_file("a/scan2.obj", as_obj(cube(1000)[1..]))
    expect_refusal(
      "a",
      "a: scan2.obj: it isn't closed, along the edge (0.000, 1.000, 0.000) to (1.000, 0.000, 0.000)",
    )
    write_file("a/scan2.obj", "")
    expect_refusal("a", "a: scan2.obj: it has no triangles")
    write_file("a/scan2.obj", "\nf 1 2 3 4")
    expect_refusal("a", "a: scan2.obj: line 2: a face must be a triangle")
  })
}

test "a scan that's cut short or can't be read isn't passed over" with scenarios {
  with_tool(() => {
    write_file("a/scan of the north drive, 2027-01-07.stl", as_binary_stl(cube(1000))[..600])
    expect_refusal("a", "a: scan of the north drive, 2027-01-07.stl: this isn't a whole STL file")
    write_file("b/design.obj", as_obj(planned()))
    write_file("b/scan.obj/notes.txt", "")
    expect_refusal("b", "b: scan.obj: it's a folder")
  })
}

test "a grid that's too coarse, too fine or too wide is refused" with scenarios {
  with_tool(() => {
    expect_refusal("--voxel 9000 a", "a: its design holds no voxel's center. Try a smaller --voxel")
    write_file("a/scan2.obj", as_obj(cube(2_000_000)))
    expect_refusal("--voxel 1 a", "a: its grid doesn't fit in memory. Try a larger --voxel")
    write_file("a/scan2.obj", as_obj(cube(2_000_001)))
    expect_refusal(
      "a",
      "a: its grid would be over 2 km across. Are the meshes in meters, on one mine grid?",
    )
  })
}

test "a wrong command line exits with 2" with scenarios {
  arguments = each("", "--voxel 0 a", "--voxel 0.1 a", "--level-height 0 a", "--datum 0.0001 a")
  with_tool(() => { expect run_command(arguments).exit_code == 2 })
}

test "binary STL at UTM coordinates is refused, and text STL is measured" with scenarios {
  low = point(512_345_300, 7_012_345_200, 940_000)
  perfect = box(low, point(low.x + 6000, low.y + 20_000, low.z + 25_000))
  (name, other) = each(("scan.stl", "design.obj"), ("design.stl", "scan.obj"))
  with_tool(() => {
    write_file("b/{other}", as_obj(perfect))
    write_file("b/{name}", as_binary_stl(perfect))
    expect_refusal(
      "b",
      "b: {name}: binary STL loses detail more than 100,000 m from zero. "
        + "Export it again as OBJ or text STL",
    )
    write_file("b/{name}", as_text_stl(perfect))
    expect run_command("b").stdout.ends_with("the scan matches the design.\n")
  })
}
