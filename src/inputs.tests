// Which of a folder's files make up its stope. These tests run the whole command.
import server/scenarios { CommandResult, run_command, write_file }
import ./shapes { as_obj, as_text_stl }
import ./tool { expect_refusal, planned, report_on_a, scanned, with_tool }

test "a folder needs one design and a scan" with scenarios {
  with_tool(() => {
    write_file("a/design2.obj", as_obj(planned()))
    expect_refusal("a", "a: it needs one design*.obj or design*.stl, and has 2")
    write_file("b/design.obj", as_obj(planned()))
    expect_refusal("b", "b: it has no scan*.obj or scan*.stl")
  })
}

const unconverted = "a scan in this format can't be read. Convert it to OBJ or STL"

test "a scan in another format stops its stope until it's converted" with scenarios {
  with_tool(() => {
    write_file("a/Scan2.PLY", "ply\n")
    expect_refusal("a", "a: Scan2.PLY: {unconverted}")
    write_file("a/scan2.obj", as_obj(scanned()))
    write_file("a/SCAN.dxf", "0\nEOF\n")
    expect run_command("--voxel 500 a")
      == CommandResult { stdout: report_on_a.replace("scan.stl", "scan.stl, scan2.obj") }

    write_file("b/design.obj", as_obj(planned()))
    write_file("b/scan.00t", "")
    write_file("b/scan.dtm", "")
    expect_refusal("b", "b: scan.00t, scan.dtm: {unconverted}")
  })
}

table Stem | text: Str {
  plain    | "scan"
  numbered | "scan2"
  dotted   | "scan2.ply"
  accented | "scan öst"
  other    | "old scan"
}

table Extension | text: Str | is_read: Bool | is_mesh: Bool {
  obj           | "obj"     | true          | true
  stl           | "stl"     | true          | true
  ply           | "ply"     | false         | true
  dxf           | "dxf"     | false         | true
  dwg           | "dwg"     | false         | true
  dtm           | "dtm"     | false         | true
  vulcan        | "00t"     | false         | true
  mtl           | "mtl"     | false         | false
  backup        | "dxf.bak" | false         | false
}

data FileName { stem: Stem, extension: Extension, has_capitals: Bool }

fn FileName.text(self) -> Text {
  name = "{@stem.text}.{@extension.text}"
  if @has_capitals { name.upper_ascii().replace("ö", "Ö") } else { name }
}

test "a stope is reported just when each of its scans, or a copy of it, is in the report" (
  files: [FileName; 4],
) with scenarios {
  scans = files.filter(file => file.stem != :other and file.extension.is_mesh)
  unread = scans.filter(scan => not scans.any(it => it.stem == scan.stem and it.extension.is_read))
  with_tool(() => {
    write_file("b/design.obj", as_obj(planned()))
    write_file("b/scan0.obj", as_obj(scanned()))
    for file in files {
      mesh_text = if file.extension == :obj { as_obj(scanned()) } else { as_text_stl(scanned()) }
      write_file("b/{file.text()}", mesh_text)
    }

    result = run_command("--voxel 1000 b")
    if unread.is_empty() {
      expect result.exit_code == 0
      expect scans.all(scan => not scan.extension.is_read or result.stdout.contains(scan.text()))
    } else {
      expect result.exit_code == 1 and result.stdout == ""
      expect unread.all(scan => result.stderr.contains(scan.text()))
    }
  })
}
