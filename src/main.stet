// stope-solid [OPTIONS] STOPE...
//
// Reads each stope's folder, and prints its report. A stope that can't be measured doesn't stop the
// others.
import cli
import io
import printf
import system
import unicode
import ./display
import ./formats { Format }
import ./layout { VoxelSize }
import ./levels { Banding }
import ./mesh { Mesh, Meters }
import ./orient
import ./report { Report }
import ./shells
import ./stope { Stope }
import ./voxels

// Reports each stope's overbreak and underbreak. A STOPE is a folder with one design*.obj or
// design*.stl, and one or more scan*.obj or scan*.stl. Coordinates are in meters, with z up.
data Options {
  stopes: Folders,
  voxel: VoxelSize = 100,    // the side of a voxel, in millimeters
  level_height: Height = 5,  // the height of a level, in meters
  datum: Elevation = 0,      // the elevation of any one level's floor, in meters
}

type Height = Meters where 0 < it <= 1_000_000_000
type Elevation = Meters where -1_000_000_000 <= it <= 1_000_000_000
type Folders = List<cli.File> where it.size > 0

Options is cli.Cli {
  stopes as "STOPE", voxel as "--voxel MM", level_height as "--level-height M", datum as "--datum M"
}

data Refusal { reason: Text }
data MeshFile { name: Text, format: Format }

fn files_named(prefix: Str, names: [Text]) -> List<MeshFile> {
  claim every name in names {
    if name.lower_ascii().starts_with(prefix) and Format.of_file(name) is some(format) {
      result.has(MeshFile { name, format })
    }
  }

  names
    .filter(name => name.lower_ascii().starts_with(prefix))
    .filter_map(name => MeshFile { name, format: try Format.of_file(name) })
}

// Scanners and mine planning tools write these, and they can't be read.
const other_extensions: List<Text> = ["ply", "dxf", "dwg", "dtm", "00t"]

// Lists the scans in another format, apart from those that have a converted copy among `scans`.
fn unconverted_scans(names: [Text], scans: [MeshFile]) -> List<Text> {
  names.filter(name => {
    (stem, some(extension)) = name.cut_last('.') else return false
    stem.lower_ascii().starts_with("scan")
      and other_extensions.has(extension.lower_ascii())
      and not scans.any(scan => unicode.equals_no_case(scan.name.cut_last('.').0, stem))
  })
}

const too_wide = "its grid would be over 2 km across. Are the meshes in meters, on one mine grid?"
const too_fine = "its grid doesn't fit in memory. Try a larger --voxel"

fn read_mesh(folder: Path, file: MeshFile, voxel: VoxelSize) -> Mesh {
  claim if succeeds {
    last Format.read returned triangles and orient.is_same_surface(result.triangles, triangles)
  }

  {
    solid = orient.closed_mesh(file.format.read(io.read("{folder}/{file.name}")))
    shells.settled(solid, voxel)
  } catch e {
    reason = match e {
      io.Error(error) => "{error.reason}"
      formats.Malformed(malformed) => malformed.message()
      mesh.Defect(defect) => defect_message(defect)
      shells.Crossed(crossed) => "a shell is partly inside others that face the opposite way. "
        + "It has a corner at {point_text(crossed.corner)}"
      shells.Hollow(surface) =>
        "a surface in it encloses nothing, as when each face is written twice. "
          + "It has a corner at {point_text(surface.corner)}"
      stope.TooWide(_) => fail Refusal { reason: too_wide }
      voxels.OutOfMemory(_) => fail Refusal { reason: too_fine }
    }

    fail Refusal { reason: "{file.name}: {reason}" }
  }
}

spec fn were_read(files: [MeshFile], meshes: [Mesh]) -> Bool {
  meshes.size == files.size and every at, file in files {
    any read_mesh(_, named, _) returned solid { named == file and solid == meshes[at] }
  }
}

fn read_meshes(folder: Path, files: [MeshFile], voxel: VoxelSize) -> List<Mesh> {
  claim if succeeds { were_read(files, result) }

  var meshes = List<Mesh>()
  for file in files { meshes.push(read_mesh(folder, file, voxel)) }

  meshes
}

fn defect_message(defect: mesh.Defect) -> Text {
  match defect {
    :empty => "it has no triangles"
    :hole(edge) => "it isn't closed, along the edge {edge_text(edge)}"
    :twisted(edge) =>
      "its triangles disagree about which side is out, along the edge {edge_text(edge)}"
  }
}

fn edge_text(edge: mesh.Edge) -> Text { "{point_text(edge.from)} to {point_text(edge.to)}" }

fn point_text(point: mesh.Point) -> Text { display.position(point.x, point.y, point.z) }

fn measure(design: Mesh, scans: [Mesh], options: Options) -> Report {
  claim before Stope.open(planned, scanned, voxel) {
    planned == design and scanned == scans and voxel == options.voxel
  }

  banding = Banding { height: options.level_height.units, datum: options.datum.units }
  Report.of(Stope.open(design, scans, options.voxel), banding) catch e {
    reason = match e {
      stope.TooWide(_) => too_wide
      voxels.OutOfMemory(_) => too_fine
      report.EmptyDesign(_) => "its design holds no voxel's center. Try a smaller --voxel"
      report.FilledDesign(_) => "its prior void fills its design"
    }

    fail Refusal { reason }
  }
}

fn report_on(folder: cli.File, options: Options) -> Text {
  claim before measure(design, _, _) {
    any files_named(prefix, _) returned files { prefix == "design" and were_read(files, [design]) }
  }

  // No scan's file is left out.
  claim before measure(_, scans, _) {
    any files_named(prefix, names) returned files {
      prefix == "scan"
        and were_read(files, scans)
        and any io.list_names(_) returned listed { names == listed }
    }
  }

  path = folder.path()
  names = io.list_names(path) catch e { fail Refusal { reason: "{e.reason}" } }
  (designs, scans) = (files_named("design", names), files_named("scan", names))
  unconverted = unconverted_scans(names, scans).join(", ")
  if not unconverted.is_empty() {
    fail Refusal {
      reason: "{unconverted}: a scan in this format can't be read. Convert it to OBJ or STL",
    }
  }

  [design] = designs
    else fail Refusal { reason: "it needs one design*.obj or design*.stl, and has {designs.size}" }

  if scans.is_empty() { fail Refusal { reason: "it has no scan*.obj or scan*.stl" } }
  voxel = options.voxel
  figures = measure(read_mesh(path, design, voxel), read_meshes(path, scans, voxel), options)
  scan_names = scans.map(scan => scan.name).join(", ")
  heading =
    printf.replace_control_chars("Stope {folder.text()}: {design.name} against {scan_names}")
  "{heading}\n{display.report_text(figures)}"
}

fn main() -> u8 {
  options = cli.read<Options>("stope-solid") catch e { return cli.report(e) }
  var exit_code: u8 = 0, separator = ""
  for folder in options.stopes {
    text = report_on(folder, options) catch refusal {
      message = system.unquoted_line("{folder.text()}: {refusal.reason}")
      exit_code = io.report(1, "stope-solid: {message}")
      continue
    }

    io.write_stdout(separator + text) catch e {
      return io.report(3, "stope-solid: the output is incomplete: {e}")
    }

    separator = "\n"
  }

  exit_code
}
