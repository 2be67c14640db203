// stope-solid [OPTIONS] STOPE...
//
// Reads each stope's folder, and prints its report. A stope that can't be measured doesn't stop the
// others.
import cli
import io
import printf
import system
import unicode
import ./display
import ./formats { Format }
import ./hollows
import ./layout { Layout, VoxelSize, is_in_reach }
import ./levels { Banding }
import ./mesh { Mesh, Meters }
import ./orient
import ./report { Report }
import ./shells
import ./stope { Stope }
import ./tonnes { Densities, Density }
import ./voxels

// Reports each stope's overbreak and underbreak. A STOPE is a folder with one design*.obj or
// design*.stl, and one or more scan*.obj or scan*.stl. Any prior*.obj or prior*.stl was open before
// the blast, and is left out. Coordinates are in meters, with z up.
data Options {
  stopes: Folders,
  voxel: VoxelSize = 100,    // the side of a voxel, in millimeters
  level_height: Height = 5,  // the height of a level, in meters
  datum: Elevation = 0,      // the elevation of any one level's floor, in meters
  priors: List<cli.File>,    // a void that was open before the blast, for every stope
  density: Density?,         // the ore's density in t/m3, to give breakage in tonnes too
  waste_density: Density?,   // the waste's density in t/m3, if it isn't the ore's
} where waste_density is none or density is not none, "--waste-density needs --density"

type Height = Meters where 0 < it <= 1_000_000_000
type Elevation = Meters where -1_000_000_000 <= it <= 1_000_000_000
type Folders = List<cli.File> where it.size > 0

Options is cli.Cli {
  stopes as "STOPE",
  voxel as "--voxel MM",
  level_height as "--level-height M",
  datum as "--datum M",
  priors as "--prior FILE",
  density as "--density T",
  waste_density as "--waste-density T"
}

fn Options.densities(self) -> Densities? {
  ore = try @density
  Densities { ore, waste: @waste_density else ore }
}

data Refusal { reason: Text }
data MeshFile { name: Text, format: Format }
data PriorFile { path: Path, file: MeshFile }

fn files_named(prefix: Str, names: [Text]) -> List<MeshFile> {
  claim every name in names {
    if name.lower_ascii().starts_with(prefix) and Format.of_file(name) is some(format) {
      result.has(MeshFile { name, format })
    }
  }

  names
    .filter(name => name.lower_ascii().starts_with(prefix))
    .filter_map(name => MeshFile { name, format: try Format.of_file(name) })
}

// Scanners and mine planning tools write these, and they can't be read.
const other_extensions: List<Text> = ["ply", "dxf", "dwg", "dtm", "00t"]

// Lists the files in another format, apart from those that have a converted copy.
fn unconverted_files(prefix: Str, names: [Text]) -> List<Text> {
  copies = files_named(prefix, names)
  names.filter(name => {
    (stem, some(extension)) = name.cut_last('.') else return false
    stem.lower_ascii().starts_with(prefix)
      and other_extensions.has(extension.lower_ascii())
      and not copies.any(file => unicode.equals_no_case(file.name.cut_last('.').0, stem))
  })
}

fn unreadable(names: Str, kind: Str) -> Refusal {
  Refusal { reason: "{names}: a {kind} in this format can't be read. Convert it to OBJ or STL" }
}

// Lists the folder's, and then those that the command line gives to every stope.
fn prior_files(folder: Path, names: [Text], given: [cli.File]) -> List<PriorFile> {
  claim if succeeds {
    last files_named(prefix, listed) returned found
      and prefix == "prior"
      and listed == names
      and result.size == found.size + given.size
      and (every at, file in found { result[at].file == file })
      and every at, file in given { result[found.size + at].file.name == file.text() }
  }

  var priors =
    files_named("prior", names).map(file => PriorFile { path: "{folder}/{file.name}", file })
  for file in given {
    format = Format.of_file(file.text()) else fail unreadable(file.text(), "prior file")
    priors.push(PriorFile { path: file.path(), file: MeshFile { name: file.text(), format } })
  }

  priors
}

const too_wide = "its grid would be over 2 km across. Are the meshes in meters, on one mine grid?"
const too_fine = "its grid doesn't fit in memory. Try a larger --voxel"

// `grid` is the stope's, and is only given for a prior file.
fn read_mesh(path: Path, file: MeshFile, voxel: VoxelSize, grid: Layout? = none) -> Mesh {
  claim if succeeds {
    last Format.read returned triangles and orient.is_same_surface(result.triangles, triangles)
  }

  claim if succeeds and grid is some(layout) { is_in_reach(layout, result) }

  {
    solid = orient.closed_mesh(file.format.read(io.read(path)))
    match grid {
      some(layout) => shells.settled_prior(solid, layout)
      none => shells.settled(solid, voxel)
    }
  } catch e {
    reason = match e {
      io.Error(error) => "{error.reason}"
      formats.Malformed(malformed) => malformed.message()
      mesh.Defect(defect) => defect_message(defect)
      shells.Crossed(crossed) => "a shell is partly inside others that face the opposite way. "
        + "It has a corner at {point_text(crossed.corner)}"
      hollows.Hollow(surface) =>
        "a surface in it encloses nothing, as when each face is written twice. "
          + "It has a corner at {point_text(surface.corner)}"
      shells.TooFar(_) =>
        "it reaches over 10 km beyond the stope's grid. Is it in meters, on the same mine grid?"
      layout.TooWide(_) => fail Refusal { reason: too_wide }
      voxels.OutOfMemory(_) => fail Refusal { reason: too_fine }
    }

    fail Refusal { reason: "{file.name}: {reason}" }
  }
}

spec fn were_read(files: [MeshFile], meshes: [Mesh]) -> Bool {
  meshes.size == files.size and every at, file in files {
    any read_mesh(_, named, _, _) returned solid { named == file and solid == meshes[at] }
  }
}

fn read_meshes(folder: Path, files: [MeshFile], voxel: VoxelSize) -> List<Mesh> {
  claim if succeeds { were_read(files, result) }

  var meshes = List<Mesh>()
  for file in files { meshes.push(read_mesh("{folder}/{file.name}", file, voxel)) }

  meshes
}

fn defect_message(defect: mesh.Defect) -> Text {
  match defect {
    :empty => "it has no triangles"
    :hole(edge) => "it isn't closed, along the edge {edge_text(edge)}"
    :twisted(edge) =>
      "its triangles disagree about which side is out, along the edge {edge_text(edge)}"
  }
}

fn edge_text(edge: mesh.Edge) -> Text { "{point_text(edge.from)} to {point_text(edge.to)}" }

fn point_text(point: mesh.Point) -> Text { display.position(point.x, point.y, point.z) }

fn measure(design: Mesh, scans: [Mesh], priors: [PriorFile], options: Options) -> Report {
  claim before Stope.open(planned, scanned, voxel) {
    planned == design and scanned == scans and voxel == options.voxel
  }

  // Each prior file is read for this stope's grid, and what was read is taken out.
  claim if succeeds { Stope.take_out.calls.size == priors.size }
  claim before Stope.take_out(target, solid) {
    last read_mesh(_, named, _, grid) returned read_solid
      and grid == target.layout
      and named == priors[Stope.take_out.calls.size].file
      and read_solid == solid
  }

  banding = Banding { height: options.level_height.units, datum: options.datum.units }
  {
    var opened = Stope.open(design, scans, options.voxel)
    for at, prior in priors {
      invariant Stope.take_out.calls.size == at

      opened.take_out(read_mesh(prior.path, prior.file, options.voxel, opened.layout))
    }

    Report.of(opened, banding)
  } catch e {
    reason = match e {
      Refusal(refusal) => fail refusal
      layout.TooWide(_) => too_wide
      voxels.OutOfMemory(_) => too_fine
      report.EmptyDesign(_) => "its design holds no voxel's center. Try a smaller --voxel"
      report.FilledDesign(_) => "its prior void fills its design"
    }

    fail Refusal { reason }
  }
}

fn report_on(folder: cli.File, options: Options) -> Text {
  claim before measure(design, _, _, _) {
    any files_named(prefix, _) returned files { prefix == "design" and were_read(files, [design]) }
  }

  // No scan's file is left out.
  claim before measure(_, scans, _, _) {
    any files_named(prefix, names) returned files {
      prefix == "scan"
        and were_read(files, scans)
        and any io.list_names(_) returned listed { names == listed }
    }
  }

  // Nor is any prior file.
  claim before measure(_, _, priors, _) {
    last prior_files(_, names, given) returned files
      and identical(files, priors)
      and identical(given, options.priors)
      and any io.list_names(_) returned listed { names == listed }
  }

  path = folder.path()
  names = io.list_names(path) catch e { fail Refusal { reason: "{e.reason}" } }
  (designs, scans) = (files_named("design", names), files_named("scan", names))
  for (prefix, kind) in [("scan", "scan"), ("prior", "prior file")] {
    unread = unconverted_files(prefix, names)
    if not unread.is_empty() { fail unreadable(unread.join(", "), kind) }
  }

  [design] = designs
    else fail Refusal { reason: "it needs one design*.obj or design*.stl, and has {designs.size}" }

  if scans.is_empty() { fail Refusal { reason: "it has no scan*.obj or scan*.stl" } }
  priors = prior_files(path, names, options.priors)
  planned = read_mesh("{path}/{design.name}", design, options.voxel)
  figures = measure(planned, read_meshes(path, scans, options.voxel), priors, options)
  scan_names = scans.map(scan => scan.name).join(", ")
  var heading = "Stope {folder.text()}: {design.name} against {scan_names}"
  if not priors.is_empty() {
    heading += ", less " + priors.map(prior => prior.file.name).join(", ")
  }

  "{printf.replace_control_chars(heading)}\n{display.report_text(figures, options.densities())}"
}

fn main() -> u8 {
  options = cli.read<Options>("stope-solid") catch e { return cli.report(e) }
  var exit_code: u8 = 0, separator = ""
  for folder in options.stopes {
    text = report_on(folder, options) catch refusal {
      message = system.unquoted_line("{folder.text()}: {refusal.reason}")
      exit_code = io.report(1, "stope-solid: {message}")
      continue
    }

    io.write_stdout(separator + text) catch e {
      return io.report(3, "stope-solid: the output is incomplete: {e}")
    }

    separator = "\n"
  }

  exit_code
}
