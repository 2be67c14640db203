// stope-solid [OPTIONS] STOPE...
//
// Reads each stope's folder, and prints its report. A stope that can't be measured doesn't stop the
// others.
import cli
import io
import printf
import system
import unicode
import ./display
import ./formats { Format }
import ./hollows
import ./layout { Layout, VoxelSize, is_in_reach }
import ./levels { Banding }
import ./mesh { Mesh, Meters }
import ./orient
import ./refusals { Fault, Refusal }
import ./report { Report }
import ./shells
import ./stope { Stope }
import ./tonnes { Densities, Density }
import ./voxels

// Reports each stope's overbreak and underbreak. A STOPE is a folder with one design*.obj or
// design*.stl, and one or more scan*.obj or scan*.stl. Any prior*.obj or prior*.stl was open before
// the blast, and is left out. Coordinates are in meters, with z up.
data Options {
  stopes: Folders,
  voxel: VoxelSize = 100,    // the side of a voxel, in millimeters
  level_height: Height = 5,  // the height of a level, in meters
  datum: Elevation = 0,      // the elevation of any one level's floor, in meters
  priors: List<cli.File>,    // a void that was open before the blast, for every stope
  density: Density?,         // the ore's density in t/m3, to give breakage in tonnes too
  waste_density: Density?,   // the waste's density in t/m3, if it isn't the ore's
} where waste_density is none or density is not none, "--waste-density needs --density"

type Height = Meters where 0 < it <= 1_000_000_000
type Elevation = Meters where -1_000_000_000 <= it <= 1_000_000_000
type Folders = List<cli.File> where it.size > 0

Options is cli.Cli {
  stopes as "STOPE",
  voxel as "--voxel MM",
  level_height as "--level-height M",
  datum as "--datum M",
  priors as "--prior FILE",
  density as "--density T",
  waste_density as "--waste-density T"
}

fn Options.densities(self) -> Densities? {
  ore = try @density
  Densities { ore, waste: @waste_density else ore }
}

data MeshFile { name: Text, format: Format }
data PriorFile { path: Path, file: MeshFile }

fn files_named(prefix: Str, names: [Text]) -> List<MeshFile> {
  claim every name in names {
    if name.lower_ascii().starts_with(prefix) and Format.of_file(name) is some(format) {
      result.has(MeshFile { name, format })
    }
  }

  names
    .filter(name => name.lower_ascii().starts_with(prefix))
    .filter_map(name => MeshFile { name, format: try Format.of_file(name) })
}

// Scanners and mine planning tools write these, and they can't be read.
const other_extensions: List<Text> = ["ply", "dxf", "dwg", "dtm", "00t"]

// Lists the files in another format, apart from those that have a converted copy.
fn unconverted_files(prefix: Str, names: [Text]) -> List<Text> {
  copies = files_named(prefix, names)
  names.filter(name => {
    (stem, some(extension)) = name.cut_last('.') else return false
    stem.lower_ascii().starts_with(prefix)
      and other_extensions.has(extension.lower_ascii())
      and not copies.any(file => unicode.equals_no_case(file.name.cut_last('.').0, stem))
  })
}

// Lists the folder's, and then those that the command line gives to every stope.
fn prior_files(folder: Path, names: [Text], given: [cli.File]) -> List<PriorFile> {
  claim if succeeds {
    last files_named(prefix, listed) returned found
      and prefix == "prior"
      and listed == names
      and result.size == found.size + given.size
      and (every at, file in found { result[at].file == file })
      and every at, file in given { result[found.size + at].file.name == file.text() }
  }

  var priors =
    files_named("prior", names).map(file => PriorFile { path: "{folder}/{file.name}", file })
  for file in given {
    format = Format.of_file(file.text()) else fail Refusal.unconverted_priors([file.text()])
    priors.push(PriorFile { path: file.path(), file: MeshFile { name: file.text(), format } })
  }

  priors
}

// `grid` is the stope's, and is only given for a prior file.
fn read_mesh(path: Path, file: MeshFile, voxel: VoxelSize, grid: Layout? = none) -> Mesh {
  claim if succeeds {
    last Format.read returned triangles and orient.is_same_surface(result.triangles, triangles)
  }

  claim if succeeds and grid is some(layout) { is_in_reach(layout, result) }

  {
    solid = orient.closed_mesh(file.format.read(io.read(path)))
    match grid {
      some(layout) => shells.settled_prior(solid, layout)
      none => shells.settled(solid, voxel)
    }
  } catch e {
    fault: Fault = match e {
      io.Error(error) => :unreadable(error)
      formats.Malformed(malformed) => :malformed(malformed)
      mesh.Defect(defect) => :not_closed(defect)
      shells.Crossed(crossed) => :crossed(crossed.corner)
      hollows.Hollow(surface) => :hollow(surface.corner)
      shells.TooFar(_) => :too_far
      layout.TooWide(_) => fail Refusal.too_wide
      voxels.OutOfMemory(_) => fail Refusal.too_fine
    }

    fail Refusal.bad_file(file.name, fault)
  }
}

spec fn were_read(files: [MeshFile], meshes: [Mesh]) -> Bool {
  meshes.size == files.size and every at, file in files {
    any read_mesh(_, named, _, _) returned solid { named == file and solid == meshes[at] }
  }
}

fn read_meshes(folder: Path, files: [MeshFile], voxel: VoxelSize) -> List<Mesh> {
  claim if succeeds { were_read(files, result) }

  var meshes = List<Mesh>()
  for file in files { meshes.push(read_mesh("{folder}/{file.name}", file, voxel)) }

  meshes
}

fn measure(design: Mesh, scans: [Mesh], priors: [PriorFile], options: Options) -> Report {
  claim before Stope.open(planned, scanned, voxel) {
    planned == design and scanned == scans and voxel == options.voxel
  }

  // Each prior file is read for this stope's grid, and what was read is taken out.
  claim if succeeds { Stope.take_out.calls.size == priors.size }
  claim before Stope.take_out(target, solid) {
    last read_mesh(_, named, _, grid) returned read_solid
      and grid == target.layout
      and named == priors[Stope.take_out.calls.size].file
      and read_solid == solid
  }

  banding = Banding { height: options.level_height.units, datum: options.datum.units }
  {
    var opened = Stope.open(design, scans, options.voxel)
    for at, prior in priors {
      invariant Stope.take_out.calls.size == at

      opened.take_out(read_mesh(prior.path, prior.file, options.voxel, opened.layout))
    }

    Report.of(opened, banding)
  } catch e {
    match e {
      Refusal(refusal) => fail refusal
      layout.TooWide(_) => fail Refusal.too_wide
      voxels.OutOfMemory(_) => fail Refusal.too_fine
      report.EmptyDesign(_) => fail Refusal.empty_design
      report.FilledDesign(_) => fail Refusal.filled_design
    }
  }
}

fn report_on(folder: cli.File, options: Options) -> Text {
  claim before measure(design, _, _, _) {
    any files_named(prefix, _) returned files { prefix == "design" and were_read(files, [design]) }
  }

  // No scan's file is left out.
  claim before measure(_, scans, _, _) {
    any files_named(prefix, names) returned files {
      prefix == "scan"
        and were_read(files, scans)
        and any io.list_names(_) returned listed { names == listed }
    }
  }

  // Nor is any prior file.
  claim before measure(_, _, priors, _) {
    last prior_files(_, names, given) returned files
      and identical(files, priors)
      and identical(given, options.priors)
      and any io.list_names(_) returned listed { names == listed }
  }

  path = folder.path()
  names = io.list_names(path) catch e { fail Refusal.unlisted(e) }
  (designs, scans) = (files_named("design", names), files_named("scan", names))
  (unread_scans, unread_priors) =
    (unconverted_files("scan", names), unconverted_files("prior", names))
  if not unread_scans.is_empty() { fail Refusal.unconverted_scans(unread_scans) }
  if not unread_priors.is_empty() { fail Refusal.unconverted_priors(unread_priors) }
  [design] = designs else fail Refusal.design_count(designs.size)
  if scans.is_empty() { fail Refusal.no_scan }
  priors = prior_files(path, names, options.priors)
  planned = read_mesh("{path}/{design.name}", design, options.voxel)
  figures = measure(planned, read_meshes(path, scans, options.voxel), priors, options)
  scan_names = scans.map(scan => scan.name).join(", ")
  var heading = "Stope {folder.text()}: {design.name} against {scan_names}"
  if not priors.is_empty() {
    heading += ", less " + priors.map(prior => prior.file.name).join(", ")
  }

  "{printf.replace_control_chars(heading)}\n{display.report_text(figures, options.densities())}"
}

fn main() -> u8 {
  options = cli.read<Options>("stope-solid") catch e { return cli.report(e) }
  var exit_code: u8 = 0, separator = ""
  for folder in options.stopes {
    text = report_on(folder, options) catch refusal {
      message = system.unquoted_line("{folder.text()}: {refusal.message()}")
      exit_code = io.report(1, "stope-solid: {message}")
      continue
    }

    io.write_stdout(separator + text) catch e {
      return io.report(3, "stope-solid: the output is incomplete: {e}")
    }

    separator = "\n"
  }

  exit_code
}
