// stope-solid [OPTIONS] STOPE...
//
// Reads each stope's folder, and prints its report. A stope that can't be measured doesn't stop the
// others.
import cli
import io
import printf
import system
import ./display
import ./inputs { StopeFiles }
import ./layout { VoxelSize }
import ./levels { Banding }
import ./measuring { measure }
import ./mesh { Meters }
import ./tonnes { Densities, Density }

// Reports each stope's overbreak and underbreak. A STOPE is a folder with one design*.obj or
// design*.stl, and one or more scan*.obj or scan*.stl. Any prior*.obj or prior*.stl was open before
// the blast, and is left out. Coordinates are in meters, with z up.
data Options {
  stopes: Folders,
  voxel: VoxelSize = 100,    // the side of a voxel, in millimeters
  level_height: Height = 5,  // the height of a level, in meters
  datum: Elevation = 0,      // the elevation of any one level's floor, in meters
  priors: List<cli.File>,    // a void that was open before the blast, for every stope
  density: Density?,         // the ore's density in t/m3, to give breakage in tonnes too
  waste_density: Density?,   // the waste's density in t/m3, if it isn't the ore's
} where waste_density is none or density is not none, "--waste-density needs --density"

type Height = Meters where 0 < it <= 1_000_000_000
type Elevation = Meters where -1_000_000_000 <= it <= 1_000_000_000
type Folders = List<cli.File> where it.size > 0

Options is cli.Cli {
  stopes as "STOPE",
  voxel as "--voxel MM",
  level_height as "--level-height M",
  datum as "--datum M",
  priors as "--prior FILE",
  density as "--density T",
  waste_density as "--waste-density T"
}

fn Options.densities(self) -> Densities? {
  ore = try @density
  Densities { ore, waste: @waste_density else ore }
}

fn report_on(folder: cli.File, options: Options) -> Text {
  // What's measured is all that was picked, at the voxel that was asked for.
  claim before measure(files, voxel, _) {
    last inputs.pick(_, given) returned picked
      and identical(files, picked)
      and identical(given, options.priors)
      and voxel == options.voxel
  }

  files = inputs.pick(folder.path(), options.priors)
  banding = Banding { height: options.level_height.units, datum: options.datum.units }
  figures = measure(files, options.voxel, banding)
  "{heading(folder, files)}\n{display.report_text(figures, options.densities())}"
}

fn heading(folder: cli.File, files: StopeFiles) -> Text {
  scan_names = files.scans.map(scan => scan.name).join(", ")
  var line = "Stope {folder.text()}: {files.design.name} against {scan_names}"
  if not files.priors.is_empty() {
    line += ", less " + files.priors.map(prior => prior.name).join(", ")
  }

  printf.replace_control_chars(line)
}

fn main() -> u8 {
  options = cli.read<Options>("stope-solid") catch e { return cli.report(e) }
  var exit_code: u8 = 0, separator = ""
  for folder in options.stopes {
    text = report_on(folder, options) catch refusal {
      message = system.unquoted_line("{folder.text()}: {refusal.message()}")
      exit_code = io.report(1, "stope-solid: {message}")
      continue
    }

    io.write_stdout(separator + text) catch e {
      return io.report(3, "stope-solid: the output is incomplete: {e}")
    }

    separator = "\n"
  }

  exit_code
}
