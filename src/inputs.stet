// Picks a stope's files, from its folder and the command line. It goes by their names alone.
import cli
import io
import unicode
import ./formats { Format }
import ./refusals { Refusal }

// `name` is what the report and the refusals call it.
pub data MeshFile { name: Text, path: Path, format: Format }

// The folder's prior files come before those that the command line gives to every stope.
pub data StopeFiles { design: MeshFile, scans: List<MeshFile>, priors: List<MeshFile> }

pub fn pick(folder: Path, given_priors: [cli.File]) -> StopeFiles {
  // No file is left out.
  claim if succeeds {
    last io.list_names(_) returned listed
      and are_all_named("design", listed, [result.design])
      and are_all_named("scan", listed, result.scans)
      and last prior_files(_, names, given) returned priors
      and names == listed
      and identical(given, given_priors)
      and identical(priors, result.priors)
  }

  names = io.list_names(folder) catch e { fail Refusal.unlisted(e) }
  unread_scans = unconverted_files(folder, "scan", names)
  if not unread_scans.is_empty() { fail Refusal.unconverted_scans(unread_scans) }
  unread_priors = unconverted_files(folder, "prior", names)
  if not unread_priors.is_empty() { fail Refusal.unconverted_priors(unread_priors) }

  (designs, scans) = (files_named(folder, "design", names), files_named(folder, "scan", names))
  [design] = designs else fail Refusal.design_count(designs.size)
  if scans.is_empty() { fail Refusal.no_scan }
  StopeFiles { design, scans, priors: prior_files(folder, names, given_priors) }
}

spec fn are_all_named(prefix: Str, names: [Text], files: [MeshFile]) -> Bool {
  any files_named(_, sought, listed) returned found {
    sought == prefix
      and listed == names
      and files.size == found.size
      and every at, file in found { identical(files[at], file) }
  }
}

fn files_named(folder: Path, prefix: Str, names: [Text]) -> List<MeshFile> {
  claim every name in names {
    if name.lower_ascii().starts_with(prefix) and Format.of_file(name) is some(format) {
      any file in result { file.name == name and file.format == format }
    }
  }

  names.filter(name => name.lower_ascii().starts_with(prefix)).filter_map(name => MeshFile {
    name,
    path: "{folder}/{name}",
    format: try Format.of_file(name),
  })
}

// Scanners and mine planning tools write these, and they can't be read.
const other_extensions: List<Text> = ["ply", "dxf", "dwg", "dtm", "00t"]

// Lists the files in another format, apart from those that have a converted copy.
fn unconverted_files(folder: Path, prefix: Str, names: [Text]) -> List<Text> {
  copies = files_named(folder, prefix, names)
  names.filter(name => {
    (stem, some(extension)) = name.cut_last('.') else return false
    stem.lower_ascii().starts_with(prefix)
      and other_extensions.has(extension.lower_ascii())
      and not copies.any(file => unicode.equals_no_case(file.name.cut_last('.').0, stem))
  })
}

fn prior_files(folder: Path, names: [Text], given: [cli.File]) -> List<MeshFile> {
  claim if succeeds {
    last files_named(_, prefix, listed) returned found
      and prefix == "prior"
      and listed == names
      and result.size == found.size + given.size
      and (every at, file in found { identical(result[at], file) })
      and every at, file in given { result[found.size + at].name == file.text() }
  }

  var priors = files_named(folder, "prior", names)
  for file in given {
    format = Format.of_file(file.text()) else fail Refusal.unconverted_priors([file.text()])
    priors.push(MeshFile { name: file.text(), path: file.path(), format })
  }

  priors
}
