// Reads a stope's files, and measures them.
import io
import ./formats { Format, Malformed }
import ./hollows { Hollow }
import ./inputs { MeshFile, StopeFiles }
import ./layout { Layout, TooWide, VoxelSize, is_in_reach }
import ./levels { Banding }
import ./mesh { Defect, Mesh }
import ./orient { is_same_surface }
import ./refusals { Fault, Refusal }
import ./report { Report }
import ./shells { Crossed, TooFar }
import ./stope { Stope }
import ./voxels

pub fn measure(files: StopeFiles, voxel: VoxelSize, banding: Banding) -> Report fails Refusal {
  // The grid is filled from what was read of the design and of each scan.
  claim before Stope.open(design, scans, size) {
    were_read([files.design], [design]) and were_read(files.scans, scans) and size == voxel
  }

  // Each prior file is read for this stope's grid, and what was read is taken out.
  claim if succeeds { Stope.take_out.calls.size == files.priors.size }
  claim before Stope.take_out(target, solid) {
    last read_prior(file, grid) returned read_solid
      and grid == target.layout
      and identical(file, files.priors[Stope.take_out.calls.size])
      and read_solid == solid
  }

  {
    design = read_mesh(files.design, voxel)
    var opened = Stope.open(design, read_meshes(files.scans, voxel), voxel)
    for at, prior in files.priors {
      invariant Stope.take_out.calls.size == at

      opened.take_out(read_prior(prior, opened.layout))
    }

    Report.of(opened, banding)
  } catch e {
    match e {
      Refusal(refusal) => fail refusal
      TooWide(_) => fail Refusal.too_wide
      voxels.OutOfMemory(_) => fail Refusal.too_fine
      report.EmptyDesign(_) => fail Refusal.empty_design
      report.FilledDesign(_) => fail Refusal.filled_design
    }
  }
}

spec fn were_read(files: [MeshFile], meshes: [Mesh]) -> Bool {
  meshes.size == files.size and every at, file in files {
    any read_mesh(named, _) returned solid { identical(named, file) and solid == meshes[at] }
  }
}

fn read_meshes(files: [MeshFile], voxel: VoxelSize) -> List<Mesh> {
  claim if succeeds { were_read(files, result) }

  var meshes = List<Mesh>()
  for file in files { meshes.push(read_mesh(file, voxel)) }

  meshes
}

// Reads a design or a scan, whose shells are settled on a grid of its own.
fn read_mesh(file: MeshFile, voxel: VoxelSize) -> Mesh {
  claim if succeeds {
    last Format.read returned triangles and is_same_surface(result.triangles, triangles)
  }

  blaming(file, () => shells.settled(read_closed(file), voxel))
}

// Reads a prior file, whose shells are settled on its stope's grid.
fn read_prior(file: MeshFile, grid: Layout) -> Mesh {
  claim if succeeds {
    last Format.read returned triangles and is_same_surface(result.triangles, triangles)
  }

  claim if succeeds { is_in_reach(grid, result) }

  blaming(file, () => shells.settled_prior(read_closed(file), grid))
}

fn read_closed(file: MeshFile) -> Mesh {
  claim if succeeds {
    last Format.read returned triangles and is_same_surface(result.triangles, triangles)
  }

  orient.closed_mesh(file.format.read(io.read(file.path)))
}

// Refuses the file by name if it's at fault. The other failures are the whole stope's.
fn blaming<E>(
  file: MeshFile,
  reading: fn() -> Mesh fails io.Error | Malformed | Defect | Crossed | Hollow | TooFar | E,
) -> Mesh fails Refusal | E {
  reading() catch e {
    fault: Fault = match e {
      io.Error(error) => :unreadable(error)
      Malformed(malformed) => :malformed(malformed)
      Defect(defect) => :not_closed(defect)
      Crossed(crossed) => :crossed(crossed.corner)
      Hollow(surface) => :hollow(surface.corner)
      TooFar(_) => :too_far
      else => fail e
    }

    fail Refusal.bad_file(file.name, fault)
  }
}
