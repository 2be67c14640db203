// The reasons that a stope can't be measured, and the words for each.
import io
import ./display
import ./formats { Malformed }
import ./mesh { Defect, Edge, Point }

pub type Refusal =
  | unlisted(io.Error)
  | unconverted_scans(List<Text>)
  | unconverted_priors(List<Text>)
  | design_count(Int)
  | no_scan
  | bad_file(name: Text, Fault)
  | too_wide
  | too_fine
  | empty_design
  | filled_design

// What's wrong with one file.
pub type Fault =
  | unreadable(io.Error)
  | malformed(Malformed)
  | not_closed(Defect)
  | crossed(Point)
  | hollow(Point)
  | too_far

pub fn Refusal.message(self) -> Text {
  match self {
    :unlisted(error) => "{error.reason}"
    :unconverted_scans(names) => unconverted_message(names, "scan")
    :unconverted_priors(names) => unconverted_message(names, "prior file")
    :design_count(count) => "it needs one design*.obj or design*.stl, and has {count}"
    :no_scan => "it has no scan*.obj or scan*.stl"
    :bad_file(name, fault) => "{name}: {fault.message()}"
    :too_wide => "its grid would be over 2 km across. Are the meshes in meters, on one mine grid?"
    :too_fine => "its grid doesn't fit in memory. Try a larger --voxel"
    :empty_design => "its design holds no voxel's center. Try a smaller --voxel"
    :filled_design => "its prior void fills its design"
  }
}

fn unconverted_message(names: [Text], kind: Str) -> Text {
  "{names.join(", ")}: a {kind} in this format can't be read. Convert it to OBJ or STL"
}

fn Fault.message(self) -> Text {
  match self {
    :unreadable(error) => "{error.reason}"
    :malformed(malformed) => malformed.message()
    :not_closed(defect) => defect_message(defect)
    :crossed(corner) => "a shell is partly inside others that face the opposite way. "
      + "It has a corner at {point_text(corner)}"
    :hollow(corner) => "a surface in it encloses nothing, as when each face is written twice. "
      + "It has a corner at {point_text(corner)}"
    :too_far =>
      "it reaches over 10 km beyond the stope's grid. Is it in meters, on the same mine grid?"
  }
}

fn defect_message(defect: Defect) -> Text {
  match defect {
    :empty => "it has no triangles"
    :hole(edge) => "it isn't closed, along the edge {edge_text(edge)}"
    :twisted(edge) =>
      "its triangles disagree about which side is out, along the edge {edge_text(edge)}"
  }
}

fn edge_text(edge: Edge) -> Text { "{point_text(edge.from)} to {point_text(edge.to)}" }

fn point_text(point: Point) -> Text { display.position(point.x, point.y, point.z) }
