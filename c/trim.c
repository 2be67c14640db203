// A sheet that meets no other is kept or dropped whole. The faces of the rest are cut into pieces that
// are each all wall, all crack or all buried. strip.h says what becomes of the narrow ones.
#include "trim.h"

#include <stdlib.h>

#include "crack.h"
#include "cutter.h"
#include "probe.h"
#include "strip.h"

typedef struct {
  Probe probe;
  Cutter cutter;
  FaceList strips;  // These are sorted last, once the cracks are known.
  Trimmed *trimmed;
} Trimmer;

// Returns 1 if there's solid only behind a point on the face, -1 if only in front, and otherwise 0.
static int outward_side(Probe probe, const Face *face, Vector point) {
  return probe_finds_solid(probe, face, point, -ON_PLANE) -
         probe_finds_solid(probe, face, point, ON_PLANE);
}

static FaceList *list_for(Trimmer *trimmer, const Piece *piece, Vector point, int side) {
  Trimmed *trimmed = trimmer->trimmed;
  for (size_t i = 0; i < piece->neighbor_count && side > 0; i++) {
    if (is_crack_side(piece->face, point, &piece->neighbors[i])) return &trimmed->cracks;
  }
  if (polygon_width(piece->outline) >= STRIP_WIDTH) return &trimmed->walls;
  if (strip_is_in_shaft(trimmer->probe, piece->face, point, side)) return &trimmed->cracks;
  return &trimmer->strips;
}

static void sort_piece(void *state, const Piece *piece) {
  Trimmer *trimmer = state;
  Vector point = polygon_inner_point(piece->outline);
  int side = outward_side(trimmer->probe, piece->face, point);
  if (side == 0) return;

  // A join faces the wrong way where a pillar has taken away the solid behind it.
  face_list_push_piece(list_for(trimmer, piece, point, side), piece->face, piece->outline, side < 0);
}

// A face that bounds a shell, and is clear of every pillar, has solid behind all of it.
static bool is_all_backed(Probe probe, const Face *face, const FaceList *neighbors) {
  if (is_pillar(face->role)) return false;
  for (size_t i = 0; i < neighbors->size; i++) {
    if (is_pillar(neighbors->items[i].role)) return false;
  }
  Polygon whole = polygon_of(face);
  Vector point = polygon_inner_point(&whole);
  Winding behind = probe_shells(probe, face, point, -ON_PLANE).winding;
  return behind.pillars == 0 &&
         behind.others != probe_shells(probe, face, point, ON_PLANE).winding.others;
}

typedef enum { SHEET_BURIED, SHEET_EXPOSED, SHEET_JOINED } SheetKind;

// `kind` is what the sheet's faces have shown so far.
static void note_sheet_kind(Trimmer *trimmer, const Face *face, SheetKind *kind) {
  if (*kind == SHEET_JOINED) return;
  cutter_start(&trimmer->cutter, face);
  if (trimmer->cutter.neighbors.size > 0) {
    *kind = SHEET_JOINED;
  } else if (*kind == SHEET_BURIED) {
    Polygon whole = polygon_of(face);
    if (outward_side(trimmer->probe, face, polygon_inner_point(&whole)) != 0) *kind = SHEET_EXPOSED;
  }
}

static bool is_out_of_memory(const Trimmer *trimmer) {
  return trimmer->cutter.neighbors.is_out_of_memory || trimmer->strips.is_out_of_memory ||
         trimmer->trimmed->walls.is_out_of_memory || trimmer->trimmed->cracks.is_out_of_memory;
}

bool trim_faces(const FaceTree *solid, TrimOptions options, Trimmed *trimmed) {
  *trimmed = (Trimmed){0};
  size_t count;
  const Face *faces = face_tree_faces(solid, &count);
  uint32_t last_sheet = 0;
  for (size_t i = 0; i < count; i++) {
    if (faces[i].sheet > last_sheet) last_sheet = faces[i].sheet;
  }
  if (last_sheet == 0) return true;

  SheetKind *kinds = calloc((size_t)last_sheet + 1, sizeof *kinds);
  if (!kinds) return false;
  Probe probe = {solid, options.ray_axis};
  Trimmer trimmer = {.probe = probe, .cutter = {.faces = solid}, .trimmed = trimmed};
  for (size_t i = 0; i < count; i++) note_sheet_kind(&trimmer, &faces[i], &kinds[faces[i].sheet]);
  for (size_t i = 0; i < count && !is_out_of_memory(&trimmer); i++) {
    SheetKind kind = kinds[faces[i].sheet];
    if (kind == SHEET_EXPOSED) {
      face_list_push(&trimmed->walls, &faces[i]);
      continue;
    }
    trimmed->is_changed = true;
    if (kind == SHEET_BURIED || !boxes_touch(box_around(&faces[i], 1), options.near)) continue;
    cutter_start(&trimmer.cutter, &faces[i]);
    if (options.may_keep_buried && is_all_backed(probe, &faces[i], &trimmer.cutter.neighbors)) {
      face_list_push(&trimmed->walls, &faces[i]);
    } else {
      cutter_cut(&trimmer.cutter, sort_piece, &trimmer);
    }
  }

  bool is_sorted = strips_sort(probe, &trimmer.strips, &trimmed->walls, &trimmed->cracks);
  free(kinds);
  free(trimmer.strips.items);
  free(trimmer.cutter.neighbors.items);
  return is_sorted && !is_out_of_memory(&trimmer);
}
