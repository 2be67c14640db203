// A face is cut wherever another sheet meets it, or faces it across a crack. Each piece is then all
// wall, all crack or all buried, so one point on it settles which.
#include "trim.h"

#include <stdlib.h>
#include <string.h>

#include "crack.h"
#include "cutter.h"
#include "probe.h"

// How far to look in front of a strip. A ray from a whole millimeter could slip along faces' edges.
#define STRIP_ROOM (STRIP_WIDTH - 0.01)

// A strip that's alongside a crack for longer than this is part of it. If it's really the edge of a
// wide wall, that only widens the crack's mouth, and it would be slow to find out.
#define LONG_STRIP (10 * STRIP_WIDTH)

typedef struct {
  Probe probe;
  Cutter cutter;
  const Face *face;  // The one that's being sorted.
  FaceList strips;   // Narrow pieces, which are walls except where they turn out to be in a crack.
  Trimmed *trimmed;
} Trimmer;

// Returns 1 if there's design only behind a point on the face, -1 if only in front, and otherwise 0.
static int outward_side(const Trimmer *trimmer, Vector point) {
  return probe_finds_solid(trimmer->probe, trimmer->face, point, -ON_PLANE) - probe_finds_solid(trimmer->probe, trimmer->face, point, ON_PLANE);
}

// Whether the surface at a point is wider than a strip, however it's divided. Along each of four
// lines, it has to go on one way or the other, give or take a crack's width, with `room` in front.
static bool is_wide_at(const Trimmer *trimmer, Vector point, int side, double room) {
  const Face *face = trimmer->face;
  Vector line = unit(minus(face->corners[1], face->corners[0]));
  for (int i = 0; i < 4; i++) {
    bool goes_on = false;
    for (int way = -1; way <= 1 && !goes_on; way += 2) {
      Vector aside = plus(point, times(line, way * 2 * STRIP_WIDTH));
      goes_on = !probe_finds_solid(trimmer->probe, trimmer->face, aside, side * CRACK_WIDTH) &&
                !probe_finds_solid(trimmer->probe, trimmer->face, aside, side * room) &&
                probe_finds_solid(trimmer->probe, trimmer->face, aside, -side * CRACK_WIDTH);
    }
    if (!goes_on) return false;
    line = unit(plus(line, cross(face->normal, line)));
  }
  return true;
}

// What other sheets do within a strip's width of a point on the face that's being trimmed.
typedef struct {
  Vector point, ahead;
  uint32_t sheet;
  bool is_beside, is_across;  // The second is for one that passes between the point and `ahead`.
} Surroundings;

static void note_surrounding(void *state, const Face *face) {
  Surroundings *around = state;
  if (face->sheet == around->sheet || !is_beside(face, around->point)) return;
  around->is_beside = true;
  double near = face_height(face, around->point), far = face_height(face, around->ahead);
  if (near * far >= 0) return;
  Vector way = times(minus(around->ahead, around->point), near / (near - far));
  around->is_across |= face_distance(face, plus(around->point, way)) < ON_PLANE;
}

static Surroundings look_around(const Trimmer *trimmer, Vector point, int side) {
  Vector ahead = plus(point, times(trimmer->face->normal, side * STRIP_ROOM));
  Surroundings around = {.point = point, .ahead = ahead, .sheet = trimmer->face->sheet};
  face_tree_visit(trimmer->probe.faces, box_by(point), note_surrounding, &around);
  return around;
}

// A notch in the face's own sheet doesn't count, since the whole has that too.
static bool faces_other_solid(const Trimmer *trimmer, Vector point, int side) {
  return probe_finds_solid(trimmer->probe, trimmer->face, point, side * STRIP_ROOM) &&
         look_around(trimmer, point, side).is_across;
}

static void sort_piece(void *state, const Piece *piece) {
  Trimmer *trimmer = state;
  Vector point = polygon_inner_point(piece->outline);
  int side = outward_side(trimmer, point);
  if (side == 0) return;

  FaceList *list = &trimmer->trimmed->walls, *cracks = &trimmer->trimmed->cracks;
  for (size_t i = 0; i < piece->neighbor_count && side > 0; i++) {
    if (is_crack_side(trimmer->face, point, &piece->neighbors[i])) list = cracks;
  }
  if (list != cracks && polygon_width(piece->outline) < STRIP_WIDTH) {
    // Three solids can leave a thin shaft between them, no two of whose sides are parallel.
    bool is_shaft =
        faces_other_solid(trimmer, point, side) && !is_wide_at(trimmer, point, side, CRACK_WIDTH);
    list = is_shaft ? cracks : &trimmer->strips;
  }

  // A join faces the wrong way where a pillar has taken away the solid behind it.
  face_list_push_piece(list, trimmer->face, piece->outline, side < 0);
}

// A face that bounds a shell, and is clear of every pillar, has solid behind all of it.
static bool is_all_backed(const Trimmer *trimmer, const Polygon *whole) {
  if (is_pillar(trimmer->face->role)) return false;
  for (size_t i = 0; i < trimmer->cutter.neighbors.size; i++) {
    if (is_pillar(trimmer->cutter.neighbors.items[i].role)) return false;
  }
  Vector point = polygon_inner_point(whole);
  Winding behind = probe_shells(trimmer->probe, trimmer->face, point, -ON_PLANE).winding;
  return behind.pillars == 0 && behind.others != probe_shells(trimmer->probe, trimmer->face, point, ON_PLANE).winding.others;
}

// A sheet that meets no other is kept or dropped whole.
typedef enum { SHEET_BURIED, SHEET_EXPOSED, SHEET_JOINED } SheetKind;

static void survey_face(Trimmer *trimmer, const Face *face, SheetKind *kind) {
  if (*kind == SHEET_JOINED) return;
  trimmer->face = face;
  cutter_start(&trimmer->cutter, face);
  Polygon whole = polygon_of(face);
  if (trimmer->cutter.neighbors.size > 0) {
    *kind = SHEET_JOINED;
  } else if (*kind == SHEET_BURIED && outward_side(trimmer, polygon_inner_point(&whole)) != 0) {
    *kind = SHEET_EXPOSED;
  }
}

// A ledge can run from an open wall into a crack, so this walks all the way around the strip.
static bool runs_by_crack(FaceTree *cracks, const Face *strip) {
  for (int i = 0; i < 3; i++) {
    Vector side = minus(strip->corners[(i + 1) % 3], strip->corners[i]);
    for (double walked = 0; walked < length(side);) {
      Vector point = plus(strip->corners[i], times(unit(side), walked));
      NearestFace nearest = face_tree_nearest(cracks, point, false, INFINITY);
      double clearance = (double)nearest.micrometers / 1000;
      if (clearance <= STRIP_WIDTH) return true;
      walked += clearance;
    }
  }
  return false;
}

// Rounding can open a crack a little wider in places. Such a place is parallel to the nearest part of
// the crack, which is more alongside it than above or below it.
static bool widens_crack(const Trimmer *trimmer, FaceTree *cracks, Vector point) {
  if (!faces_other_solid(trimmer, point, 1)) return false;
  const Face *crack = face_tree_nearest(cracks, point, false, INFINITY).face;
  Vector way = minus(face_nearest_point(crack, point), point), normal = trimmer->face->normal;
  return fabs(dot(crack->normal, normal)) > 0.5 &&
         fabs(dot(way, normal)) < STRIP_WIDTH + length(way) / 2;
}

// A ledge is what another solid has left of a face, so it's beside that solid from end to end.
static bool is_long_ledge(const Trimmer *trimmer, const Face *strip) {
  bool is_ledge = length(face_longest_side(strip)) > LONG_STRIP;
  for (int i = 0; i < 3 && is_ledge; i++) {
    is_ledge = look_around(trimmer, strip->corners[i], 1).is_beside;
  }
  return is_ledge;
}

// A wide wall's narrow triangle may still end as a ledge in a crack. So it's halved until each length
// of it is all beside a crack or all clear, and a length is only dropped if the wall is narrow there.
static void sort_length(Trimmer *trimmer, FaceTree *cracks, const Polygon *part) {
  Vector point = polygon_inner_point(part), along = unit(face_longest_side(trimmer->face));
  double radius = 0, span = 0;
  for (int i = 0; i < part->size; i++) {
    radius = fmax(radius, length(minus(part->corners[i], point)));
    span = fmax(span, 2 * fabs(dot(minus(part->corners[i], point), along)));
  }

  bool is_short = span < STRIP_WIDTH;
  const Face *crack = face_tree_nearest(cracks, point, false, STRIP_WIDTH + radius).face;
  bool is_by_crack = crack && is_beside(crack, point);
  for (int i = 0; i < part->size && is_by_crack && !is_short; i++) {
    is_by_crack = is_beside(crack, part->corners[i]);
  }

  // It needs more room than a crack has, since the next solid's crack may be just ahead of a ledge.
  if (is_by_crack && (span > LONG_STRIP || !is_wide_at(trimmer, point, 1, STRIP_ROOM))) return;
  if (!crack || is_short) {
    face_list_push_piece(&trimmer->trimmed->walls, trimmer->face, part, false);
    return;
  }
  Polygon one = *part, other = *part;
  polygon_clip(&one, (Plane){point, along});
  polygon_clip(&other, plane_reversed((Plane){point, along}));
  sort_length(trimmer, cracks, &one);
  sort_length(trimmer, cracks, &other);
}

static void sort_strip(Trimmer *trimmer, FaceTree *cracks, const Face *strip) {
  trimmer->face = strip;
  Polygon whole = polygon_of(strip);
  if (widens_crack(trimmer, cracks, polygon_inner_point(&whole))) {
    face_list_push(&trimmer->trimmed->cracks, strip);
  } else if (!runs_by_crack(cracks, strip)) {
    face_list_push(&trimmer->trimmed->walls, strip);
  } else if (is_long_ledge(trimmer, strip)) {
    face_list_push(&trimmer->trimmed->cracks, strip);
  } else {
    sort_length(trimmer, cracks, &whole);
  }
}

// Returns false if there isn't enough memory.
static bool sort_strips(Trimmer *trimmer) {
  Trimmed *trimmed = trimmer->trimmed;
  FaceTree *cracks = NULL;
  if (trimmed->cracks.size > 0) {
    Face *copies = calloc(trimmed->cracks.size, sizeof *copies);
    if (!copies) return false;
    memcpy(copies, trimmed->cracks.items, trimmed->cracks.size * sizeof *copies);
    cracks = face_tree_open(copies, trimmed->cracks.size);
    if (!cracks) return false;
  }

  for (size_t i = 0; i < trimmer->strips.size; i++) {
    const Face *strip = &trimmer->strips.items[i];
    if (cracks) {
      sort_strip(trimmer, cracks, strip);
    } else {
      face_list_push(&trimmed->walls, strip);
    }
  }
  if (cracks) face_tree_close(cracks);
  return true;
}

static bool is_out_of_memory(const Trimmer *trimmer) {
  return trimmer->cutter.neighbors.is_out_of_memory || trimmer->strips.is_out_of_memory ||
         trimmer->trimmed->walls.is_out_of_memory || trimmer->trimmed->cracks.is_out_of_memory;
}

bool trim_faces(const FaceTree *design, TrimOptions options, Trimmed *trimmed) {
  *trimmed = (Trimmed){0};
  size_t count;
  const Face *faces = face_tree_faces(design, &count);
  uint32_t last_sheet = 0;
  for (size_t i = 0; i < count; i++) {
    if (faces[i].sheet > last_sheet) last_sheet = faces[i].sheet;
  }
  if (last_sheet == 0) return true;

  SheetKind *kinds = calloc((size_t)last_sheet + 1, sizeof *kinds);
  if (!kinds) return false;
  Trimmer trimmer = {.probe = {design, options.ray_axis}, .cutter = {.faces = design}, .trimmed = trimmed};
  for (size_t i = 0; i < count; i++) survey_face(&trimmer, &faces[i], &kinds[faces[i].sheet]);
  for (size_t i = 0; i < count && !is_out_of_memory(&trimmer); i++) {
    SheetKind kind = kinds[faces[i].sheet];
    if (kind == SHEET_EXPOSED) {
      face_list_push(&trimmed->walls, &faces[i]);
      continue;
    }
    trimmed->is_changed = true;
    if (kind == SHEET_BURIED || !boxes_touch(box_around(&faces[i], 1), options.near)) continue;
    trimmer.face = &faces[i];
    cutter_start(&trimmer.cutter, &faces[i]);
    Polygon whole = polygon_of(&faces[i]);
    if (options.may_keep_buried && is_all_backed(&trimmer, &whole)) {
      face_list_push(&trimmed->walls, &faces[i]);
    } else {
      cutter_cut(&trimmer.cutter, sort_piece, &trimmer);
    }
  }

  bool is_sorted = sort_strips(&trimmer);
  free(kinds);
  free(trimmer.strips.items);
  free(trimmer.cutter.neighbors.items);
  return is_sorted && !is_out_of_memory(&trimmer);
}
