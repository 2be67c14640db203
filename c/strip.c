#include "strip.h"

#include <stdlib.h>
#include <string.h>

#include "crack.h"

// How far to look in front of a strip. A ray from a whole millimeter could slip along faces' edges.
#define STRIP_ROOM (STRIP_WIDTH - 0.01)

// A strip that's alongside a crack for longer than this is part of it. If it's really the edge of a
// wide wall, that only widens the crack's mouth, and it would be slow to find out.
#define LONG_STRIP (10 * STRIP_WIDTH)

// Whether the surface at a point is wider than a strip, however it's divided. Along each of four
// lines, it has to go on one way or the other, give or take a crack's width, with `room` in front.
static bool is_wide_at(Probe probe, const Face *face, Vector point, int side, double room) {
  Vector line = unit(minus(face->corners[1], face->corners[0]));
  for (int i = 0; i < 4; i++) {
    bool goes_on = false;
    for (int way = -1; way <= 1 && !goes_on; way += 2) {
      Vector aside = plus(point, times(line, way * 2 * STRIP_WIDTH));
      goes_on = !probe_finds_solid(probe, face, aside, side * CRACK_WIDTH) &&
                !probe_finds_solid(probe, face, aside, side * room) &&
                probe_finds_solid(probe, face, aside, -side * CRACK_WIDTH);
    }
    if (!goes_on) return false;
    line = unit(plus(line, cross(face->normal, line)));
  }
  return true;
}

// What other sheets do within a strip's width of a point on a face.
typedef struct {
  Vector point, ahead;
  uint32_t sheet;
  bool is_beside, is_across;  // The second is for one that passes between the point and `ahead`.
} Surroundings;

static void note_surrounding(void *state, const Face *face) {
  Surroundings *around = state;
  if (face->sheet == around->sheet || !is_beside(face, around->point)) return;
  around->is_beside = true;
  double near = face_height(face, around->point), far = face_height(face, around->ahead);
  if (near * far >= 0) return;
  Vector way = times(minus(around->ahead, around->point), near / (near - far));
  around->is_across |= face_distance(face, plus(around->point, way)) < ON_PLANE;
}

static Surroundings look_around(Probe probe, const Face *face, Vector point, int side) {
  Vector ahead = plus(point, times(face->normal, side * STRIP_ROOM));
  Surroundings around = {.point = point, .ahead = ahead, .sheet = face->sheet};
  face_tree_visit(probe.faces, box_by(point), note_surrounding, &around);
  return around;
}

// A notch in the face's own sheet doesn't count, since the whole has that too.
static bool faces_other_solid(Probe probe, const Face *face, Vector point, int side) {
  return probe_finds_solid(probe, face, point, side * STRIP_ROOM) &&
         look_around(probe, face, point, side).is_across;
}

// Three solids can leave a thin shaft between them, no two of whose sides are parallel.
bool strip_is_in_shaft(Probe probe, const Face *face, Vector point, int side) {
  return faces_other_solid(probe, face, point, side) &&
         !is_wide_at(probe, face, point, side, CRACK_WIDTH);
}

// A ledge can run from an open wall into a crack, so this walks all the way around the strip.
static bool runs_by_crack(FaceTree *cracks, const Face *strip) {
  for (int i = 0; i < 3; i++) {
    Vector side = minus(strip->corners[(i + 1) % 3], strip->corners[i]);
    for (double walked = 0; walked < length(side);) {
      Vector point = plus(strip->corners[i], times(unit(side), walked));
      NearestFace nearest = face_tree_nearest(cracks, point, false, INFINITY);
      double clearance = (double)nearest.micrometers / 1000;
      if (clearance <= STRIP_WIDTH) return true;
      walked += clearance;
    }
  }
  return false;
}

// Rounding can open a crack a little wider in places. Such a place is parallel to the nearest part of
// the crack, which is more alongside it than above or below it.
static bool widens_crack(Probe probe, FaceTree *cracks, const Face *strip, Vector point) {
  if (!faces_other_solid(probe, strip, point, 1)) return false;
  const Face *crack = face_tree_nearest(cracks, point, false, INFINITY).face;
  Vector way = minus(face_nearest_point(crack, point), point), normal = strip->normal;
  return fabs(dot(crack->normal, normal)) > 0.5 &&
         fabs(dot(way, normal)) < STRIP_WIDTH + length(way) / 2;
}

// A ledge is what another solid has left of a face, so it's beside that solid from end to end.
static bool is_long_ledge(Probe probe, const Face *strip) {
  bool is_ledge = length(face_longest_side(strip)) > LONG_STRIP;
  for (int i = 0; i < 3 && is_ledge; i++) {
    is_ledge = look_around(probe, strip, strip->corners[i], 1).is_beside;
  }
  return is_ledge;
}

typedef struct {
  Probe probe;
  FaceTree *known_cracks;  // A copy of `cracks` from before any strip was added to it.
  FaceList *walls, *cracks;
} Sorter;

// A wide wall's narrow triangle may still end as a ledge in a crack. So it's halved until each length
// of it is all beside a crack or all clear, and a length is only dropped if the wall is narrow there.
static void sort_length(const Sorter *sorter, const Face *strip, const Polygon *part) {
  Vector point = polygon_inner_point(part), along = unit(face_longest_side(strip));
  double radius = 0, span = 0;
  for (int i = 0; i < part->size; i++) {
    radius = fmax(radius, length(minus(part->corners[i], point)));
    span = fmax(span, 2 * fabs(dot(minus(part->corners[i], point), along)));
  }

  bool is_short = span < STRIP_WIDTH;
  const Face *crack = face_tree_nearest(sorter->known_cracks, point, false, STRIP_WIDTH + radius).face;
  bool is_by_crack = crack && is_beside(crack, point);
  for (int i = 0; i < part->size && is_by_crack && !is_short; i++) {
    is_by_crack = is_beside(crack, part->corners[i]);
  }

  // It needs more room than a crack has, since the next solid's crack may be just ahead of a ledge.
  if (is_by_crack && (span > LONG_STRIP || !is_wide_at(sorter->probe, strip, point, 1, STRIP_ROOM))) {
    return;
  }
  if (!crack || is_short) {
    face_list_push_piece(sorter->walls, strip, part, false);
    return;
  }
  Polygon one = *part, other = *part;
  polygon_clip(&one, (Plane){point, along});
  polygon_clip(&other, plane_reversed((Plane){point, along}));
  sort_length(sorter, strip, &one);
  sort_length(sorter, strip, &other);
}

static void sort_strip(const Sorter *sorter, const Face *strip) {
  Polygon whole = polygon_of(strip);
  if (widens_crack(sorter->probe, sorter->known_cracks, strip, polygon_inner_point(&whole))) {
    face_list_push(sorter->cracks, strip);
  } else if (!runs_by_crack(sorter->known_cracks, strip)) {
    face_list_push(sorter->walls, strip);
  } else if (is_long_ledge(sorter->probe, strip)) {
    face_list_push(sorter->cracks, strip);
  } else {
    sort_length(sorter, strip, &whole);
  }
}

bool strips_sort(Probe probe, const FaceList *strips, FaceList *walls, FaceList *cracks) {
  if (cracks->size == 0) {
    for (size_t i = 0; i < strips->size; i++) face_list_push(walls, &strips->items[i]);
    return true;
  }

  Face *copies = calloc(cracks->size, sizeof *copies);
  if (!copies) return false;
  memcpy(copies, cracks->items, cracks->size * sizeof *copies);
  Sorter sorter = {probe, face_tree_open(copies, cracks->size), walls, cracks};
  if (!sorter.known_cracks) return false;
  for (size_t i = 0; i < strips->size; i++) sort_strip(&sorter, &strips->items[i]);
  face_tree_close(sorter.known_cracks);
  return true;
}
