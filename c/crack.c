#include "crack.h"

// The most that rounding its corners can have tilted a face, in radians.
static double rounding_tilt(const Face *face) {
  return CRACK_WIDTH * length(face_longest_side(face)) / length(face_span(face));
}

bool may_crack(const Face *face, const Face *other) {
  if (dot(face->normal, other->normal) >= 0) return false;
  bool has_gap = false;
  for (int i = 0; i < 3; i++) has_gap |= face_height(face, other->corners[i]) > ON_PLANE;
  return has_gap && length(cross(face->normal, other->normal)) <=
                        0.01 + rounding_tilt(face) + rounding_tilt(other);
}

Plane crack_bound(const Face *face, const Face *other, int bound) {
  if (bound == 0) return plane_of(other);
  if (bound == 1) return plane_reversed(plane_ahead(other, CRACK_WIDTH));
  Vector from = other->corners[bound - 2], to = other->corners[(bound - 1) % 3];
  return (Plane){from, unit(cross(minus(to, from), face->normal))};
}

bool is_crack_side(const Face *face, Vector point, const Face *other) {
  if (!may_crack(face, other)) return false;
  for (int bound = 0; bound < CRACK_BOUNDS; bound++) {
    if (plane_height(crack_bound(face, other, bound), point) <= 0) return false;
  }
  return true;
}

// A search for two faces that have a point between them. Where cracks cross, it's just off both.
typedef struct {
  const FaceTree *solid;
  Vector point;
  const Face *first;  // NULL while that one is being looked for.
  bool is_found;
} CrackSearch;

static void try_crack_side(void *state, const Face *face) {
  CrackSearch *search = state;
  double height = face_height(face, search->point);
  if (search->is_found || height < -ON_PLANE || !is_beside(face, search->point)) return;
  if (search->first) {
    double width = height + face_height(search->first, search->point);
    search->is_found = width <= CRACK_WIDTH && may_crack(search->first, face);
    return;
  }
  search->first = face;
  face_tree_visit(search->solid, box_by(search->point), try_crack_side, search);
  search->first = NULL;
}

bool is_in_crack(const FaceTree *solid, Vector point) {
  CrackSearch search = {.solid = solid, .point = point};
  face_tree_visit(solid, box_by(point), try_crack_side, &search);
  return search.is_found;
}
