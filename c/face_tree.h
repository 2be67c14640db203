// Finds the face of a mesh that's nearest to a point. Lengths are in millimeters.
#ifndef FACE_TREE_H
#define FACE_TREE_H

#include <stddef.h>

#include "face.h"

typedef struct FaceTree FaceTree;

typedef struct {
  const Face *face;
  int64_t micrometers;  // The distance from the point.
} NearestFace;

// The faces of a closed mesh. `corners` has nine numbers for each, and the other lists have one.
// There must be a face, and each must have some area, and run counterclockwise as seen from outside.
typedef struct {
  const int32_t *corners;
  const uint8_t *walls, *opposite_walls;
  const uint32_t *sheets;
  const ShellRole *roles;
  size_t count;
} GivenFaces;

// Takes over `faces`, which has to come from malloc, and reorders it. There must be a face. Returns
// NULL, having freed them, if there isn't enough memory.
FaceTree *face_tree_open(Face *faces, size_t face_count);

// Returns NULL if there isn't enough memory.
FaceTree *face_tree_read(GivenFaces given);

void face_tree_close(FaceTree *tree);

const Face *face_tree_faces(const FaceTree *tree, size_t *face_count);

Box box_around(const Face *faces, size_t count);

typedef void VisitFace(void *state, const Face *face);

// Visits every face that touches the box, and some others nearby.
void face_tree_visit(const FaceTree *tree, Box box, VisitFace *visit, void *state);

// Distances are compared to the micrometer. Off an edge of the solid, two faces are equally near,
// and the one that the point is more squarely in front of wins. If that's a tie too, the lower wall
// wins, so the order of the faces never matters. For a point that `is_inside` the solid, a face's
// front is its inner side.
//
// The result has no face if there's none within `reach`, which may be INFINITY.
//
// The tree remembers its last answer, so it's quickest when each point is near the one before.
NearestFace face_tree_nearest(FaceTree *tree, Vector point, bool is_inside, double reach);

// Returns the point of a face that's nearest to `point`.
Vector face_nearest_point(const Face *face, Vector point);

static inline double face_distance(const Face *face, Vector point) {
  return length(minus(face_nearest_point(face, point), point));
}

int64_t to_micrometers(double millimeters);

#endif
