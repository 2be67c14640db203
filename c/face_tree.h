// Finds the face of a design that's nearest to a point. Lengths are in millimeters.
#ifndef FACE_TREE_H
#define FACE_TREE_H

#include <stdbool.h>
#include <stddef.h>
#include <stdint.h>

typedef struct FaceTree FaceTree;

typedef struct {
  uint8_t wall;
  int64_t micrometers;  // The distance from the point.
} NearestFace;

// `corners` has nine numbers for each face, and `walls` has one. There must be a face, and each must
// have some area, and run counterclockwise as seen from outside the design. Returns NULL if there
// isn't enough memory.
FaceTree *face_tree_open(const int32_t *corners, const uint8_t *walls, size_t face_count);

void face_tree_close(FaceTree *tree);

// Distances are compared to the micrometer. Off an edge of the design, two faces are equally near,
// and the one that the point is more squarely in front of wins. If that's a tie too, the lower wall
// wins, so the order of the faces never matters. For a point that `is_inside` the design, a face's
// front is its inner side.
//
// The tree remembers its last answer, so it's quickest when each point is near the one before.
NearestFace face_tree_nearest(FaceTree *tree, double x, double y, double z, bool is_inside);

#endif
