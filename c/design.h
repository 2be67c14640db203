// Says which wall of a design a point counts against. Lengths are in millimeters.
#ifndef DESIGN_H
#define DESIGN_H

#include <stddef.h>

#include "face_tree.h"

typedef struct Design Design;

typedef struct {
  uint8_t wall;
  int64_t micrometers;  // The distance from the point.
} NearestWall;

// The faces of a design's solids. `corners` has nine numbers for each, and the other lists have one.
// There must be a face, and each must have some area, and run counterclockwise as seen from outside.
typedef struct {
  const int32_t *corners;
  const uint8_t *walls, *opposite_walls;
  const uint32_t *sheets;
  const ShellRole *roles;
  size_t count;
} DesignFaces;

// Returns the faces as they're drawn, or NULL if there isn't enough memory.
FaceTree *design_read_faces(DesignFaces given);

// Returns NULL if there isn't enough memory.
Design *design_open(DesignFaces given);

void design_close(Design *design);

// It's quickest when each point is near the one before.
NearestWall design_nearest_wall(Design *design, Vector point, bool is_inside);

#endif
