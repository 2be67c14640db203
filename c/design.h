// Says which wall of a design a point counts against. Lengths are in millimeters.
#ifndef DESIGN_H
#define DESIGN_H

#include <stddef.h>

#include "face.h"

typedef struct Design Design;

typedef struct {
  uint8_t wall;
  int64_t micrometers;  // The distance from the point.
} NearestWall;

// `corners` has nine numbers for each face, and `walls` has one. There must be a face, and each must
// have some area, and run counterclockwise as seen from outside the design. Returns NULL if there
// isn't enough memory.
Design *design_open(const int32_t *corners, const uint8_t *walls, size_t face_count);

void design_close(Design *design);

// It's quickest when each point is near the one before.
NearestWall design_nearest_wall(Design *design, Vector point, bool is_inside);

#endif
