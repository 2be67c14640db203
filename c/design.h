// Says which wall of a design a point counts against. Lengths are in millimeters.
#ifndef DESIGN_H
#define DESIGN_H

#include "face_tree.h"

typedef struct Design Design;

typedef struct {
  uint8_t wall;
  int64_t micrometers;  // The distance from the point.
} NearestWall;

// Returns NULL if there isn't enough memory.
Design *design_open(GivenFaces given);

void design_close(Design *design);

// It's quickest when each point is near the one before.
NearestWall design_nearest_wall(Design *design, Vector point, bool is_inside);

#endif
