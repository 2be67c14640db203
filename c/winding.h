// Says whether a point is inside a closed mesh, from the triangles that a ray from it passes through.
#ifndef WINDING_H
#define WINDING_H

#include <stdbool.h>
#include <stdint.h>
#include <stdlib.h>

// How many times the mesh's pillars wind around the point, and how many times its other shells do.
typedef struct {
  int64_t pillars, others;
} Winding;

// `direction` is 1 or -1, by which way the triangle faces.
static inline void winding_add(Winding *winding, int direction, bool in_pillar) {
  *(in_pillar ? &winding->pillars : &winding->others) += direction;
}

// Each pillar takes away one of the shells around it, and any that are left over take nothing.
static inline bool winding_is_inside(Winding winding) {
  bool is_opposed = winding.pillars * winding.others < 0;
  return is_opposed ? llabs(winding.others) > llabs(winding.pillars) : winding.others != 0;
}

#endif
