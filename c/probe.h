// Says what's around a point near a face, by casting a ray from it through the mesh's faces.
#ifndef PROBE_H
#define PROBE_H

#include "face_tree.h"
#include "winding.h"

typedef struct {
  const FaceTree *faces;
  int axis;  // Rays run along this. It's quickest if that passes the fewest faces.
} Probe;

// The shells that are around a point.
typedef struct {
  Winding winding;
  int64_t undecided;  // How many times those that are ROLE_PILLAR_OR_VOID wind around it.
} Enclosure;

// Looks at `height` in front of a point on the face.
Enclosure probe_shells(Probe probe, const Face *face, Vector point, double height);

static inline bool is_in_solid(Enclosure around) {
  return winding_is_inside(around.winding) || (around.winding.others == 0 && around.undecided != 0);
}

static inline bool probe_finds_solid(Probe probe, const Face *face, Vector point, double height) {
  return is_in_solid(probe_shells(probe, face, point, height));
}

#endif
