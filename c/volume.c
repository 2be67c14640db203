// A volume is the sum of some pyramids. They have one apex, and each has a piece of the solid's surface
// for its base.
#include "volume.h"

#include <stdlib.h>

#include "cutter.h"
#include "probe.h"

typedef struct {
  Probe probe;
  Vector apex;
  double volume;
} Pyramids;

static void add_pyramid(void *state, const Piece *piece) {
  Pyramids *sum = state;
  Vector point = polygon_inner_point(piece->outline);
  Enclosure behind = probe_shells(sum->probe, piece->face, point, -ON_PLANE);
  Enclosure ahead = probe_shells(sum->probe, piece->face, point, ON_PLANE);
  int side = is_in_solid(behind) - is_in_solid(ahead);

  // Faces that lie on each other share one pyramid. It's the pillars' only if the others cancel.
  int64_t others = behind.winding.others - ahead.winding.others;
  int64_t sharers = others != 0 ? others : behind.winding.pillars - ahead.winding.pillars;
  if (side == 0 || is_pillar(piece->face->role) != (others == 0)) return;
  double height = -side * face_height(piece->face, sum->apex);
  sum->volume += polygon_area(piece->outline) * height / 3 / (double)sharers;
}

bool volume_find(const FaceTree *solid, double *volume) {
  size_t count;
  const Face *faces = face_tree_faces(solid, &count);
  Cutter cutter = {.faces = solid};
  Pyramids sum = {.probe = {.faces = solid}, .apex = faces[0].corners[0]};
  for (size_t i = 0; i < count && !cutter.neighbors.is_out_of_memory; i++) {
    cutter_start(&cutter, &faces[i]);
    cutter_cut(&cutter, add_pyramid, &sum);
  }
  free(cutter.neighbors.items);
  *volume = sum.volume;
  return !cutter.neighbors.is_out_of_memory;
}
