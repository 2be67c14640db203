#include "probe.h"

typedef struct {
  Vector start;
  int axis;
  Enclosure around;
} Ray;

static void cross_face(void *state, const Face *face) {
  Ray *ray = state;
  double facing = face->normal.at[ray->axis];
  if (facing * face_height(face, ray->start) >= 0) return;
  int u = (ray->axis + 1) % 3, v = (ray->axis + 2) % 3;
  for (int i = 0; i < 3; i++) {
    // Two faces that share an edge compare the same products, so no ray slips between them.
    Vector p = minus(face->corners[i], ray->start), q = minus(face->corners[(i + 1) % 3], ray->start);
    double left = p.at[u] * q.at[v], right = p.at[v] * q.at[u];
    if (facing > 0 ? left <= right : left >= right) return;
  }
  winding_add(&ray->around.winding, facing > 0 ? 1 : -1, is_pillar(face->role));
  if (face->role == ROLE_PILLAR_OR_VOID) ray->around.undecided += facing > 0 ? 1 : -1;
}

Enclosure probe_shells(Probe probe, const Face *face, Vector point, double height) {
  Ray ray = {.start = plus(point, times(face->normal, height)), .axis = probe.axis};
  Box path = {ray.start, ray.start};
  path.high.at[ray.axis] = INFINITY;
  face_tree_visit(probe.faces, path, cross_face, &ray);
  return ray.around;
}
