// The thin surfaces are usually few, so they go in the tree, and the solid's triangles are looked up.
#include "touch.h"

#include <stdlib.h>

#include "crack.h"
#include "face_list.h"

// A crack only counts on a thin surface's two broad sides, and not at its rim. Otherwise a sliver that
// stops just short of the walls would be a lift. So a face counts if the cosine of its angle to the
// largest is at least this. That's about 25 degrees, which is far from a rim's 90, and allows for
// rounding and for warp.
#define BROAD_SIDE_COSINE 0.9

typedef struct {
  Vector span;  // Its largest face's, which says which way it lies.
  bool is_touched, has_crack_ahead, has_crack_behind;
} ThinSurface;

typedef struct {
  Face other;
  ThinSurface *surfaces;
} Touches;

// Whether the other face has a point on this one, or up to `height` straight in front of it.
static bool faces_within(const Face *face, const Face *other, double height) {
  Polygon whole = polygon_of(face);
  return comes_within(face, &whole, other, height, 0);
}

static void note_touch(void *state, const Face *face) {
  Touches *touches = state;
  ThinSurface *surface = &touches->surfaces[face->thin_surface];
  surface->is_touched = surface->is_touched || faces_within(face, &touches->other, 0);
  double facing = dot(face->normal, unit(surface->span));
  if (surface->is_touched || fabs(facing) < BROAD_SIDE_COSINE) return;

  // Nothing says which way a sliver's faces should face.
  Face turned = face_turned_over(*face);
  const Face *front = facing > 0 ? face : &turned, *back = facing > 0 ? &turned : face;
  surface->has_crack_ahead |= faces_within(front, &touches->other, CRACK_WIDTH);
  surface->has_crack_behind |= faces_within(back, &touches->other, CRACK_WIDTH);
}

static bool read_surfaces(const int32_t *corners, const uint32_t *sizes, size_t count,
                          ThinSurface *surfaces, FaceList *faces) {
  for (size_t surface = 0; surface < count; corners += 9 * (size_t)sizes[surface++]) {
    size_t first = faces->size;
    if (!face_list_read(faces, corners, sizes[surface], box_grown((Box){0}, INFINITY))) return false;
    for (size_t i = first; i < faces->size; i++) {
      faces->items[i].thin_surface = (uint32_t)surface;
      Vector span = face_span(&faces->items[i]);
      if (length(span) > length(surfaces[surface].span)) surfaces[surface].span = span;
    }
  }
  return true;
}

bool touch_find(const int32_t *surfaces, const uint32_t *sizes, size_t surface_count,
                const int32_t *solid, size_t solid_size, bool *is_touched) {
  Touches touches = {.surfaces = calloc(surface_count, sizeof *touches.surfaces)};
  FaceList faces = {0};
  bool is_read =
      touches.surfaces && read_surfaces(surfaces, sizes, surface_count, touches.surfaces, &faces);
  FaceTree *tree = is_read && faces.size > 0 ? face_tree_open(faces.items, faces.size) : NULL;
  if (!tree) {
    free(touches.surfaces);
    return is_read && faces.size == 0;
  }

  for (size_t i = 0; i < solid_size; i++) {
    if (!face_set_corners(&touches.other, solid + 9 * i)) continue;
    Box near = box_grown(box_around(&touches.other, 1), CRACK_WIDTH);
    face_tree_visit(tree, near, note_touch, &touches);
  }
  for (size_t i = 0; i < surface_count; i++) {
    ThinSurface surface = touches.surfaces[i];
    is_touched[i] = surface.is_touched || (surface.has_crack_ahead && surface.has_crack_behind);
  }
  face_tree_close(tree);
  free(touches.surfaces);
  return true;
}
