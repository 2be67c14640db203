#include "design.h"

#include <assert.h>
#include <stdlib.h>

#include "face_tree.h"

struct Design {
  FaceTree *walls;
};

static Face read_face(const int32_t *numbers, uint8_t wall) {
  Face face = {.wall = wall};
  for (int i = 0; i < 9; i++) face.corners[i / 3].at[i % 3] = numbers[i];
  assert(length(face_span(&face)) > 0);
  face.normal = unit(face_span(&face));
  return face;
}

Design *design_open(const int32_t *corners, const uint8_t *walls, size_t face_count) {
  Face *faces = calloc(face_count, sizeof *faces);
  if (!faces) return NULL;
  for (size_t i = 0; i < face_count; i++) faces[i] = read_face(corners + 9 * i, walls[i]);
  FaceTree *tree = face_tree_open(faces, face_count);
  if (!tree) return NULL;

  Design *design = malloc(sizeof *design);
  if (!design) {
    face_tree_close(tree);
    return NULL;
  }
  *design = (Design){tree};
  return design;
}

void design_close(Design *design) {
  face_tree_close(design->walls);
  free(design);
}

NearestWall design_nearest_wall(Design *design, Vector point, bool is_inside) {
  NearestFace nearest = face_tree_nearest(design->walls, point, is_inside);
  return (NearestWall){nearest.face->wall, nearest.micrometers};
}
