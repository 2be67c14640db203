#include "design.h"

#include <assert.h>
#include <stdlib.h>

#include "face_tree.h"
#include "trim.h"

struct Design {
  FaceTree *walls;
};

static Face read_face(DesignFaces given, size_t index) {
  Face face = {
      .sheet = given.sheets[index],
      .wall = given.walls[index],
      .opposite_wall = given.opposite_walls[index],
      .in_pillar = given.in_pillar[index],
  };
  for (int i = 0; i < 9; i++) face.corners[i / 3].at[i % 3] = given.corners[9 * index + i];
  assert(length(face_span(&face)) > 0);
  face.normal = unit(face_span(&face));
  return face;
}

// Replaces the design's faces with those of the whole. Returns false if there isn't enough memory.
static bool join_solids(Design *design) {
  Trimmed trimmed;
  bool is_trimmed = trim_faces(design->walls, &trimmed);

  // A design that's too thin to have any walls keeps its faces, since a voxel needs one.
  if (!is_trimmed || !trimmed.is_changed || trimmed.walls.size == 0) {
    free(trimmed.walls.items);
    return is_trimmed;
  }
  face_tree_close(design->walls);
  design->walls = face_tree_open(trimmed.walls.items, trimmed.walls.size);
  return design->walls;
}

Design *design_open(DesignFaces given) {
  Design *design = calloc(1, sizeof *design);
  Face *faces = calloc(given.count, sizeof *faces);
  if (!design || !faces) {
    free(design);
    free(faces);
    return NULL;
  }

  for (size_t i = 0; i < given.count; i++) faces[i] = read_face(given, i);
  design->walls = face_tree_open(faces, given.count);
  if (design->walls && join_solids(design)) return design;
  design_close(design);
  return NULL;
}

void design_close(Design *design) {
  if (design->walls) face_tree_close(design->walls);
  free(design);
}

NearestWall design_nearest_wall(Design *design, Vector point, bool is_inside) {
  NearestFace nearest = face_tree_nearest(design->walls, point, is_inside);
  return (NearestWall){nearest.face->wall, nearest.micrometers};
}
