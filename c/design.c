#include "design.h"

#include <stdlib.h>

#include "crack.h"
#include "trim.h"

struct Design {
  FaceTree *walls;
  FaceTree *cracks;  // NULL if there are none.
};

// Replaces the design's faces with those of the whole. Returns false if there isn't enough memory.
static bool join_solids(Design *design) {
  Trimmed trimmed;
  TrimOptions options = {.near = box_grown((Box){0}, INFINITY)};
  bool is_trimmed = trim_faces(design->walls, options, &trimmed);

  // A design that's too thin to have any walls keeps its faces, since a voxel needs one.
  if (!is_trimmed || !trimmed.is_changed || trimmed.walls.size == 0) {
    free(trimmed.walls.items);
    free(trimmed.cracks.items);
    return is_trimmed;
  }
  face_tree_close(design->walls);
  design->walls = face_tree_open(trimmed.walls.items, trimmed.walls.size);
  if (trimmed.cracks.size == 0) return design->walls;
  design->cracks = face_tree_open(trimmed.cracks.items, trimmed.cracks.size);
  return design->walls && design->cracks;
}

Design *design_open(GivenFaces given) {
  Design *design = calloc(1, sizeof *design);
  if (!design) return NULL;
  design->walls = face_tree_read(given);
  if (design->walls && join_solids(design)) return design;
  design_close(design);
  return NULL;
}

void design_close(Design *design) {
  if (design->walls) face_tree_close(design->walls);
  if (design->cracks) face_tree_close(design->cracks);
  free(design);
}

// Where a crack comes out, it parts walls that would have met. They're all taken to be equally near,
// so as off any edge, the one that the point is most squarely in front of wins.
typedef struct {
  Vector point, on_wall;
  bool is_inside;
  int64_t distance;  // From the point to `on_wall`, in micrometers.
  int64_t height;    // In front of the best wall so far, but no more than the distance.
  uint8_t wall;
} Mouth;

#define MOUTH_REACH (2 * STRIP_WIDTH)

static void try_at_mouth(void *state, const Face *face) {
  Mouth *mouth = state;
  if (face_distance(face, mouth->on_wall) > MOUTH_REACH) return;
  int64_t height = to_micrometers((mouth->is_inside ? -1 : 1) * face_height(face, mouth->point));
  if (height > mouth->distance) height = mouth->distance;
  if (height > mouth->height || (height == mouth->height && face->wall < mouth->wall)) {
    mouth->height = height;
    mouth->wall = face->wall;
  }
}

static NearestWall across_mouth(const Design *design, Mouth mouth) {
  Box near = box_grown((Box){mouth.on_wall, mouth.on_wall}, MOUTH_REACH);
  face_tree_visit(design->walls, near, try_at_mouth, &mouth);

  // A point that's square to the mouth itself is as deep as if the wall went on across it.
  double distance = (double)mouth.distance / 1000, height = (double)mouth.height / 1000;
  bool is_square = height > 0 && distance * distance - height * height <= MOUTH_REACH * MOUTH_REACH;
  return (NearestWall){mouth.wall, is_square ? mouth.height : mouth.distance};
}

NearestWall design_nearest_wall(Design *design, Vector point, bool is_inside) {
  NearestFace nearest = face_tree_nearest(design->walls, point, is_inside, INFINITY);
  NearestWall plain = {nearest.face->wall, nearest.micrometers};
  if (!design->cracks) return plain;

  // A voxel in a crack is overbreak that's no distance from the design, however far off a wall is.
  if (!is_inside) {
    NearestFace side = face_tree_nearest(design->cracks, point, false, STRIP_WIDTH);
    if (side.face && side.micrometers < nearest.micrometers) {
      return (NearestWall){side.face->wall, side.micrometers};
    }
  }

  Vector on_wall = face_nearest_point(nearest.face, point);
  if (!face_tree_nearest(design->cracks, on_wall, false, STRIP_WIDTH).face) return plain;
  return across_mouth(design, (Mouth){point, on_wall, is_inside, plain.micrometers, INT64_MIN, 0});
}
