#include "prior.h"

#include <stdlib.h>

#include "trim.h"

static bool keep_near(Prior *prior, const Face *faces, size_t count) {
  for (size_t i = 0; i < count; i++) {
    if (boxes_touch(box_around(&faces[i], 1), prior->near)) face_list_push(&prior->faces, &faces[i]);
  }
  return !prior->faces.is_out_of_memory;
}

static int shortest_axis(Box box) {
  Vector size = minus(box.high, box.low);
  int axis = size.at[1] < size.at[0] ? 1 : 0;
  return size.at[2] < size.at[axis] ? 2 : axis;
}

// The faces are trimmed because some may have no void beside them, as where two pillars overlap or
// one is flush with a wall. The sides of a crack do have, so they're kept.
bool prior_add(Prior *prior, GivenFaces solid) {
  FaceTree *drawn = face_tree_read(solid);
  if (!drawn) return false;
  size_t count;
  const Face *faces = face_tree_faces(drawn, &count);
  TrimOptions options = {
      .near = prior->near,
      .ray_axis = shortest_axis(box_around(faces, count)),
      .may_keep_buried = true,  // They're never the nearest to a point outside.
  };
  Trimmed trimmed;
  bool is_added = trim_faces(drawn, options, &trimmed);
  if (is_added && trimmed.is_changed) {
    is_added = keep_near(prior, trimmed.walls.items, trimmed.walls.size) &&
               keep_near(prior, trimmed.cracks.items, trimmed.cracks.size);
  } else if (is_added) {
    is_added = keep_near(prior, faces, count);
  }
  free(trimmed.walls.items);
  free(trimmed.cracks.items);
  face_tree_close(drawn);
  return is_added;
}

bool prior_finish(Prior *prior) {
  if (prior->faces.size == 0) return true;
  prior->tree = face_tree_open(prior->faces.items, prior->faces.size);
  prior->faces = (FaceList){0};
  return prior->tree;
}

void prior_close(Prior *prior) {
  free(prior->faces.items);
  if (prior->tree) face_tree_close(prior->tree);
}

int64_t prior_distance(Prior *prior, Vector point, int64_t limit) {
  if (!prior->tree || limit <= 0) return limit;
  NearestFace nearest = face_tree_nearest(prior->tree, point, false, (double)limit / 1000);
  return nearest.face ? nearest.micrometers : limit;
}
