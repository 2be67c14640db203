#include "touch.h"

#include "trim.h"

typedef struct {
  Face other;
  bool *is_touched;  // Each face's `sheet` is its place in this.
} Touches;

static void note_touch(void *state, const Face *face) {
  Touches *touches = state;
  bool *is_touched = &touches->is_touched[face->sheet];
  *is_touched = *is_touched || faces_touch(face, &touches->other);
}

bool touch_find(const int32_t *corners, size_t count, const int32_t *others, size_t other_count,
                bool *is_touched) {
  FaceList faces = {0};
  if (!face_list_read(&faces, corners, count, box_grown((Box){0}, INFINITY))) return false;
  if (faces.size == 0) return true;

  FaceTree *tree = face_tree_open(faces.items, faces.size);
  if (!tree) return false;
  Touches touches = {.is_touched = is_touched};
  for (size_t i = 0; i < other_count; i++) {
    if (!face_set_corners(&touches.other, others + 9 * i)) continue;
    face_tree_visit(tree, box_around(&touches.other, 1), note_touch, &touches);
  }
  face_tree_close(tree);
  return true;
}
