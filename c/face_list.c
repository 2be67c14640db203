#include "face_list.h"

#include <stdlib.h>

#include "face_tree.h"

// A triangle that's narrower than this is an accident of the arithmetic.
#define LEAST_WIDTH (10 * ON_PLANE)

void face_list_push(FaceList *list, const Face *face) {
  if (list->size == list->capacity) {
    size_t capacity = list->capacity ? 2 * list->capacity : 64;
    Face *items = realloc(list->items, capacity * sizeof *items);
    if (!items) {
      list->is_out_of_memory = true;
      return;
    }
    list->items = items;
    list->capacity = capacity;
  }
  list->items[list->size++] = *face;
}

void face_list_push_piece(FaceList *list, const Face *face, const Polygon *piece, bool is_turned) {
  for (int i = 2; i < piece->size; i++) {
    Face part = *face;
    part.corners[0] = piece->corners[0];
    part.corners[1] = piece->corners[i - 1];
    part.corners[2] = piece->corners[i];
    Polygon triangle = polygon_of(&part);
    if (polygon_width(&triangle) < LEAST_WIDTH) continue;
    if (is_turned) part = face_turned_over(part);
    face_list_push(list, &part);
  }
}

bool face_list_read(FaceList *list, const int32_t *corners, size_t count, Box near) {
  for (size_t i = 0; i < count && !list->is_out_of_memory; i++) {
    Face face = {0};
    if (!face_set_corners(&face, corners + 9 * i)) continue;
    if (boxes_touch(box_around(&face, 1), near)) face_list_push(list, &face);
  }
  if (list->is_out_of_memory) free(list->items);
  return !list->is_out_of_memory;
}
