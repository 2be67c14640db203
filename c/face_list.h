// A list of faces that grows. It starts as zeros, and its owner frees its items.
#ifndef FACE_LIST_H
#define FACE_LIST_H

#include <stddef.h>

#include "polygon.h"

typedef struct {
  Face *items;
  size_t size, capacity;
  bool is_out_of_memory;  // A face couldn't be added. This stays set, so it can be tested at the end.
} FaceList;

void face_list_push(FaceList *list, const Face *face);

// Adds a piece of a face, as triangles that are otherwise like that face, or like its back.
void face_list_push_piece(FaceList *list, const Face *face, const Polygon *piece, bool is_turned);

// Adds each triangle that has some area and touches `near`. Returns false, having freed the list, if
// there isn't enough memory.
bool face_list_read(FaceList *list, const int32_t *corners, size_t count, Box near);

#endif
