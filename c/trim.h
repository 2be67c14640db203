// Trims the faces of a design's solids down to the surface of the one solid that they make together.
#ifndef TRIM_H
#define TRIM_H

#include "face_tree.h"

typedef struct {
  Face *items;
  size_t size, capacity;
} FaceList;

typedef struct {
  FaceList walls;   // The faces, and the parts of faces, that have design on one side only.
  bool is_changed;  // If it's false, the faces that were given are the walls, so use those.
} Trimmed;

// Returns false if there isn't enough memory. Either way, the caller frees the list's items.
bool trim_faces(const FaceTree *design, Trimmed *trimmed);

#endif
