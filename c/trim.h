// Trims the faces of a mesh's shells down to the surface of the one solid that they make together.
#ifndef TRIM_H
#define TRIM_H

#include "face_list.h"
#include "face_tree.h"

typedef struct {
  FaceList walls;   // The faces, and the parts of faces, that have solid on one side only.
  FaceList cracks;  // The sides of cracks, which aren't among the walls.
  bool is_changed;  // If it's false, the faces that were given are the walls, so use those.
} Trimmed;

typedef struct {
  Box near;      // Faces that don't touch this box may be left out.
  int ray_axis;  // It's quickest to look for solids along the axis that passes the fewest faces.
  bool may_keep_buried;  // Whether faces with solid on both sides may be left among the walls.
} TrimOptions;

// Returns false if there isn't enough memory. Either way, the caller frees the lists' items.
bool trim_faces(const FaceTree *solid, TrimOptions options, Trimmed *trimmed);

#endif
