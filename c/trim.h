// Trims the faces of a design's solids down to the surface of the one solid that they make together.
#ifndef TRIM_H
#define TRIM_H

#include "face_list.h"
#include "face_tree.h"

// Rounding to millimeters can part two solids by 2 mm. The rest allows for their faces' tilt.
#define CRACK_WIDTH 2.01

// Where cracks turn, meet or end, they leave strips of face that are narrower than this.
#define STRIP_WIDTH 5.0

// Whether a point that's outside a design is in one of its cracks. This needs no trimming, and only
// the faces near the point.
bool faces_crack_at(const FaceTree *design, Vector point);

// Whether the other face has a point on this one, or up to `height` straight in front of it.
bool faces_within(const Face *face, const Face *other, double height);

typedef struct {
  FaceList walls;   // The faces, and the parts of faces, that have design on one side only.
  FaceList cracks;  // The sides of cracks, which aren't among the walls.
  bool is_changed;  // If it's false, the faces that were given are the walls, so use those.
} Trimmed;

typedef struct {
  Box near;      // Faces that don't touch this box may be left out.
  int ray_axis;  // It's quickest to look for solids along the axis that passes the fewest faces.
  bool may_keep_buried;  // Whether faces with solid on both sides may be left among the walls.
} TrimOptions;

// Returns false if there isn't enough memory. Either way, the caller frees the lists' items.
bool trim_faces(const FaceTree *design, TrimOptions options, Trimmed *trimmed);

// Finds the volume of that one solid. Returns false if there isn't enough memory.
bool trim_volume(const FaceTree *design, double *volume);

#endif
