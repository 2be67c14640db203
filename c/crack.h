// Says where two faces make a crack, which is a gap that's too narrow to have been meant. Lengths are
// in millimeters.
#ifndef CRACK_H
#define CRACK_H

#include "face_tree.h"
#include "polygon.h"

// Rounding to millimeters can part two solids by this much. shells.stet asks for it through the port.
#define WIDEST_CRACK 2.0

// What a gap between faces is compared with. The extra allows for their tilt.
#define CRACK_WIDTH (WIDEST_CRACK + 0.01)

// Where cracks turn, meet or end, they leave strips of face that are narrower than this.
#define STRIP_WIDTH 5.0

static inline bool is_beside(const Face *face, Vector point) {
  return face_distance(face, point) <= STRIP_WIDTH;
}

// Every face that's beside the point touches this box.
static inline Box box_by(Vector point) { return box_grown((Box){point, point}, STRIP_WIDTH); }

// Whether two faces look at each other across a gap, and are parallel but for rounding or half a
// degree. Those at a wider angle make a notch, which is a wall right into its corner.
bool may_crack(const Face *face, const Face *other);

enum { CRACK_BOUNDS = 5 };

// The part of `face` that makes a crack with `other` is in front of all of these planes. The first is
// the other's own.
Plane crack_bound(const Face *face, const Face *other, int bound);

// Whether a point on `face` is in that part.
bool is_crack_side(const Face *face, Vector point, const Face *other);

// Whether a point that's outside a solid is in one of its cracks. This needs no trimming, and only the
// faces near the point.
bool is_in_crack(const FaceTree *solid, Vector point);

#endif
