// Flat, convex polygons, and cutting them by planes. Lengths are in millimeters.
#ifndef POLYGON_H
#define POLYGON_H

#include "face.h"

// A point this near to a plane is on it. In the widest grid, doubles are a thousand times finer.
#define ON_PLANE 1e-6

enum { POLYGON_MAX_SIZE = 24 };

typedef struct {
  Vector corners[POLYGON_MAX_SIZE];
  int size;
} Polygon;

typedef struct {
  Vector point, normal;  // The normal points to its front, and its length is 1.
} Plane;

static inline Plane plane_of(const Face *face) { return (Plane){face->corners[0], face->normal}; }

static inline Plane plane_ahead(const Face *face, double height) {
  return (Plane){plus(face->corners[0], times(face->normal, height)), face->normal};
}

static inline Plane plane_reversed(Plane plane) {
  return (Plane){plane.point, times(plane.normal, -1)};
}

static inline double plane_height(Plane plane, Vector point) {
  return dot(minus(point, plane.point), plane.normal);
}

Polygon polygon_of(const Face *face);

// Whether the polygon has a corner on each side of the plane.
bool polygon_straddles(const Polygon *polygon, Plane plane);

// Keeps what's on the plane or in front of it, which may be nothing. It gains a corner at most.
void polygon_clip(Polygon *polygon, Plane plane);

// Whether another face comes within `height` in front of a piece of `face`. A rim of the piece that's
// `inset` wide doesn't count.
bool comes_within(const Face *face, const Polygon *piece, const Face *other, double height,
                  double inset);

// Returns a point inside, which is off center so as not to line up with anything that's symmetrical.
Vector polygon_inner_point(const Polygon *polygon);

double polygon_area(const Polygon *polygon);

// Twice the area over the perimeter, which for a long strip is its width.
double polygon_width(const Polygon *polygon);

#endif
