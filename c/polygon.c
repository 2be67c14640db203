#include "polygon.h"

#include <assert.h>

Polygon polygon_of(const Face *face) {
  Polygon polygon;
  for (int i = 0; i < 3; i++) polygon.corners[i] = face->corners[i];
  polygon.size = 3;
  return polygon;
}

static int side_of(double height) { return (height > ON_PLANE) - (height < -ON_PLANE); }

bool polygon_straddles(const Polygon *polygon, Plane plane) {
  bool has_front = false, has_back = false;
  for (int i = 0; i < polygon->size; i++) {
    int side = side_of(plane_height(plane, polygon->corners[i]));
    has_front |= side > 0;
    has_back |= side < 0;
  }
  return has_front && has_back;
}

void polygon_clip(Polygon *polygon, Plane plane) {
  Vector kept[POLYGON_MAX_SIZE];
  int size = 0;
  for (int i = 0; i < polygon->size; i++) {
    assert(size + 2 <= POLYGON_MAX_SIZE);
    Vector from = polygon->corners[i], to = polygon->corners[(i + 1) % polygon->size];
    double start = plane_height(plane, from), end = plane_height(plane, to);
    if (side_of(start) >= 0) kept[size++] = from;
    if (side_of(start) * side_of(end) < 0) {
      kept[size++] = plus(from, times(minus(to, from), start / (start - end)));
    }
  }
  for (int i = 0; i < size; i++) polygon->corners[i] = kept[i];
  polygon->size = size;
}

bool comes_within(const Face *face, const Polygon *piece, const Face *other, double height,
                  double inset) {
  Polygon rest = polygon_of(other);
  polygon_clip(&rest, plane_of(face));
  polygon_clip(&rest, plane_reversed(plane_ahead(face, height)));
  for (int i = 0; i < piece->size && rest.size > 0; i++) {
    Vector side = minus(piece->corners[(i + 1) % piece->size], piece->corners[i]);
    if (length(side) < 0.01) continue;  // It's too short for its direction to be trusted.
    Vector inward = unit(cross(face->normal, side));
    polygon_clip(&rest, (Plane){plus(piece->corners[i], times(inward, inset)), inward});
  }
  return rest.size > 0;
}

Vector polygon_inner_point(const Polygon *polygon) {
  Vector sum = {0};
  double total = 0;
  for (int i = 0; i < polygon->size; i++) {
    double weight = sqrt(i + 5);
    sum = plus(sum, times(minus(polygon->corners[i], polygon->corners[0]), weight));
    total += weight;
  }
  return plus(polygon->corners[0], times(sum, 1 / total));
}

double polygon_area(const Polygon *polygon) {
  Vector span = {0};
  for (int i = 0; i < polygon->size; i++) {
    Vector from = polygon->corners[i], to = polygon->corners[(i + 1) % polygon->size];
    span = plus(span, cross(minus(from, polygon->corners[0]), minus(to, from)));
  }
  return length(span) / 2;
}

double polygon_width(const Polygon *polygon) {
  double perimeter = 0;
  for (int i = 0; i < polygon->size; i++) {
    perimeter += length(minus(polygon->corners[(i + 1) % polygon->size], polygon->corners[i]));
  }
  return perimeter > 0 ? 2 * polygon_area(polygon) / perimeter : 0;
}
