// A mesh's faces, and the arithmetic on them. Lengths are in millimeters.
#ifndef FACE_H
#define FACE_H

#include <math.h>
#include <stdbool.h>
#include <stdint.h>

#include "role.h"

typedef struct {
  double at[3];
} Vector;

typedef struct {
  Vector corners[3];  // They enclose some area, and run counterclockwise as seen from outside.
  Vector normal;      // It points out of the solid, and its length is 1.
  double sort_key;    // The tree of faces uses this while it's being built.
  // No face needs both of these, and a second number would make every face 8 bytes larger.
  union {
    uint32_t sheet;         // A face is only cut where it meets another sheet.
    uint32_t thin_surface;  // Which of those that `touch_find` was given it's in.
  };
  uint8_t wall, opposite_wall;
  uint8_t role;  // A ShellRole, in less room.
} Face;

typedef struct {
  Vector low, high;
} Box;

static inline Vector plus(Vector a, Vector b) {
  return (Vector){{a.at[0] + b.at[0], a.at[1] + b.at[1], a.at[2] + b.at[2]}};
}

static inline Vector minus(Vector a, Vector b) {
  return (Vector){{a.at[0] - b.at[0], a.at[1] - b.at[1], a.at[2] - b.at[2]}};
}

static inline Vector times(Vector a, double factor) {
  return (Vector){{a.at[0] * factor, a.at[1] * factor, a.at[2] * factor}};
}

static inline double dot(Vector a, Vector b) {
  return a.at[0] * b.at[0] + a.at[1] * b.at[1] + a.at[2] * b.at[2];
}

static inline Vector cross(Vector a, Vector b) {
  return (Vector){{a.at[1] * b.at[2] - a.at[2] * b.at[1], a.at[2] * b.at[0] - a.at[0] * b.at[2],
                   a.at[0] * b.at[1] - a.at[1] * b.at[0]}};
}

static inline Box box_grown(Box box, double margin) {
  Vector step = {{margin, margin, margin}};
  return (Box){minus(box.low, step), plus(box.high, step)};
}

static inline bool boxes_touch(Box a, Box b) {
  for (int axis = 0; axis < 3; axis++) {
    if (a.low.at[axis] > b.high.at[axis] || a.high.at[axis] < b.low.at[axis]) return false;
  }
  return true;
}

static inline double length(Vector a) { return sqrt(dot(a, a)); }

static inline Vector unit(Vector a) { return times(a, 1 / length(a)); }

// It points the way that the face does, and its length is twice the face's area.
static inline Vector face_span(const Face *face) {
  const Vector *corners = face->corners;
  return cross(minus(corners[1], corners[0]), minus(corners[2], corners[0]));
}

static inline Vector face_longest_side(const Face *face) {
  Vector longest = {0};
  for (int i = 0; i < 3; i++) {
    Vector side = minus(face->corners[(i + 1) % 3], face->corners[i]);
    if (dot(side, side) > dot(longest, longest)) longest = side;
  }
  return longest;
}

// Gives a face its corners, from their x, y and z, and its normal. Returns false if it has no area.
static inline bool face_set_corners(Face *face, const int32_t *numbers) {
  for (int i = 0; i < 9; i++) face->corners[i / 3].at[i % 3] = numbers[i];
  if (length(face_span(face)) == 0) return false;
  face->normal = unit(face_span(face));
  return true;
}

static inline Face face_turned_over(Face face) {
  Face turned = face;
  turned.corners[1] = face.corners[2];
  turned.corners[2] = face.corners[1];
  turned.normal = times(face.normal, -1);
  turned.wall = face.opposite_wall;
  turned.opposite_wall = face.wall;
  return turned;
}

// How far a point is in front of the face's plane.
static inline double face_height(const Face *face, Vector point) {
  return dot(minus(point, face->corners[0]), face->normal);
}

#endif
