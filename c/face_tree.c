// A binary tree of bounding boxes. A search skips any box that's further off than its best face.
#include "face_tree.h"

#include <assert.h>
#include <stdlib.h>
#include <string.h>

enum { FACES_PER_LEAF = 4 };

// Node n has children 2n + 1 and 2n + 2, which each have half of its faces.
struct FaceTree {
  Face *faces;
  size_t face_count;
  Box *boxes;
  const Face *last_found;
};

// fmin and fmax would be calls, since they have to allow for NaN.
static double smaller(double a, double b) { return a < b ? a : b; }
static double larger(double a, double b) { return a > b ? a : b; }

Box box_around(const Face *faces, size_t count) {
  Box box = {faces[0].corners[0], faces[0].corners[0]};
  for (size_t i = 0; i < 3 * count; i++) {
    for (int axis = 0; axis < 3; axis++) {
      double position = faces[i / 3].corners[i % 3].at[axis];
      box.low.at[axis] = smaller(box.low.at[axis], position);
      box.high.at[axis] = larger(box.high.at[axis], position);
    }
  }
  return box;
}

// Ties go by the corners, so that nothing depends on the order that the faces came in.
static int compare_faces(const void *left, const void *right) {
  const Face *a = left, *b = right;
  if (a->sort_key != b->sort_key) return a->sort_key < b->sort_key ? -1 : 1;
  return memcmp(a->corners, b->corners, sizeof a->corners);
}

static void build(Box *boxes, size_t node, Face *faces, size_t count) {
  boxes[node] = box_around(faces, count);
  if (count <= FACES_PER_LEAF) return;

  Vector size = minus(boxes[node].high, boxes[node].low);
  int longest = size.at[1] > size.at[0] ? 1 : 0;
  if (size.at[2] > size.at[longest]) longest = 2;
  for (size_t i = 0; i < count; i++) {
    const Vector *corners = faces[i].corners;
    faces[i].sort_key = corners[0].at[longest] + corners[1].at[longest] + corners[2].at[longest];
  }
  qsort(faces, count, sizeof *faces, compare_faces);
  build(boxes, 2 * node + 1, faces, count / 2);
  build(boxes, 2 * node + 2, faces + count / 2, count - count / 2);
}

FaceTree *face_tree_open(Face *faces, size_t face_count) {
  assert(face_count > 0);
  size_t leaf_count = 1;
  while (leaf_count * FACES_PER_LEAF < face_count) leaf_count *= 2;

  FaceTree *tree = malloc(sizeof *tree);
  Box *boxes = calloc(2 * leaf_count, sizeof *boxes);
  if (!tree || !boxes) {
    free(tree);
    free(boxes);
    free(faces);
    return NULL;
  }

  *tree = (FaceTree){faces, face_count, boxes, faces};
  build(tree->boxes, 0, faces, face_count);
  return tree;
}

static Face read_face(GivenFaces given, size_t index) {
  Face face = {
      .sheet = given.sheets[index],
      .wall = given.walls[index],
      .opposite_wall = given.opposite_walls[index],
      .role = (uint8_t)given.roles[index],
  };
  bool has_area = face_set_corners(&face, given.corners + 9 * index);
  assert(has_area);
  return face;
}

FaceTree *face_tree_read(GivenFaces given) {
  Face *faces = calloc(given.count, sizeof *faces);
  if (!faces) return NULL;
  for (size_t i = 0; i < given.count; i++) faces[i] = read_face(given, i);
  return face_tree_open(faces, given.count);
}

void face_tree_close(FaceTree *tree) {
  free(tree->faces);
  free(tree->boxes);
  free(tree);
}

const Face *face_tree_faces(const FaceTree *tree, size_t *face_count) {
  *face_count = tree->face_count;
  return tree->faces;
}

typedef struct {
  Box box;
  VisitFace *visit;
  void *state;
} Sweep;

static void sweep_node(const Box *boxes, size_t node, const Face *faces, size_t count,
                       const Sweep *sweep) {
  if (!boxes_touch(boxes[node], sweep->box)) return;
  if (count <= FACES_PER_LEAF) {
    for (size_t i = 0; i < count; i++) sweep->visit(sweep->state, &faces[i]);
    return;
  }
  sweep_node(boxes, 2 * node + 1, faces, count / 2, sweep);
  sweep_node(boxes, 2 * node + 2, faces + count / 2, count - count / 2, sweep);
}

void face_tree_visit(const FaceTree *tree, Box box, VisitFace *visit, void *state) {
  sweep_node(tree->boxes, 0, tree->faces, tree->face_count, &(Sweep){box, visit, state});
}

typedef struct {
  Vector point;
  bool is_inside;
  const Face *face;          // The best so far.
  int64_t distance, height;  // From that face, and in front of its plane, in micrometers.
  double reach_squared;      // Nothing further off than this can beat it or tie with it.
} Search;

// Returns the way to `point` from the nearest point of the face. `height` is the point's distance
// from the face's plane.
static inline Vector gap_from_face(const Face *face, Vector point, double height) {
  Vector shortest = times(face->normal, height);
  double to_edge = INFINITY;
  for (int i = 0; i < 3; i++) {
    Vector edge = minus(face->corners[(i + 1) % 3], face->corners[i]);
    Vector offset = minus(point, face->corners[i]);
    bool is_beyond_edge = dot(cross(edge, offset), face->normal) < 0;
    if (!is_beyond_edge) continue;
    double along = larger(0, smaller(1, dot(offset, edge) / dot(edge, edge)));
    Vector gap = minus(offset, times(edge, along));
    if (dot(gap, gap) >= to_edge) continue;
    to_edge = dot(gap, gap);
    shortest = gap;
  }
  return shortest;
}

Vector face_nearest_point(const Face *face, Vector point) {
  return minus(point, gap_from_face(face, point, face_height(face, point)));
}

int64_t to_micrometers(double millimeters) {
  return (int64_t)(1000 * millimeters + (millimeters < 0 ? -0.5 : 0.5));
}

static bool beats_best(const Search *search, const Face *face, int64_t distance, int64_t height) {
  if (!search->face) return true;
  if (distance != search->distance) return distance < search->distance;
  if (height != search->height) return height > search->height;
  return face->wall < search->face->wall;
}

static void try_face(Search *search, const Face *face) {
  double height = face_height(face, search->point);
  if (height * height > search->reach_squared) return;
  Vector gap = gap_from_face(face, search->point, height);
  double squared = dot(gap, gap);
  if (squared > search->reach_squared) return;

  int64_t distance = to_micrometers(sqrt(squared));
  int64_t in_front = to_micrometers(search->is_inside ? -height : height);
  if (!beats_best(search, face, distance, in_front)) return;
  double reach = (double)(distance + 1) / 1000;
  *search = (Search){search->point, search->is_inside, face, distance, in_front, reach * reach};
}

static double squared_distance_to_box(const Box *box, Vector point) {
  double sum = 0;
  for (int axis = 0; axis < 3; axis++) {
    double position = point.at[axis];
    double gap = position - larger(box->low.at[axis], smaller(box->high.at[axis], position));
    sum += gap * gap;
  }
  return sum;
}

static void visit(const Box *boxes, size_t node, const Face *faces, size_t count, Search *search) {
  if (squared_distance_to_box(&boxes[node], search->point) > search->reach_squared) return;
  if (count <= FACES_PER_LEAF) {
    for (size_t i = 0; i < count; i++) try_face(search, &faces[i]);
    return;
  }
  visit(boxes, 2 * node + 1, faces, count / 2, search);
  visit(boxes, 2 * node + 2, faces + count / 2, count - count / 2, search);
}

NearestFace face_tree_nearest(FaceTree *tree, Vector point, bool is_inside, double reach) {
  Search search = {.point = point, .is_inside = is_inside, .reach_squared = reach * reach};
  try_face(&search, tree->last_found);
  visit(tree->boxes, 0, tree->faces, tree->face_count, &search);
  if (search.face) tree->last_found = search.face;
  return (NearestFace){search.face, search.distance};
}
