#include "cutter.h"

#include "crack.h"

// Clipping a face by every side of such a piece still fits in a polygon.
enum { PIECE_MAX_SIZE = 8 };

// Whether another face touches or crosses a piece of `face`, or makes a crack with it.
static bool meets(const Face *face, const Polygon *piece, const Face *other, double inset) {
  return comes_within(face, piece, other, may_crack(face, other) ? CRACK_WIDTH : 0, inset);
}

// Moves the neighbors that meet a piece to the front of the first `count`, and says how many do.
static size_t gather_neighbors(Cutter *cutter, const Polygon *piece, size_t count) {
  Face *neighbors = cutter->neighbors.items;
  size_t kept = 0;
  for (size_t i = 0; i < count; i++) {
    // Cutting by those that only touch its rim would be slow where a fan of triangles meets another.
    if (!meets(cutter->face, piece, &neighbors[i], 3 * ON_PLANE)) continue;
    Face swapped = neighbors[kept];
    neighbors[kept++] = neighbors[i];
    neighbors[i] = swapped;
  }
  return kept;
}

// Finds a plane that the piece still has to be cut by.
static bool find_cut(const Cutter *cutter, const Polygon *piece, size_t count, Plane *cut) {
  // Neighbors are roughly in order of position, so the middle one tends to halve the work.
  for (size_t i = 0; i < count; i++) {
    const Face *other = &cutter->neighbors.items[(count / 2 + i) % count];
    int bounds = may_crack(cutter->face, other) ? CRACK_BOUNDS : 1;
    for (int bound = 0; bound < bounds; bound++) {
      *cut = crack_bound(cutter->face, other, bound);
      if (polygon_straddles(piece, *cut)) return true;
    }
  }
  return false;
}

// Only the first `count` neighbors can meet the piece.
static void cut_piece(Cutter *cutter, const Polygon *piece, size_t count, VisitPiece *visit,
                      void *state) {
  count = gather_neighbors(cutter, piece, count);
  Polygon one = *piece, other = *piece;
  Plane cut;
  if (piece->size > PIECE_MAX_SIZE) {
    int half = piece->size / 2;
    one.size = half + 1;
    other.size = piece->size - half + 1;
    for (int i = 1; i < other.size; i++) other.corners[i] = piece->corners[half + i - 1];
  } else if (find_cut(cutter, piece, count, &cut)) {
    polygon_clip(&one, cut);
    polygon_clip(&other, plane_reversed(cut));
  } else {
    visit(state, &(Piece){cutter->face, piece, cutter->neighbors.items, count});
    return;
  }
  cut_piece(cutter, &one, count, visit, state);
  cut_piece(cutter, &other, count, visit, state);
}

static void add_if_neighbor(void *state, const Face *other) {
  Cutter *cutter = state;
  if (other->sheet == cutter->face->sheet) return;
  Polygon whole = polygon_of(cutter->face);
  if (meets(cutter->face, &whole, other, 0)) face_list_push(&cutter->neighbors, other);
}

void cutter_start(Cutter *cutter, const Face *face) {
  cutter->face = face;
  cutter->neighbors.size = 0;
  Box near = box_grown(box_around(face, 1), CRACK_WIDTH);
  face_tree_visit(cutter->faces, near, add_if_neighbor, cutter);
}

void cutter_cut(Cutter *cutter, VisitPiece *visit, void *state) {
  Polygon whole = polygon_of(cutter->face);
  cut_piece(cutter, &whole, cutter->neighbors.size, visit, state);
}
