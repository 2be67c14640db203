// The pieces are usually few, so they go in the tree, and the solid's triangles are looked up in it.
#include "touch.h"

#include <stdlib.h>

#include "crack.h"
#include "face_list.h"

typedef struct {
  Vector span;  // Its largest face's, which says which way it lies.
  bool is_touched, has_crack_ahead, has_crack_behind;
} Piece;

typedef struct {
  Face other;
  Piece *pieces;  // Each face's `sheet` is its piece's place in this.
} Touches;

// Whether the other face has a point on this one, or up to `height` straight in front of it.
static bool faces_within(const Face *face, const Face *other, double height) {
  Polygon whole = polygon_of(face);
  return comes_within(face, &whole, other, height, 0);
}

static void note_touch(void *state, const Face *face) {
  Touches *touches = state;
  Piece *piece = &touches->pieces[face->sheet];
  piece->is_touched = piece->is_touched || faces_within(face, &touches->other, 0);
  double facing = dot(face->normal, unit(piece->span));
  if (piece->is_touched || fabs(facing) < 0.9) return;

  // Nothing says which way a sliver's faces should face.
  Face turned = face_turned_over(*face);
  piece->has_crack_ahead |= faces_within(facing > 0 ? face : &turned, &touches->other, CRACK_WIDTH);
  piece->has_crack_behind |= faces_within(facing > 0 ? &turned : face, &touches->other, CRACK_WIDTH);
}

static bool read_pieces(const int32_t *corners, const uint32_t *sizes, size_t count, Piece *pieces,
                        FaceList *faces) {
  for (size_t piece = 0; piece < count; corners += 9 * (size_t)sizes[piece++]) {
    size_t first = faces->size;
    if (!face_list_read(faces, corners, sizes[piece], box_grown((Box){0}, INFINITY))) return false;
    for (size_t i = first; i < faces->size; i++) {
      faces->items[i].sheet = (uint32_t)piece;
      Vector span = face_span(&faces->items[i]);
      if (length(span) > length(pieces[piece].span)) pieces[piece].span = span;
    }
  }
  return true;
}

bool touch_find(const int32_t *pieces, const uint32_t *sizes, size_t piece_count,
                const int32_t *solid, size_t solid_size, bool *is_touched) {
  Touches touches = {.pieces = calloc(piece_count, sizeof *touches.pieces)};
  FaceList faces = {0};
  bool is_read = touches.pieces && read_pieces(pieces, sizes, piece_count, touches.pieces, &faces);
  FaceTree *tree = is_read && faces.size > 0 ? face_tree_open(faces.items, faces.size) : NULL;
  if (!tree) {
    free(touches.pieces);
    return is_read && faces.size == 0;
  }

  for (size_t i = 0; i < solid_size; i++) {
    if (!face_set_corners(&touches.other, solid + 9 * i)) continue;
    Box near = box_grown(box_around(&touches.other, 1), CRACK_WIDTH);
    face_tree_visit(tree, near, note_touch, &touches);
  }
  for (size_t i = 0; i < piece_count; i++) {
    Piece piece = touches.pieces[i];
    is_touched[i] = piece.is_touched || (piece.has_crack_ahead && piece.has_crack_behind);
  }
  face_tree_close(tree);
  free(touches.pieces);
  return true;
}
