// Cuts a face wherever another sheet meets it, or faces it across a crack. Each piece then has the same
// things beside all of it, so one point on it says what those are.
#ifndef CUTTER_H
#define CUTTER_H

#include "face_list.h"
#include "face_tree.h"

// Starts with only `faces` set. Its owner frees the neighbors' items, and tests that they had memory.
typedef struct {
  const FaceTree *faces;
  const Face *face;    // The one that's being cut.
  FaceList neighbors;  // The faces of other sheets that meet it.
} Cutter;

// A piece of a face that needs no more cutting.
typedef struct {
  const Face *face;
  const Polygon *outline;
  const Face *neighbors;  // Those of the face's that meet this piece.
  size_t neighbor_count;
} Piece;

typedef void VisitPiece(void *state, const Piece *piece);

// Finds the face's neighbors.
void cutter_start(Cutter *cutter, const Face *face);

// Cuts the face that was started last.
void cutter_cut(Cutter *cutter, VisitPiece *visit, void *state);

#endif
