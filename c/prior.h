// Says how far a point is from the void that was open before the blast. Lengths are in millimeters.
#ifndef PRIOR_H
#define PRIOR_H

#include "face_list.h"
#include "face_tree.h"

// Starts with only `near` set. Its solids are added, and then it's finished, before it's asked.
typedef struct {
  Box near;        // Faces that don't touch this box are left out.
  FaceList faces;  // Those that have been added, until the tree takes them over.
  FaceTree *tree;  // NULL if there are none.
} Prior;

// Each file is added by itself, since its pillars take nothing from another's. These two return false
// if there isn't enough memory.
bool prior_add(Prior *prior, GivenFaces solid);
bool prior_finish(Prior *prior);

void prior_close(Prior *prior);

// Returns the micrometers to the void from a point outside it, or `limit` if that's less.
int64_t prior_distance(Prior *prior, Vector point, int64_t limit);

#endif
