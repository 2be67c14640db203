// Measures the one solid that a mesh's voids make together, less its pillars.
#ifndef VOLUME_H
#define VOLUME_H

#include "face_tree.h"

// The volume is in cubic millimeters. Returns false if there isn't enough memory.
bool volume_find(const FaceTree *solid, double *volume);

#endif
