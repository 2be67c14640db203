// Says what becomes of a strip, which is a piece of face that's narrower than STRIP_WIDTH. It may be
// left over from a crack, or be part of a finely divided wall.
//
// By now, trim.c has dropped the piece if it has solid on both sides or on neither, and has taken it
// for a crack's side if a parallel face is within CRACK_WIDTH. Then the first step that fits decides:
//
// 1. It faces another solid across a gap, and its own surface is narrow. It's the side of a shaft,
//    which counts as a crack.
//
// The rest wait until every face has been cut, and go by the cracks that were found up to then:
//
// 2. It faces another solid, where a crack has opened a little wider. It's a crack's side.
// 3. It's nowhere beside a crack. It's a wall.
// 4. It's a long ledge, beside another solid from end to end. It's a crack's side.
// 5. It's cut into lengths. One that's beside a crack is dropped, unless it's short and the surface
//    around it is wide. The others are walls.
#ifndef STRIP_H
#define STRIP_H

#include "face_list.h"
#include "probe.h"

// This is step 1. `side` is 1 if the solid is behind the point, and -1 if it's in front.
bool strip_is_in_shaft(Probe probe, const Face *face, Vector point, int side);

// These are steps 2 to 5. The strips face outward. Returns false if there isn't enough memory, apart
// from what the lists record themselves.
bool strips_sort(Probe probe, const FaceList *strips, FaceList *walls, FaceList *cracks);

#endif
