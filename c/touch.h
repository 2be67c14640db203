// Says where one mesh touches another. Each has nine numbers for a triangle, in millimeters.
#ifndef TOUCH_H
#define TOUCH_H

#include <stdbool.h>
#include <stddef.h>
#include <stdint.h>

// Sets the item of `is_touched` for each of the triangles that touches or crosses any of the others.
// Those with no area touch nothing. It's quickest if `others` is the larger. Returns false if there
// isn't enough memory.
bool touch_find(const int32_t *corners, size_t count, const int32_t *others, size_t other_count,
                bool *is_touched);

#endif
