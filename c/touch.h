// Says which thin surfaces of a mesh are part of a solid. Each has nine numbers for a triangle, in
// millimeters.
#ifndef TOUCH_H
#define TOUCH_H

#include <stdbool.h>
#include <stddef.h>
#include <stdint.h>

// Sets the item of `is_touched` for each surface that touches or crosses the solid's triangles, or has
// only a crack between it and them on both of its sides. Each surface has the next of `sizes` triangles,
// and those with no area touch nothing. Returns false if there isn't enough memory.
bool touch_find(const int32_t *surfaces, const uint32_t *sizes, size_t surface_count,
                const int32_t *solid, size_t solid_size, bool *is_touched);

#endif
