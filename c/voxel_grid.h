// A stope's voxel grid, which records for each voxel whether it's in the design and whether it's in
// a scan. Lengths are in millimeters from the grid's lowest corner. Columns run along x, rows along
// y and layers along z.
//
// A voxel is in a solid if its center is. A center that's exactly on the surface is treated as if it
// were a hair further along x, far less than that along y, and less again along z. So of two solids
// that share a face, exactly one gets each voxel on it. This is all decided in exact integers.
#ifndef VOXEL_GRID_H
#define VOXEL_GRID_H

#include <stdbool.h>
#include <stddef.h>
#include <stdint.h>

#include "design.h"
#include "prior.h"

// The longest side that a grid may have. The arithmetic fits in 64 bits because of it.
#define GRID_MAX_SPAN 2000000

// How far a mesh may reach beyond the grid along each axis. The arithmetic relies on this too.
#define GRID_MAX_REACH 10000000

typedef enum { GRID_DESIGN, GRID_SCAN } GridSolid;

typedef struct {
  int64_t columns, rows, layers, voxel_size;
  int64_t words_per_row;
  uint64_t *bits[2];  // For each GridSolid, a bit for each voxel. Each row starts a new word.
} VoxelGrid;

typedef struct {
  int64_t inside_both, overbreak, underbreak, outside_both;
} GridCounts;

typedef struct {
  bool has_inside, has_outside;
} GridOverlap;

// The overbreak or the underbreak on one wall.
typedef struct {
  int64_t voxels;
  // The voxel whose center is furthest from the wall, or the first of them if several are.
  int64_t depth_micrometers, column, row, layer;
} GridPatch;

typedef struct {
  GridPatch overbreak, underbreak;
} GridWall;

// Returns a grid with nothing in it, or NULL if there isn't enough memory.
VoxelGrid *grid_open(int64_t columns, int64_t rows, int64_t layers, int64_t voxel_size);

void grid_close(VoxelGrid *grid);

// A closed mesh. winding.h says what's inside it where its shells overlap.
typedef struct {
  const int32_t *corners;  // The x, y and z of each triangle's three, within reach of the grid.
  const ShellRole *roles;  // One for each triangle, or NULL if they're all voids.
  size_t triangle_count;
} GridMesh;

// Adds the inside of a mesh to the design or to the scan. Returns false, and changes nothing, if
// there isn't enough memory.
bool grid_fill(VoxelGrid *grid, GridSolid solid, GridMesh mesh);

// Like grid_fill, but takes the inside of the mesh out of both the design and the scan.
bool grid_take_out(VoxelGrid *grid, GridMesh mesh);

// Says whether a closed mesh holds any voxel that's inside the design, and any that's outside it.
// Returns false if there isn't enough memory.
bool grid_compare(const VoxelGrid *grid, GridMesh mesh, GridOverlap *overlap);

// Says of each of a mesh's shells whether it holds a voxel that's outside the design, and not just in
// one of its cracks. Each shell has the next of `sizes` triangles. `design` is the mesh that the design
// was filled from, facing outward. Returns false if there isn't enough memory.
bool grid_find_overhangs(const VoxelGrid *grid, GridMesh design, GridMesh shells,
                         const uint32_t *sizes, size_t shell_count, bool *sticks_out);

// Counts each class of voxel, from `first_layer` up to but not including `end_layer`.
GridCounts grid_count(const VoxelGrid *grid, int64_t first_layer, int64_t end_layer);

// Nothing outside this box is as near to a voxel as the design is.
Box grid_surroundings(const VoxelGrid *grid);

// Adds each voxel of overbreak or underbreak to the wall of the design's face that's nearest to its
// center. But overbreak that's more than 2 mm nearer to the prior void goes to `prior_wall`. `walls`
// must start as zeros, and have an item for that one and for every wall that a face is on.
void grid_count_walls(const VoxelGrid *grid, Design *design, Prior *prior, uint8_t prior_wall,
                      GridWall *walls);

#endif
