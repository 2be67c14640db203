// A mesh is filled by following the line through each row's centers. The places where those lines
// cross triangles are listed and sorted, and the runs between them are set a word at a time.
//
// A center is halfway through its voxel, so its position is a whole number of half millimeters.
#include "voxel_grid.h"

#include <assert.h>
#include <stdlib.h>

#include "crack.h"
#include "face_list.h"
#include "winding.h"

VoxelGrid *grid_open(int64_t columns, int64_t rows, int64_t layers, int64_t voxel_size) {
  assert(columns > 0 && rows > 0 && layers > 0 && voxel_size > 0);
  int64_t most = GRID_MAX_SPAN / voxel_size;
  assert(columns <= most && rows <= most && layers <= most);

  int64_t words_per_row = (columns + 63) / 64;
  uint64_t words = (uint64_t)(words_per_row * rows * layers);
  if (words > SIZE_MAX) return NULL;

  // One allocation for both solids lets the system refuse a grid that it couldn't hold in full.
  uint64_t *bits = calloc((size_t)words, 2 * sizeof *bits);
  VoxelGrid *grid = malloc(sizeof *grid);
  if (!bits || !grid) {
    free(bits);
    free(grid);
    return NULL;
  }

  *grid = (VoxelGrid){columns, rows, layers, voxel_size, words_per_row, {bits, bits + words}};
  return grid;
}

void grid_close(VoxelGrid *grid) {
  free(grid->bits[0]);
  free(grid);
}

typedef struct {
  int64_t x, y, z;
} Corner;

// A place where a row's line passes through the surface.
typedef struct {
  int64_t row;        // Counted through all of the layers.
  int32_t column;     // The first whose center is past the surface.
  int16_t direction;  // 1 or -1, by which way the triangle faces.
  bool in_pillar;
} Crossing;

typedef struct {
  Crossing *items;
  size_t size, capacity;
  Winding *beyond;  // For each row, the sum of some crossings west of the grid, and of some east of it.
} Crossings;

static bool push_crossing(Crossings *list, Crossing crossing) {
  if (list->size == list->capacity) {
    if (list->capacity > SIZE_MAX / 2 / sizeof crossing) return false;
    size_t capacity = list->capacity ? 2 * list->capacity : 1024;
    Crossing *items = realloc(list->items, capacity * sizeof crossing);
    if (!items) return false;
    list->items = items;
    list->capacity = capacity;
  }
  list->items[list->size++] = crossing;
  return true;
}

static int compare_crossings(const void *left, const void *right) {
  const Crossing *a = left, *b = right;
  if (a->row != b->row) return a->row < b->row ? -1 : 1;
  return a->column - b->column;
}

static int64_t smaller(int64_t a, int64_t b) { return a < b ? a : b; }
static int64_t larger(int64_t a, int64_t b) { return a > b ? a : b; }
static int64_t floor_div(int64_t a, int64_t positive) { return a / positive - (a % positive < 0); }

static int64_t center_of(const VoxelGrid *grid, int64_t index) {
  return (2 * index + 1) * grid->voxel_size;
}

// Of `count` centers in a line, the first that's at or past a position, or `count` if none is.
static int64_t first_center_from(const VoxelGrid *grid, int64_t half_millimeters, int64_t count) {
  int64_t index = (larger(half_millimeters, 0) + grid->voxel_size - 1) / (2 * grid->voxel_size);
  return smaller(index, count);
}

// Looking along x, how far the point (y, z), in half millimeters, is to the left of the line from p
// to q, times that line's length.
static int64_t leftness(Corner p, Corner q, int64_t y, int64_t z) {
  return (q.y - p.y) * (z - 2 * p.z) - (q.z - p.z) * (y - 2 * p.y);
}

// Narrows the rows `first` to `last`, at height z, to those that pass to the left of an edge.
static void keep_left_of(const VoxelGrid *grid, Corner p, Corner q, int64_t z, int64_t *first,
                         int64_t *last) {
  bool nudge_goes_left = q.z < p.z || (q.z == p.z && q.y > p.y);
  int64_t margin = leftness(p, q, center_of(grid, 0), z) - (nudge_goes_left ? 0 : 1);
  int64_t loss_per_row = 2 * grid->voxel_size * (q.z - p.z);
  if (loss_per_row > 0) {
    *last = smaller(*last, floor_div(margin, loss_per_row));
  } else if (loss_per_row < 0) {
    *first = larger(*first, -floor_div(margin, -loss_per_row));
  } else if (margin < 0) {
    *last = -1;
  }
}

// The line at (y, z) meets the triangle at a weighted mean of its corners. No mesh is over 22 km
// wide, so the weights add up to less than 1e15. Their products with x wouldn't fit in 64 bits, so
// the mean is found by long division, with x split into two digits. No sum then reaches 8.2e18.
static int64_t column_past(const VoxelGrid *grid, Corner a, Corner b, Corner c, int64_t y,
                           int64_t z) {
  enum { BASE = 4096 };
  int64_t weight_a = leftness(b, c, y, z);
  int64_t weight_b = leftness(c, a, y, z);
  int64_t weight_c = leftness(a, b, y, z);
  int64_t total = weight_a + weight_b + weight_c;
  int64_t high = weight_a * (a.x / BASE) + weight_b * (b.x / BASE) + weight_c * (c.x / BASE);
  int64_t low = weight_a * (a.x % BASE) + weight_b * (b.x % BASE) + weight_c * (c.x % BASE);
  low += high % total * BASE;
  int64_t whole = high / total * BASE + low / total;
  int64_t rounded_up = 2 * whole - floor_div(-2 * (low % total), total);
  return first_center_from(grid, rounded_up, grid->columns);
}

// A drive that runs east can cross each row thousands of times off the grid. So once the list is
// longer than their sums would be, it has room made for those. Returns false if there's no memory.
static bool make_sums(const VoxelGrid *grid, Crossings *list) {
  uint64_t count = 2 * (uint64_t)(grid->rows * grid->layers);
  if (list->beyond || list->size <= count) return true;
  list->beyond = calloc((size_t)count, sizeof *list->beyond);
  return list->beyond;
}

static bool push_net(Crossings *list, int64_t row, int64_t column, int64_t net, bool in_pillar) {
  for (int64_t i = 0; i < llabs(net); i++) {
    Crossing crossing = {row, (int32_t)column, net > 0 ? 1 : -1, in_pillar};
    if (!push_crossing(list, crossing)) return false;
  }
  return true;
}

// Puts what's left of each sum back in the list, at its own end of the row.
static bool push_sums(const VoxelGrid *grid, Crossings *list) {
  for (int64_t i = 0; list->beyond && i < 2 * grid->rows * grid->layers; i++) {
    int64_t row = i / 2, column = i % 2 * grid->columns;
    if (!push_net(list, row, column, list->beyond[i].others, false)) return false;
    if (!push_net(list, row, column, list->beyond[i].pillars, true)) return false;
  }
  return true;
}

static bool add_crossings(const VoxelGrid *grid, Corner a, Corner b, Corner c, bool in_pillar,
                          Crossings *list) {
  int64_t turn = leftness(a, b, 2 * c.y, 2 * c.z);
  if (turn == 0) return true;  // The rows see this triangle edge on.
  if (turn < 0) {
    Corner swapped = b;
    b = c;
    c = swapped;
  }

  bool is_east = smaller(a.x, smaller(b.x, c.x)) > grid->columns * grid->voxel_size;
  bool is_beyond = is_east || larger(a.x, larger(b.x, c.x)) < 0;
  if (is_beyond && !make_sums(grid, list)) return false;

  int64_t first_layer = first_center_from(grid, 2 * smaller(a.z, smaller(b.z, c.z)), grid->layers);
  int64_t end_layer = first_center_from(grid, 2 * larger(a.z, larger(b.z, c.z)), grid->layers);
  for (int64_t layer = first_layer; layer < end_layer; layer++) {
    int64_t z = center_of(grid, layer), first = 0, last = grid->rows - 1;
    keep_left_of(grid, a, b, z, &first, &last);
    keep_left_of(grid, b, c, z, &first, &last);
    keep_left_of(grid, c, a, z, &first, &last);
    for (int64_t row = first; row <= last; row++) {
      if (is_beyond && list->beyond) {
        Winding *sum = &list->beyond[2 * (layer * grid->rows + row) + is_east];
        winding_add(sum, turn > 0 ? 1 : -1, in_pillar);
        continue;
      }
      int64_t column = column_past(grid, a, b, c, center_of(grid, row), z);
      Crossing crossing = {layer * grid->rows + row, (int32_t)column, turn > 0 ? 1 : -1, in_pillar};
      if (!push_crossing(list, crossing)) return false;
    }
  }
  return true;
}

// The bits of a row's word that stand for the columns before `end`.
static uint64_t columns_before(int64_t end, int64_t word) {
  int64_t count = end - 64 * word;
  return count <= 0 ? 0 : count >= 64 ? UINT64_MAX : (UINT64_C(1) << count) - 1;
}

static Corner read_corner(const VoxelGrid *grid, const int32_t *numbers) {
  Corner corner = {numbers[0], numbers[1], numbers[2]};
  assert(-GRID_MAX_REACH <= smaller(corner.x, smaller(corner.y, corner.z)));
  assert(corner.x <= grid->columns * grid->voxel_size + GRID_MAX_REACH);
  assert(corner.y <= grid->rows * grid->voxel_size + GRID_MAX_REACH);
  assert(corner.z <= grid->layers * grid->voxel_size + GRID_MAX_REACH);
  return corner;
}

// Is given some voxels, as the bits of one of the grid's words.
typedef void VisitVoxels(void *state, int64_t word, uint64_t voxels);

// Visits each voxel in a closed mesh once. Returns false, having visited none, if memory runs out.
static bool visit_inside(const VoxelGrid *grid, GridMesh mesh, VisitVoxels *visit, void *state) {
  Crossings list = {0};
  bool is_listed = true;
  for (size_t i = 0; i < mesh.triangle_count && is_listed; i++) {
    ShellRole role = mesh.roles ? mesh.roles[i] : ROLE_VOID;
    if (role == ROLE_SCRAP) continue;
    const int32_t *numbers = mesh.corners + 9 * i;
    is_listed = add_crossings(grid, read_corner(grid, numbers), read_corner(grid, numbers + 3),
                              read_corner(grid, numbers + 6), is_pillar(role), &list);
  }
  is_listed = is_listed && push_sums(grid, &list);
  free(list.beyond);
  if (!is_listed) {
    free(list.items);
    return false;
  }
  if (list.size > 0) qsort(list.items, list.size, sizeof *list.items, compare_crossings);

  Winding winding = {0};
  for (size_t i = 0; i < list.size; i++) {
    const Crossing *here = &list.items[i];
    winding_add(&winding, here->direction, here->in_pillar);
    if (!winding_is_inside(winding)) continue;

    // A line that enters a closed mesh also leaves it.
    assert(i + 1 < list.size && here[1].row == here->row);
    int64_t first = here->column, end = here[1].column;
    for (int64_t word = first / 64; 64 * word < end; word++) {
      visit(state, here->row * grid->words_per_row + word,
            columns_before(end, word) & ~columns_before(first, word));
    }
  }
  free(list.items);
  return true;
}

static void set_voxels(void *bits, int64_t word, uint64_t voxels) {
  ((uint64_t *)bits)[word] |= voxels;
}

bool grid_fill(VoxelGrid *grid, GridSolid solid, GridMesh mesh) {
  return visit_inside(grid, mesh, set_voxels, grid->bits[solid]);
}

static void clear_voxels(void *state, int64_t word, uint64_t voxels) {
  VoxelGrid *grid = state;
  grid->bits[GRID_DESIGN][word] &= ~voxels;
  grid->bits[GRID_SCAN][word] &= ~voxels;
}

bool grid_take_out(VoxelGrid *grid, GridMesh mesh) {
  return visit_inside(grid, mesh, clear_voxels, grid);
}

typedef struct {
  const uint64_t *design;
  GridOverlap *overlap;
} Comparison;

static void note_overlap(void *state, int64_t word, uint64_t voxels) {
  Comparison *comparison = state;
  if (voxels & comparison->design[word]) comparison->overlap->has_inside = true;
  if (voxels & ~comparison->design[word]) comparison->overlap->has_outside = true;
}

bool grid_compare(const VoxelGrid *grid, GridMesh mesh, GridOverlap *overlap) {
  *overlap = (GridOverlap){0};
  Comparison comparison = {grid->bits[GRID_DESIGN], overlap};
  return visit_inside(grid, mesh, note_overlap, &comparison);
}

static Vector center_at(const VoxelGrid *grid, int64_t column, int64_t row, int64_t layer) {
  return (Vector){{(double)center_of(grid, column) / 2, (double)center_of(grid, row) / 2,
                   (double)center_of(grid, layer) / 2}};
}

typedef struct {
  const VoxelGrid *grid;
  const FaceTree *design;  // NULL if none of its faces is near.
  bool sticks_out;
} Overhang;

static void note_overhang(void *state, int64_t word, uint64_t voxels) {
  Overhang *overhang = state;
  const VoxelGrid *grid = overhang->grid;
  uint64_t outside = voxels & ~grid->bits[GRID_DESIGN][word];
  int64_t row = word / grid->words_per_row, first = 64 * (word % grid->words_per_row);
  for (int bit = 0; bit < 64 && outside >> bit && !overhang->sticks_out; bit++) {
    if (!(outside >> bit & 1)) continue;
    Vector center = center_at(grid, first + bit, row % grid->rows, row / grid->rows);
    overhang->sticks_out = !overhang->design || !is_in_crack(overhang->design, center);
  }
}

static Box bounds_of(GridMesh mesh) {
  Box box = box_grown((Box){0}, -INFINITY);
  for (size_t i = 0; i < 9 * mesh.triangle_count; i++) {
    box.low.at[i % 3] = fmin(box.low.at[i % 3], mesh.corners[i]);
    box.high.at[i % 3] = fmax(box.high.at[i % 3], mesh.corners[i]);
  }
  return box;
}

bool grid_find_overhangs(const VoxelGrid *grid, GridMesh design, GridMesh shells,
                         const uint32_t *sizes, size_t shell_count, bool *sticks_out) {
  FaceList faces = {0};
  Box near = box_grown(bounds_of(shells), STRIP_WIDTH);
  if (!face_list_read(&faces, design.corners, design.triangle_count, near)) return false;
  FaceTree *tree = faces.size > 0 ? face_tree_open(faces.items, faces.size) : NULL;

  bool is_visited = tree || faces.size == 0;
  GridMesh shell = {.corners = shells.corners};
  for (size_t i = 0; i < shell_count && is_visited; i++) {
    shell.triangle_count = sizes[i];
    Overhang overhang = {grid, tree, false};
    is_visited = visit_inside(grid, shell, note_overhang, &overhang);
    sticks_out[i] = overhang.sticks_out;
    shell.corners += 9 * shell.triangle_count;
  }
  if (tree) face_tree_close(tree);
  return is_visited;
}

static int64_t count_bits(uint64_t word) {
  word -= (word >> 1) & UINT64_C(0x5555555555555555);
  word = (word & UINT64_C(0x3333333333333333)) + ((word >> 2) & UINT64_C(0x3333333333333333));
  word = (word + (word >> 4)) & UINT64_C(0x0f0f0f0f0f0f0f0f);
  return (int64_t)((word * UINT64_C(0x0101010101010101)) >> 56);
}

// Each class is counted from the bits, and none is found by subtraction, so that a caller learns
// something by checking their sum.
GridCounts grid_count(const VoxelGrid *grid, int64_t first_layer, int64_t end_layer) {
  assert(0 <= first_layer && first_layer <= end_layer && end_layer <= grid->layers);
  GridCounts counts = {0};
  for (int64_t row = first_layer * grid->rows; row < end_layer * grid->rows; row++) {
    for (int64_t word = 0; word < grid->words_per_row; word++) {
      uint64_t design = grid->bits[GRID_DESIGN][row * grid->words_per_row + word];
      uint64_t scan = grid->bits[GRID_SCAN][row * grid->words_per_row + word];
      counts.inside_both += count_bits(design & scan);
      counts.overbreak += count_bits(scan & ~design);
      counts.underbreak += count_bits(design & ~scan);
      counts.outside_both += count_bits(columns_before(grid->columns, word) & ~(design | scan));
    }
  }
  return counts;
}

// The design is within the grid, so no voxel is as far from it as the grid's diagonal.
Box grid_surroundings(const VoxelGrid *grid) {
  Vector counts = {{(double)grid->columns, (double)grid->rows, (double)grid->layers}};
  Vector diagonal = times(counts, (double)grid->voxel_size);
  return box_grown((Box){.high = diagonal}, length(diagonal));
}

// A prior void has to be nearer than the design by more than this many micrometers.
enum { PRIOR_LEAD = 2000 };

static void add_to_wall(const VoxelGrid *grid, Design *design, Prior *prior, uint8_t prior_wall,
                        GridWall *walls, int64_t column, int64_t row, int64_t layer,
                        bool is_overbreak) {
  Vector center = center_at(grid, column, row, layer);
  NearestWall nearest = design_nearest_wall(design, center, !is_overbreak);
  if (is_overbreak) {
    int64_t limit = nearest.micrometers - PRIOR_LEAD;
    int64_t to_prior = prior_distance(prior, center, limit);
    if (to_prior < limit) nearest = (NearestWall){prior_wall, to_prior};
  }
  GridWall *wall = &walls[nearest.wall];
  GridPatch *patch = is_overbreak ? &wall->overbreak : &wall->underbreak;
  if (patch->voxels == 0 || nearest.micrometers > patch->depth_micrometers) {
    *patch = (GridPatch){patch->voxels, nearest.micrometers, column, row, layer};
  }
  patch->voxels++;
}

void grid_count_walls(const VoxelGrid *grid, Design *design, Prior *prior, uint8_t prior_wall,
                      GridWall *walls) {
  for (int64_t row = 0; row < grid->layers * grid->rows; row++) {
    for (int64_t word = 0; word < grid->words_per_row; word++) {
      uint64_t scan = grid->bits[GRID_SCAN][row * grid->words_per_row + word];
      uint64_t differing = scan ^ grid->bits[GRID_DESIGN][row * grid->words_per_row + word];
      for (int bit = 0; bit < 64 && differing >> bit; bit++) {
        if (!(differing >> bit & 1)) continue;
        add_to_wall(grid, design, prior, prior_wall, walls, 64 * word + bit, row % grid->rows,
                    row / grid->rows, scan >> bit & 1);
      }
    }
  }
}
