// The glue between voxels.stet and the C module. A Grid handle is a VoxelGrid.
// files: c
// cc: -Ic c/voxel_grid.c c/crack.c c/cutter.c c/design.c c/face_list.c c/face_tree.c
// cc: c/polygon.c c/prior.c c/probe.c c/strip.c c/touch.c c/trim.c c/volume.c -lm
#include "stet.h"
#include "crack.h"
#include "touch.h"
#include "volume.h"
#include "voxel_grid.h"

static StetOutcome voxels_Grid_open(int64_t columns, int64_t rows, int64_t layers,
                                    int64_t voxel_size, StetOutcome ok(Grid *result)) {
  VoxelGrid *grid = grid_open(columns, rows, layers, voxel_size);
  return grid ? ok((Grid *)grid) : fail_with_OutOfMemory((OutOfMemory){0});
}

static void voxels_free_Grid(Grid *self) { grid_close((VoxelGrid *)self); }

_Static_assert(sizeof(Role) == sizeof(ShellRole) && (int)Role_void == ROLE_VOID &&
                   (int)Role_pillar == ROLE_PILLAR &&
                   (int)Role_pillar_or_void == ROLE_PILLAR_OR_VOID && (int)Role_scrap == ROLE_SCRAP,
               "mesh.stet and role.h have the same roles");

static const ShellRole *to_roles(RoleList roles) { return (const ShellRole *)roles.data; }

static GridMesh to_mesh(I32Slice solid, RoleList roles) {
  return (GridMesh){solid.data, to_roles(roles), roles.size};
}

static GridMesh unmarked(I32Slice solid) {
  return (GridMesh){.corners = solid.data, .triangle_count = solid.size / 9};
}

static StetOutcome voxels_Grid_add_design(Grid *self, I32Slice solid, RoleList roles,
                                          StetOutcome ok(void)) {
  bool is_filled = grid_fill((VoxelGrid *)self, GRID_DESIGN, to_mesh(solid, roles));
  return is_filled ? ok() : fail_with_OutOfMemory((OutOfMemory){0});
}

static StetOutcome voxels_Grid_add_scan(Grid *self, I32Slice solid, RoleList roles,
                                        StetOutcome ok(void)) {
  bool is_filled = grid_fill((VoxelGrid *)self, GRID_SCAN, to_mesh(solid, roles));
  return is_filled ? ok() : fail_with_OutOfMemory((OutOfMemory){0});
}

static StetOutcome voxels_Grid_take_out(Grid *self, I32Slice solid, RoleList roles,
                                        StetOutcome ok(void)) {
  bool is_taken = grid_take_out((VoxelGrid *)self, to_mesh(solid, roles));
  return is_taken ? ok() : fail_with_OutOfMemory((OutOfMemory){0});
}

static StetOutcome voxels_Grid_compare(Grid *self, I32Slice solid, StetOutcome ok(Overlap result)) {
  GridOverlap overlap;
  if (!grid_compare((VoxelGrid *)self, unmarked(solid), &overlap)) {
    return fail_with_OutOfMemory((OutOfMemory){0});
  }
  return ok((Overlap){.has_inside = overlap.has_inside, .has_outside = overlap.has_outside});
}

static StetOutcome voxels_Grid_find_overhangs(Grid *self, I32Slice design, I32Slice shells,
                                              U32Slice sizes, StetOutcome ok(BoolList result)) {
  BoolList result = {0};
  for (size_t i = 0; i < sizes.size; i++) stet_push(&result, false);
  bool is_found = grid_find_overhangs((VoxelGrid *)self, unmarked(design), unmarked(shells),
                                      sizes.data, sizes.size, result.data);
  return is_found ? ok(result) : fail_with_OutOfMemory((OutOfMemory){0});
}

static Counts voxels_Grid_count(Grid *self, Shape shape) {
  (void)shape;
  const VoxelGrid *grid = (VoxelGrid *)self;
  GridCounts counts = grid_count(grid, 0, grid->layers);
  return (Counts){
      .inside_both = counts.inside_both,
      .overbreak = counts.overbreak,
      .underbreak = counts.underbreak,
      .outside_both = counts.outside_both,
  };
}

static BreakageList voxels_Grid_count_layers(Grid *self, Shape shape, Counts totals) {
  (void)shape;
  (void)totals;
  const VoxelGrid *grid = (VoxelGrid *)self;
  BreakageList layers = {0};
  for (int64_t layer = 0; layer < grid->layers; layer++) {
    GridCounts counts = grid_count(grid, layer, layer + 1);
    Breakage breakage = {.overbreak = counts.overbreak, .underbreak = counts.underbreak};
    stet_push(&layers, breakage);
  }
  return layers;
}

static Patch to_patch(GridPatch patch) {
  return (Patch){
      .voxels = patch.voxels,
      .depth_micrometers = patch.depth_micrometers,
      .column = patch.column,
      .row = patch.row,
      .layer = patch.layer,
  };
}

static GivenFaces from_faces(Faces faces) {
  return (GivenFaces){
      .corners = faces.corners.data,
      .walls = faces.walls.data,
      .opposite_walls = faces.opposite_walls.data,
      .sheets = faces.sheets.data,
      .roles = to_roles(faces.roles),
      .count = faces.walls.size,
  };
}

static double voxels_widest_crack(void) { return WIDEST_CRACK; }

static StetOutcome voxels_volume_of(Faces faces, StetOutcome ok(double result)) {
  FaceTree *drawn = face_tree_read(from_faces(faces));
  double volume;
  bool is_measured = drawn && volume_find(drawn, &volume);
  if (drawn) face_tree_close(drawn);
  return is_measured ? ok(volume) : fail_with_OutOfMemory((OutOfMemory){0});
}

static StetOutcome voxels_find_touches(I32Slice solid, I32Slice surfaces, U32Slice sizes,
                                       StetOutcome ok(BoolList result)) {
  BoolList result = {0};
  for (size_t i = 0; i < sizes.size; i++) stet_push(&result, false);
  bool is_found =
      touch_find(surfaces.data, sizes.data, sizes.size, solid.data, solid.size / 9, result.data);
  return is_found ? ok(result) : fail_with_OutOfMemory((OutOfMemory){0});
}

static bool read_prior(Prior *prior, FacesList solids) {
  for (size_t i = 0; i < solids.size; i++) {
    if (!prior_add(prior, from_faces(solids.data[i]))) return false;
  }
  return prior_finish(prior);
}

static StetOutcome voxels_Grid_count_walls(Grid *self, Faces faces, FacesList priors,
                                           uint8_t wall_count, Shape shape, Counts totals,
                                           StetOutcome ok(WallPatchesList result)) {
  (void)shape;
  (void)totals;
  const VoxelGrid *grid = (VoxelGrid *)self;
  Prior prior = {.near = grid_surroundings(grid)};
  Design *design = read_prior(&prior, priors) ? design_open(from_faces(faces)) : NULL;
  if (!design) {
    prior_close(&prior);
    return fail_with_OutOfMemory((OutOfMemory){0});
  }
  GridWall counted[UINT8_MAX] = {0};
  grid_count_walls(grid, design, &prior, wall_count - 1, counted);
  design_close(design);
  prior_close(&prior);

  WallPatchesList result = {0};
  for (int wall = 0; wall < wall_count; wall++) {
    WallPatches patches = {
        .overbreak = to_patch(counted[wall].overbreak),
        .underbreak = to_patch(counted[wall].underbreak),
    };
    stet_push(&result, patches);
  }
  return ok(result);
}
