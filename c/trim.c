// A face is cut wherever another sheet meets it, or faces it across a crack. Each piece is then all
// wall, all crack or all buried, so one point on it settles which.
#include "trim.h"

#include <stdlib.h>
#include <string.h>

#include "crack.h"
#include "winding.h"

// How far to look in front of a strip. A ray from a whole millimeter could slip along faces' edges.
#define STRIP_ROOM (STRIP_WIDTH - 0.01)

// A strip that's alongside a crack for longer than this is part of it. If it's really the edge of a
// wide wall, that only widens the crack's mouth, and it would be slow to find out.
#define LONG_STRIP (10 * STRIP_WIDTH)

// Clipping a face by every side of such a piece still fits in a polygon.
enum { PIECE_MAX_SIZE = 8 };

typedef struct Trimmer Trimmer;

// Is given each piece that needs no more cutting. Only that many of the neighbors meet it.
typedef void VisitPiece(Trimmer *trimmer, const Polygon *piece, size_t neighbor_count);

struct Trimmer {
  const FaceTree *design;
  VisitPiece *visit;
  TrimOptions options;
  const Face *face;    // The one that's being trimmed.
  FaceList neighbors;  // The faces of other sheets that meet it.
  FaceList strips;     // Narrow pieces, which are walls except where they turn out to be in a crack.
  Trimmed *trimmed;
  Vector apex;  // A volume is the sum of the pyramids that have this apex, and a piece for a base.
  double volume;
};

// Runs along an axis from a point.
typedef struct {
  Vector start;
  int axis;
  Winding winding;
  int64_t doubts;  // How many times the shells that are ROLE_PILLAR_OR_VOID wind around the point.
} Ray;

static void cross_face(void *state, const Face *face) {
  Ray *ray = state;
  double facing = face->normal.at[ray->axis];
  if (facing * face_height(face, ray->start) >= 0) return;
  int u = (ray->axis + 1) % 3, v = (ray->axis + 2) % 3;
  for (int i = 0; i < 3; i++) {
    // Two faces that share an edge compare the same products, so no ray slips between them.
    Vector p = minus(face->corners[i], ray->start), q = minus(face->corners[(i + 1) % 3], ray->start);
    double left = p.at[u] * q.at[v], right = p.at[v] * q.at[u];
    if (facing > 0 ? left <= right : left >= right) return;
  }
  winding_add(&ray->winding, facing > 0 ? 1 : -1, is_pillar(face->role));
  if (face->role == ROLE_PILLAR_OR_VOID) ray->doubts += facing > 0 ? 1 : -1;
}

// Starts at `height` in front of a point on the face that's being trimmed.
static Ray cast_ray(const Trimmer *trimmer, Vector point, double height) {
  Ray ray = {.start = plus(point, times(trimmer->face->normal, height)),
             .axis = trimmer->options.ray_axis};
  Box path = {ray.start, ray.start};
  path.high.at[ray.axis] = INFINITY;
  face_tree_visit(trimmer->design, path, cross_face, &ray);
  return ray;
}

static bool starts_in_design(Ray ray) {
  return winding_is_inside(ray.winding) || (ray.winding.others == 0 && ray.doubts != 0);
}

static bool has_design_at(const Trimmer *trimmer, Vector point, double height) {
  return starts_in_design(cast_ray(trimmer, point, height));
}

// Returns 1 if there's design only behind a point on the face, -1 if only in front, and otherwise 0.
static int outward_side(const Trimmer *trimmer, Vector point) {
  return has_design_at(trimmer, point, -ON_PLANE) - has_design_at(trimmer, point, ON_PLANE);
}

// Whether the surface at a point is wider than a strip, however it's divided. Along each of four
// lines, it has to go on one way or the other, give or take a crack's width, with `room` in front.
static bool is_wide_at(const Trimmer *trimmer, Vector point, int side, double room) {
  const Face *face = trimmer->face;
  Vector line = unit(minus(face->corners[1], face->corners[0]));
  for (int i = 0; i < 4; i++) {
    bool goes_on = false;
    for (int way = -1; way <= 1 && !goes_on; way += 2) {
      Vector aside = plus(point, times(line, way * 2 * STRIP_WIDTH));
      goes_on = !has_design_at(trimmer, aside, side * CRACK_WIDTH) &&
                !has_design_at(trimmer, aside, side * room) &&
                has_design_at(trimmer, aside, -side * CRACK_WIDTH);
    }
    if (!goes_on) return false;
    line = unit(plus(line, cross(face->normal, line)));
  }
  return true;
}

// What other sheets do within a strip's width of a point on the face that's being trimmed.
typedef struct {
  Vector point, ahead;
  uint32_t sheet;
  bool is_beside, is_across;  // The second is for one that passes between the point and `ahead`.
} Surroundings;

static void note_surrounding(void *state, const Face *face) {
  Surroundings *around = state;
  if (face->sheet == around->sheet || !is_beside(face, around->point)) return;
  around->is_beside = true;
  double near = face_height(face, around->point), far = face_height(face, around->ahead);
  if (near * far >= 0) return;
  Vector way = times(minus(around->ahead, around->point), near / (near - far));
  around->is_across |= face_distance(face, plus(around->point, way)) < ON_PLANE;
}

static Surroundings look_around(const Trimmer *trimmer, Vector point, int side) {
  Vector ahead = plus(point, times(trimmer->face->normal, side * STRIP_ROOM));
  Surroundings around = {.point = point, .ahead = ahead, .sheet = trimmer->face->sheet};
  face_tree_visit(trimmer->design, box_by(point), note_surrounding, &around);
  return around;
}

// A notch in the face's own sheet doesn't count, since the whole has that too.
static bool faces_other_solid(const Trimmer *trimmer, Vector point, int side) {
  return has_design_at(trimmer, point, side * STRIP_ROOM) &&
         look_around(trimmer, point, side).is_across;
}

static void sort_piece(Trimmer *trimmer, const Polygon *piece, size_t neighbor_count) {
  Vector point = polygon_inner_point(piece);
  int side = outward_side(trimmer, point);
  if (side == 0) return;

  FaceList *list = &trimmer->trimmed->walls, *cracks = &trimmer->trimmed->cracks;
  for (size_t i = 0; i < neighbor_count && side > 0; i++) {
    if (is_crack_side(trimmer->face, point, &trimmer->neighbors.items[i])) list = cracks;
  }
  if (list != cracks && polygon_width(piece) < STRIP_WIDTH) {
    // Three solids can leave a thin shaft between them, no two of whose sides are parallel.
    bool is_shaft =
        faces_other_solid(trimmer, point, side) && !is_wide_at(trimmer, point, side, CRACK_WIDTH);
    list = is_shaft ? cracks : &trimmer->strips;
  }

  // A join faces the wrong way where a pillar has taken away the solid behind it.
  face_list_push_piece(list, trimmer->face, piece, side < 0);
}

// Whether another face touches or crosses a piece of `face`, or makes a crack with it.
static bool meets(const Face *face, const Polygon *piece, const Face *other, double inset) {
  return comes_within(face, piece, other, may_crack(face, other) ? CRACK_WIDTH : 0, inset);
}

// Moves the neighbors that meet a piece to the front of the first `count`, and says how many do.
static size_t narrow_neighbors(Trimmer *trimmer, const Polygon *piece, size_t count) {
  Face *neighbors = trimmer->neighbors.items;
  size_t kept = 0;
  for (size_t i = 0; i < count; i++) {
    // Cutting by those that only touch its rim would be slow where a fan of triangles meets another.
    if (!meets(trimmer->face, piece, &neighbors[i], 3 * ON_PLANE)) continue;
    Face swapped = neighbors[kept];
    neighbors[kept++] = neighbors[i];
    neighbors[i] = swapped;
  }
  return kept;
}

// Finds a plane that the piece still has to be cut by.
static bool find_cut(const Trimmer *trimmer, const Polygon *piece, size_t count, Plane *cut) {
  // Neighbors are roughly in order of position, so the middle one tends to halve the work.
  for (size_t i = 0; i < count; i++) {
    const Face *other = &trimmer->neighbors.items[(count / 2 + i) % count];
    int bounds = may_crack(trimmer->face, other) ? CRACK_BOUNDS : 1;
    for (int bound = 0; bound < bounds; bound++) {
      *cut = crack_bound(trimmer->face, other, bound);
      if (polygon_straddles(piece, *cut)) return true;
    }
  }
  return false;
}

// Only the first `count` neighbors can meet the piece.
static void trim_piece(Trimmer *trimmer, const Polygon *piece, size_t count) {
  count = narrow_neighbors(trimmer, piece, count);
  Polygon one = *piece, other = *piece;
  Plane cut;
  if (piece->size > PIECE_MAX_SIZE) {
    int half = piece->size / 2;
    one.size = half + 1;
    other.size = piece->size - half + 1;
    for (int i = 1; i < other.size; i++) other.corners[i] = piece->corners[half + i - 1];
  } else if (find_cut(trimmer, piece, count, &cut)) {
    polygon_clip(&one, cut);
    polygon_clip(&other, plane_reversed(cut));
  } else {
    trimmer->visit(trimmer, piece, count);
    return;
  }
  trim_piece(trimmer, &one, count);
  trim_piece(trimmer, &other, count);
}

static void add_if_neighbor(void *state, const Face *other) {
  Trimmer *trimmer = state;
  if (other->sheet == trimmer->face->sheet) return;
  Polygon whole = polygon_of(trimmer->face);
  if (meets(trimmer->face, &whole, other, 0)) face_list_push(&trimmer->neighbors, other);
}

static void start_face(Trimmer *trimmer, const Face *face) {
  trimmer->face = face;
  trimmer->neighbors.size = 0;
  face_tree_visit(trimmer->design, box_grown(box_around(face, 1), CRACK_WIDTH), add_if_neighbor, trimmer);
}

// A face that bounds a shell, and is clear of every pillar, has solid behind all of it.
static bool is_all_backed(const Trimmer *trimmer, const Polygon *whole) {
  if (is_pillar(trimmer->face->role)) return false;
  for (size_t i = 0; i < trimmer->neighbors.size; i++) {
    if (is_pillar(trimmer->neighbors.items[i].role)) return false;
  }
  Vector point = polygon_inner_point(whole);
  Winding behind = cast_ray(trimmer, point, -ON_PLANE).winding;
  return behind.pillars == 0 && behind.others != cast_ray(trimmer, point, ON_PLANE).winding.others;
}

// A sheet that meets no other is kept or dropped whole.
typedef enum { SHEET_BURIED, SHEET_EXPOSED, SHEET_JOINED } SheetKind;

static void survey_face(Trimmer *trimmer, const Face *face, SheetKind *kind) {
  if (*kind == SHEET_JOINED) return;
  start_face(trimmer, face);
  Polygon whole = polygon_of(face);
  if (trimmer->neighbors.size > 0) {
    *kind = SHEET_JOINED;
  } else if (*kind == SHEET_BURIED && outward_side(trimmer, polygon_inner_point(&whole)) != 0) {
    *kind = SHEET_EXPOSED;
  }
}

// A ledge can run from an open wall into a crack, so this walks all the way around the strip.
static bool runs_by_crack(FaceTree *cracks, const Face *strip) {
  for (int i = 0; i < 3; i++) {
    Vector side = minus(strip->corners[(i + 1) % 3], strip->corners[i]);
    for (double walked = 0; walked < length(side);) {
      Vector point = plus(strip->corners[i], times(unit(side), walked));
      NearestFace nearest = face_tree_nearest(cracks, point, false, INFINITY);
      double clearance = (double)nearest.micrometers / 1000;
      if (clearance <= STRIP_WIDTH) return true;
      walked += clearance;
    }
  }
  return false;
}

// Rounding can open a crack a little wider in places. Such a place is parallel to the nearest part of
// the crack, which is more alongside it than above or below it.
static bool widens_crack(const Trimmer *trimmer, FaceTree *cracks, Vector point) {
  if (!faces_other_solid(trimmer, point, 1)) return false;
  const Face *crack = face_tree_nearest(cracks, point, false, INFINITY).face;
  Vector way = minus(face_nearest_point(crack, point), point), normal = trimmer->face->normal;
  return fabs(dot(crack->normal, normal)) > 0.5 &&
         fabs(dot(way, normal)) < STRIP_WIDTH + length(way) / 2;
}

// A ledge is what another solid has left of a face, so it's beside that solid from end to end.
static bool is_long_ledge(const Trimmer *trimmer, const Face *strip) {
  bool is_ledge = length(face_longest_side(strip)) > LONG_STRIP;
  for (int i = 0; i < 3 && is_ledge; i++) {
    is_ledge = look_around(trimmer, strip->corners[i], 1).is_beside;
  }
  return is_ledge;
}

// A wide wall's narrow triangle may still end as a ledge in a crack. So it's halved until each length
// of it is all beside a crack or all clear, and a length is only dropped if the wall is narrow there.
static void sort_length(Trimmer *trimmer, FaceTree *cracks, const Polygon *part) {
  Vector point = polygon_inner_point(part), along = unit(face_longest_side(trimmer->face));
  double radius = 0, span = 0;
  for (int i = 0; i < part->size; i++) {
    radius = fmax(radius, length(minus(part->corners[i], point)));
    span = fmax(span, 2 * fabs(dot(minus(part->corners[i], point), along)));
  }

  bool is_short = span < STRIP_WIDTH;
  const Face *crack = face_tree_nearest(cracks, point, false, STRIP_WIDTH + radius).face;
  bool is_by_crack = crack && is_beside(crack, point);
  for (int i = 0; i < part->size && is_by_crack && !is_short; i++) {
    is_by_crack = is_beside(crack, part->corners[i]);
  }

  // It needs more room than a crack has, since the next solid's crack may be just ahead of a ledge.
  if (is_by_crack && (span > LONG_STRIP || !is_wide_at(trimmer, point, 1, STRIP_ROOM))) return;
  if (!crack || is_short) {
    face_list_push_piece(&trimmer->trimmed->walls, trimmer->face, part, false);
    return;
  }
  Polygon one = *part, other = *part;
  polygon_clip(&one, (Plane){point, along});
  polygon_clip(&other, plane_reversed((Plane){point, along}));
  sort_length(trimmer, cracks, &one);
  sort_length(trimmer, cracks, &other);
}

static void sort_strip(Trimmer *trimmer, FaceTree *cracks, const Face *strip) {
  trimmer->face = strip;
  Polygon whole = polygon_of(strip);
  if (widens_crack(trimmer, cracks, polygon_inner_point(&whole))) {
    face_list_push(&trimmer->trimmed->cracks, strip);
  } else if (!runs_by_crack(cracks, strip)) {
    face_list_push(&trimmer->trimmed->walls, strip);
  } else if (is_long_ledge(trimmer, strip)) {
    face_list_push(&trimmer->trimmed->cracks, strip);
  } else {
    sort_length(trimmer, cracks, &whole);
  }
}

// Returns false if there isn't enough memory.
static bool sort_strips(Trimmer *trimmer) {
  Trimmed *trimmed = trimmer->trimmed;
  FaceTree *cracks = NULL;
  if (trimmed->cracks.size > 0) {
    Face *copies = calloc(trimmed->cracks.size, sizeof *copies);
    if (!copies) return false;
    memcpy(copies, trimmed->cracks.items, trimmed->cracks.size * sizeof *copies);
    cracks = face_tree_open(copies, trimmed->cracks.size);
    if (!cracks) return false;
  }

  for (size_t i = 0; i < trimmer->strips.size; i++) {
    const Face *strip = &trimmer->strips.items[i];
    if (cracks) {
      sort_strip(trimmer, cracks, strip);
    } else {
      face_list_push(&trimmed->walls, strip);
    }
  }
  if (cracks) face_tree_close(cracks);
  return true;
}

static bool is_out_of_memory(const Trimmer *trimmer) {
  return trimmer->neighbors.is_out_of_memory || trimmer->strips.is_out_of_memory ||
         trimmer->trimmed->walls.is_out_of_memory || trimmer->trimmed->cracks.is_out_of_memory;
}

bool trim_faces(const FaceTree *design, TrimOptions options, Trimmed *trimmed) {
  *trimmed = (Trimmed){0};
  size_t count;
  const Face *faces = face_tree_faces(design, &count);
  uint32_t last_sheet = 0;
  for (size_t i = 0; i < count; i++) {
    if (faces[i].sheet > last_sheet) last_sheet = faces[i].sheet;
  }
  if (last_sheet == 0) return true;

  SheetKind *kinds = calloc((size_t)last_sheet + 1, sizeof *kinds);
  if (!kinds) return false;
  Trimmer trimmer = {.design = design, .visit = sort_piece, .options = options, .trimmed = trimmed};
  for (size_t i = 0; i < count; i++) survey_face(&trimmer, &faces[i], &kinds[faces[i].sheet]);
  for (size_t i = 0; i < count && !is_out_of_memory(&trimmer); i++) {
    SheetKind kind = kinds[faces[i].sheet];
    if (kind == SHEET_EXPOSED) {
      face_list_push(&trimmed->walls, &faces[i]);
      continue;
    }
    trimmed->is_changed = true;
    if (kind == SHEET_BURIED || !boxes_touch(box_around(&faces[i], 1), options.near)) continue;
    start_face(&trimmer, &faces[i]);
    Polygon whole = polygon_of(&faces[i]);
    if (options.may_keep_buried && is_all_backed(&trimmer, &whole)) {
      face_list_push(&trimmed->walls, &faces[i]);
    } else {
      trim_piece(&trimmer, &whole, trimmer.neighbors.size);
    }
  }

  bool is_sorted = sort_strips(&trimmer);
  free(kinds);
  free(trimmer.strips.items);
  free(trimmer.neighbors.items);
  return is_sorted && !is_out_of_memory(&trimmer);
}

static void add_pyramid(Trimmer *trimmer, const Polygon *piece, size_t neighbor_count) {
  (void)neighbor_count;
  Vector point = polygon_inner_point(piece);
  Ray behind = cast_ray(trimmer, point, -ON_PLANE), ahead = cast_ray(trimmer, point, ON_PLANE);
  int side = starts_in_design(behind) - starts_in_design(ahead);

  // Faces that lie on each other share one pyramid. It's the pillars' only if the others cancel.
  int64_t others = behind.winding.others - ahead.winding.others;
  int64_t sharers = others != 0 ? others : behind.winding.pillars - ahead.winding.pillars;
  if (side == 0 || is_pillar(trimmer->face->role) != (others == 0)) return;
  double height = -side * face_height(trimmer->face, trimmer->apex);
  trimmer->volume += polygon_area(piece) * height / 3 / (double)sharers;
}

bool trim_volume(const FaceTree *design, double *volume) {
  size_t count;
  const Face *faces = face_tree_faces(design, &count);
  Trimmer trimmer = {.design = design, .visit = add_pyramid, .apex = faces[0].corners[0]};
  for (size_t i = 0; i < count && !trimmer.neighbors.is_out_of_memory; i++) {
    start_face(&trimmer, &faces[i]);
    Polygon whole = polygon_of(&faces[i]);
    trim_piece(&trimmer, &whole, trimmer.neighbors.size);
  }
  free(trimmer.neighbors.items);
  *volume = trimmer.volume;
  return !trimmer.neighbors.is_out_of_memory;
}
