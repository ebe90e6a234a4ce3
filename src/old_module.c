// Answers the port in old_module.stet, by converting its values to and from those of oldnav/.
// files: oldnav
// cc: -Ioldnav oldnav/oldnav.c -lm
#include <stdlib.h>
#include "oldnav.h"
#include "stet.h"

// Arguments only last for one call, so a Finder has its own copy of the level.
struct Finder {
  NavPoint *vertices;
  NavTriangle *triangles;
  NavDoor *doors;
  NavLadder *ladders;
  size_t ladder_count;
  NavMesh *mesh;
};

static void *allocate(size_t count, size_t size) {
  void *memory = calloc(count + 1, size);
  if (!memory) abort();
  return memory;
}

static NavPoint nav_point(Point point) { return (NavPoint){point.x, point.y, point.z}; }

static Point from_nav_point(NavPoint point) { return (Point){point.x, point.y, point.z}; }

// The caller passes the result to free_spot.
static NavSpot nav_spot(Spot spot) {
  size_t *triangles = allocate(spot.triangles.size, sizeof *triangles);
  for (size_t i = 0; i < spot.triangles.size; i++) triangles[i] = spot.triangles.data[i];
  return (NavSpot){nav_point(spot.point), triangles, spot.triangles.size};
}

static void free_spot(NavSpot spot) { free((void *)spot.triangles); }

static Move move_of(NavStep step) {
  switch (step.move) {
    case NAV_WALK: return (Move){.kind = Move_walk};
    case NAV_DOOR: return (Move){.kind = Move_door, .door = step.link};
    case NAV_LADDER: return (Move){.kind = Move_ladder, .ladder = step.link};
  }
  abort();
}

static Finder *old_module_Finder_open(PointList vertices, IntList corners, IntList door_posts,
                                      LadderEndsList ladders) {
  size_t triangle_count = corners.size / 3, door_count = door_posts.size / 2;
  Finder *self = allocate(1, sizeof *self);
  self->vertices = allocate(vertices.size, sizeof *self->vertices);
  self->triangles = allocate(triangle_count, sizeof *self->triangles);
  self->doors = allocate(door_count, sizeof *self->doors);
  self->ladders = allocate(ladders.size, sizeof *self->ladders);
  self->ladder_count = ladders.size;

  for (size_t i = 0; i < vertices.size; i++) self->vertices[i] = nav_point(vertices.data[i]);
  for (size_t i = 0; i < corners.size; i++) self->triangles[i / 3].corners[i % 3] = corners.data[i];
  for (size_t i = 0; i < door_posts.size; i++) self->doors[i / 2].posts[i % 2] = door_posts.data[i];
  for (size_t i = 0; i < ladders.size; i++) {
    self->ladders[i] = (NavLadder){{nav_spot(ladders.data[i].bottom), nav_spot(ladders.data[i].top)}};
  }

  self->mesh = nav_open(&(NavLevel){self->vertices, self->triangles, triangle_count, self->doors,
                                    door_count, self->ladders, ladders.size});
  return self;
}

static void old_module_free_Finder(Finder *self) {
  nav_close(self->mesh);
  for (size_t i = 0; i < 2 * self->ladder_count; i++) free_spot(self->ladders[i / 2].ends[i % 2]);
  free(self->ladders);
  free(self->doors);
  free(self->triangles);
  free(self->vertices);
  free(self);
}

static AnswerOrNone old_module_Finder_find(Finder *self, Spot start, Spot goal) {
  NavSpot from = nav_spot(start), to = nav_spot(goal);
  const NavStep *steps;
  size_t count = nav_find(self->mesh, from, to, &steps);
  free_spot(from);
  free_spot(to);
  if (count == 0) return (AnswerOrNone){.is_some = false};

  Answer answer = {.start = from_nav_point(steps[0].to), .first_triangle = steps[0].triangle};
  for (size_t i = 1; i < count; i++) {
    Leg leg = {from_nav_point(steps[i].to), move_of(steps[i])};
    stet_push(&answer.steps, (Step){.leg = leg, .triangle = steps[i].triangle});
  }

  return (AnswerOrNone){true, answer};
}
