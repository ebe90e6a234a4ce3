/* An A* search. Its nodes are the places where a character can arrive: through one side of a
 * triangle, off one end of a ladder, at the start or at the goal. They're numbered in that order,
 * and side s of triangle t, which runs from its corner s to the next, is number 3t + s. */
#include "oldnav.h"

#include <math.h>
#include <stdbool.h>
#include <stdlib.h>

#define NONE SIZE_MAX

typedef struct { size_t twin, door; } Side;      /* The twin is the neighbor's side of the edge. */
typedef struct { size_t end, next; } Landing;    /* An item in a triangle's list of ladder ends. */
typedef struct { double estimate; size_t node; } Queued;

typedef struct {
  uint64_t search; /* The other fields are left over from an earlier search unless this matches. */
  double cost;
  size_t parent, through; /* The node before this one, and the triangle crossed on the way. */
  bool is_done;
} Node;

struct NavMesh {
  NavLevel level;
  Side *sides;
  size_t *first_landing;
  Landing *landings;
  size_t side_count, start_node, goal_node;

  uint64_t search;
  NavSpot start, goal;
  Node *nodes;
  Queued *queue;
  size_t queue_size, queue_room;
  NavStep *steps;
  size_t step_count, step_room;
};

static void *allocate(size_t count, size_t size) {
  void *memory = calloc(count + 1, size);
  if (!memory) abort();
  return memory;
}

/* Returns the array, with room for at least one more item. */
static void *make_room(void *items, size_t count, size_t *room, size_t size) {
  if (count < *room) return items;
  *room = 2 * count + 64;
  items = realloc(items, *room * size);
  if (!items) abort();
  return items;
}

/* ---- Linking the level up ---- */

typedef struct { size_t low, high, side; } Edge;

static Edge edge_between(size_t a, size_t b, size_t side) {
  return a < b ? (Edge){a, b, side} : (Edge){b, a, side};
}

static Edge edge_of(const NavMesh *mesh, size_t side) {
  const size_t *corners = mesh->level.triangles[side / 3].corners;
  return edge_between(corners[side % 3], corners[(side + 1) % 3], side);
}

static int compare_edges(const void *first, const void *second) {
  const Edge *a = first, *b = second;
  if (a->low != b->low) return a->low < b->low ? -1 : 1;
  return (a->high > b->high) - (a->high < b->high);
}

static void link_sides(NavMesh *mesh) {
  Edge *edges = allocate(mesh->side_count, sizeof *edges);
  mesh->sides = allocate(mesh->side_count, sizeof *mesh->sides);
  for (size_t side = 0; side < mesh->side_count; side++) {
    edges[side] = edge_of(mesh, side);
    mesh->sides[side] = (Side){NONE, NONE};
  }

  qsort(edges, mesh->side_count, sizeof *edges, compare_edges);
  for (size_t i = 1; i < mesh->side_count; i++) {
    if (compare_edges(&edges[i - 1], &edges[i]) != 0) continue;
    mesh->sides[edges[i - 1].side].twin = edges[i].side;
    mesh->sides[edges[i].side].twin = edges[i - 1].side;
  }

  for (size_t door = 0; door < mesh->level.door_count; door++) {
    const size_t *posts = mesh->level.doors[door].posts;
    Edge key = edge_between(posts[0], posts[1], NONE);
    const Edge *found = bsearch(&key, edges, mesh->side_count, sizeof key, compare_edges);
    if (!found) continue;
    Side *side = &mesh->sides[found->side];
    side->door = door;
    if (side->twin != NONE) mesh->sides[side->twin].door = door;
  }

  free(edges);
}

/* Ladder n has the ends 2n and 2n + 1. */
static NavSpot ladder_end(const NavMesh *mesh, size_t end) {
  return mesh->level.ladders[end / 2].ends[end % 2];
}

static void link_ladders(NavMesh *mesh) {
  mesh->first_landing = allocate(mesh->level.triangle_count, sizeof *mesh->first_landing);
  for (size_t i = 0; i < mesh->level.triangle_count; i++) mesh->first_landing[i] = NONE;

  size_t count = 0, room = 0;
  for (size_t end = 0; end < 2 * mesh->level.ladder_count; end++) {
    NavSpot spot = ladder_end(mesh, end);
    for (size_t i = 0; i < spot.triangle_count; i++) {
      mesh->landings = make_room(mesh->landings, count, &room, sizeof *mesh->landings);
      mesh->landings[count] = (Landing){end, mesh->first_landing[spot.triangles[i]]};
      mesh->first_landing[spot.triangles[i]] = count++;
    }
  }
}

NavMesh *nav_open(const NavLevel *level) {
  NavMesh *mesh = allocate(1, sizeof *mesh);
  mesh->level = *level;
  mesh->side_count = 3 * level->triangle_count;
  mesh->start_node = mesh->side_count + 2 * level->ladder_count;
  mesh->goal_node = mesh->start_node + 1;
  mesh->nodes = allocate(mesh->goal_node + 1, sizeof *mesh->nodes);
  link_sides(mesh);
  link_ladders(mesh);
  return mesh;
}

void nav_close(NavMesh *mesh) {
  free(mesh->sides);
  free(mesh->first_landing);
  free(mesh->landings);
  free(mesh->nodes);
  free(mesh->queue);
  free(mesh->steps);
  free(mesh);
}

/* ---- The queue: a binary heap, with the lowest estimate first ---- */

static void push(NavMesh *mesh, Queued item) {
  mesh->queue = make_room(mesh->queue, mesh->queue_size, &mesh->queue_room, sizeof item);
  size_t at = mesh->queue_size++;
  for (; at > 0 && mesh->queue[(at - 1) / 2].estimate > item.estimate; at = (at - 1) / 2) {
    mesh->queue[at] = mesh->queue[(at - 1) / 2];
  }
  mesh->queue[at] = item;
}

static size_t pop(NavMesh *mesh) {
  Queued *queue = mesh->queue, last = queue[--mesh->queue_size];
  size_t first = queue[0].node, at = 0;
  for (size_t child = 1; child < mesh->queue_size; at = child, child = 2 * at + 1) {
    if (child + 1 < mesh->queue_size && queue[child + 1].estimate < queue[child].estimate) child++;
    if (queue[child].estimate >= last.estimate) break;
    queue[at] = queue[child];
  }
  queue[at] = last;
  return first;
}

/* ---- The search ---- */

static double distance(NavPoint a, NavPoint b) {
  double x = (double)(a.x - b.x), y = (double)(a.y - b.y), z = (double)(a.z - b.z);
  return sqrt(x * x + y * y + z * z);
}

static NavPoint point_of(const NavMesh *mesh, size_t node) {
  if (node == mesh->start_node) return mesh->start.point;
  if (node == mesh->goal_node) return mesh->goal.point;
  if (node >= mesh->side_count) return ladder_end(mesh, node - mesh->side_count).point;
  Edge edge = edge_of(mesh, node);
  NavPoint a = mesh->level.vertices[edge.low], b = mesh->level.vertices[edge.high];
  return (NavPoint){(a.x + b.x) / 2, (a.y + b.y) / 2, (a.z + b.z) / 2};
}

/* Queues a node that's reached by walking to `stop`, unless a way that's as short is known. */
static void offer(NavMesh *mesh, size_t node, NavPoint stop, size_t parent, size_t through) {
  Node *known = &mesh->nodes[node];
  NavPoint point = point_of(mesh, node);
  double cost = mesh->nodes[parent].cost + distance(point_of(mesh, parent), stop);
  cost += distance(stop, point);
  if (known->search == mesh->search && (known->is_done || known->cost <= cost)) return;
  *known = (Node){mesh->search, cost, parent, through, false};
  push(mesh, (Queued){cost + distance(point, mesh->goal.point), node});
}

static bool is_on(NavSpot spot, size_t triangle) {
  for (size_t i = 0; i < spot.triangle_count; i++) {
    if (spot.triangles[i] == triangle) return true;
  }
  return false;
}

/* The node is the start, or the end of a ladder. */
static NavSpot spot_of(const NavMesh *mesh, size_t node) {
  return node == mesh->start_node ? mesh->start : ladder_end(mesh, node - mesh->side_count);
}

/* Whether the node is a side with a door, and the spot is on the triangle across that door. A spot
 * that's on both triangles has no need of the door. Going by the door's middle is never shorter for
 * it, but it can be just as long, and then rounding would decide. */
static bool is_across_door(const NavMesh *mesh, size_t node, NavSpot spot) {
  return node < mesh->side_count && mesh->sides[node].door != NONE &&
         is_on(spot, mesh->sides[node].twin / 3);
}

/* Offers every way on from a node that's in this triangle. */
static void cross(NavMesh *mesh, size_t node, size_t triangle) {
  if (is_on(mesh->goal, triangle) && !is_across_door(mesh, node, mesh->goal)) {
    offer(mesh, mesh->goal_node, mesh->goal.point, node, triangle);
  }

  for (size_t side = 3 * triangle; side < 3 * triangle + 3; side++) {
    size_t twin = mesh->sides[side].twin;
    if (twin == NONE || side == node) continue;
    if (node >= mesh->side_count && is_across_door(mesh, side, spot_of(mesh, node))) continue;
    offer(mesh, twin, point_of(mesh, side), node, triangle);
  }

  for (size_t i = mesh->first_landing[triangle]; i != NONE; i = mesh->landings[i].next) {
    size_t end = mesh->landings[i].end;
    if (is_across_door(mesh, node, ladder_end(mesh, end))) continue;
    offer(mesh, mesh->side_count + (end ^ 1), ladder_end(mesh, end).point, node, triangle);
  }
}

static void expand(NavMesh *mesh, size_t node) {
  if (node < mesh->side_count) {
    cross(mesh, node, node / 3);
    return;
  }

  NavSpot spot = spot_of(mesh, node);
  for (size_t i = 0; i < spot.triangle_count; i++) cross(mesh, node, spot.triangles[i]);
}

static void add_step(NavMesh *mesh, NavPoint to, NavMove move, size_t link, size_t triangle) {
  mesh->steps = make_room(mesh->steps, mesh->step_count, &mesh->step_room, sizeof *mesh->steps);
  mesh->steps[mesh->step_count++] = (NavStep){to, move, link, triangle};
}

/* Follows the parents back from the goal, and then turns the steps around. */
static void trace_steps(NavMesh *mesh) {
  size_t after = mesh->nodes[mesh->goal_node].through;
  mesh->step_count = 0;
  for (size_t node = mesh->goal_node; node != NONE; node = mesh->nodes[node].parent) {
    size_t before = mesh->nodes[node].through;
    NavPoint point = point_of(mesh, node);
    if (node >= mesh->side_count && node < mesh->start_node) {
      size_t end = node - mesh->side_count;
      add_step(mesh, point, NAV_LADDER, end / 2, after);
      add_step(mesh, ladder_end(mesh, end ^ 1).point, NAV_WALK, NONE, before);
    } else if (node < mesh->side_count && mesh->sides[node].door != NONE) {
      add_step(mesh, point, NAV_DOOR, mesh->sides[node].door, after);
      add_step(mesh, point, NAV_WALK, NONE, before);
    } else {
      add_step(mesh, point, NAV_WALK, NONE, after);
    }
    after = before;
  }

  for (size_t i = 0, j = mesh->step_count - 1; i < j; i++, j--) {
    NavStep step = mesh->steps[i];
    mesh->steps[i] = mesh->steps[j];
    mesh->steps[j] = step;
  }
}

size_t nav_find(NavMesh *mesh, NavSpot start, NavSpot goal, const NavStep **steps) {
  mesh->start = start;
  mesh->goal = goal;
  mesh->queue_size = 0;
  mesh->nodes[mesh->start_node] = (Node){++mesh->search, 0, NONE, NONE, false};
  push(mesh, (Queued){0, mesh->start_node});

  while (mesh->queue_size > 0) {
    size_t node = pop(mesh);
    if (node == mesh->goal_node) {
      trace_steps(mesh);
      *steps = mesh->steps;
      return mesh->step_count;
    }

    if (mesh->nodes[node].is_done) continue;
    mesh->nodes[node].is_done = true;
    expand(mesh, node);
  }

  return 0;
}
