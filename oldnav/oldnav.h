/* The old navigation module. It finds a corridor of floor triangles between two spots, and joins
 * the midpoints of their shared edges. It's plain C99, and aborts if memory runs out. */
#ifndef OLDNAV_H
#define OLDNAV_H

#include <stddef.h>
#include <stdint.h>

/* z is up. A vertex's coordinates have to be even, so that every midpoint is exact. */
typedef struct { int64_t x, y, z; } NavPoint;

/* Three vertex numbers. Two triangles are neighbors if they share two of them. */
typedef struct { size_t corners[3]; } NavTriangle;

/* A door stands on the edge between two vertices. */
typedef struct { size_t posts[2]; } NavDoor;

/* A point, and the triangles that it's on. There are several if it's on an edge or a vertex. */
typedef struct { NavPoint point; const size_t *triangles; size_t triangle_count; } NavSpot;

/* A ladder can be climbed both ways. */
typedef struct { NavSpot ends[2]; } NavLadder;

typedef struct {
  const NavPoint *vertices;
  const NavTriangle *triangles;
  size_t triangle_count;
  const NavDoor *doors;
  size_t door_count;
  const NavLadder *ladders;
  size_t ladder_count;
} NavLevel;

typedef enum { NAV_WALK, NAV_DOOR, NAV_LADDER } NavMove;

typedef struct {
  NavPoint to;
  NavMove move;
  size_t link;     /* The number of the door or the ladder, if the move uses one. */
  size_t triangle; /* The triangle that the character is in after this step. */
} NavStep;

typedef struct NavMesh NavMesh;

/* The level has to outlive the mesh. Its numbers have to be in range, and no edge may belong to
 * more than two triangles. */
NavMesh *nav_open(const NavLevel *level);
void nav_close(NavMesh *mesh);

/* Finds the shortest path by way of edge midpoints, and returns its number of steps, or 0 if there
 * is none. The first step is the start itself. The steps are valid until the mesh's next search. */
size_t nav_find(NavMesh *mesh, NavSpot start, NavSpot goal, const NavStep **steps);

#endif
