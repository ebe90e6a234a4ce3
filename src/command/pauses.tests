// Rule 3: a path pauses at the old path's doors and ladders, but never climbs just to come back.
// paths.tests compares the pauses of random trips with the old path's.
import server/scenarios
import ../floor_model
import ../geometry { Point }
import ../level/blueprint { Blueprint, Door }
import ../old_paths { answer_for }
import ../route { Route }
import ../samples { Layout, Terrain, World, grid }
import ./formats { decoded, level_file, route_in, trips_file }
import ./tool { output, run, run_trip }

// A room of 20 by 20 m, whose two triangles meet along x = y, under a loft.
const large_room = `"vertices":[[0,0,0],[20,0,0],[20,20,0],[0,20,0],[0,0,3],[6,0,3],[0,6,3]],`
  + `"triangles":[[0,1,2],[0,2,3],[4,5,6]]`

fn large_room_with(ladders: Str) -> Text { "\{{large_room},\"ladders\":[{ladders}]}" }

// Whether a climb ends where the one before it began, and began where that one ended.
fn comes_back(route: Route) -> Bool {
  var climbs = List<(Point, Point)>(), from = route.start
  for leg in route.legs {
    if leg.move is :ladder(_) { climbs.push((from, leg.to)) }
    if leg.move is :ladder(_) and climbs.get(climbs.size - 2) == (leg.to, from) { return true }
    from = leg.to
  }

  false
}

test "a wide door is several edges with one name, and each has its own middle" with scenarios {
  doors: List<Door> = [Door { name: "gate", posts: [1, 4] }, Door { name: "gate", posts: [4, 7] }]
  y = each("0.5", "1.5")
  yard = level_file(Blueprint { ..grid(["..", ".."]), doors })
  expect run_trip(yard, "0.9,{y},0", "1.1,{y},0").stdout.ends_with(
    "[\{\"at\":[0.9,{y},0]},\{\"at\":[1,{y},0]},\{\"at\":[1,{y},0],\"door\":\"gate\"},"
      + "\{\"at\":[1.1,{y},0]}]}\n"
  )
}

test "a trip across a room doesn't climb a ladder and come back, but one to the loft climbs it"
    with scenarios {
  level = large_room_with(`{"name":"loft","bottom":[1,1,0],"top":[1,1,3]}`)
  trips = `[{"name":"across","from":[3,1,0],"to":[1,3,0]},`
    + `{"name":"back","from":[1,3,0],"to":[3,1,0]},{"name":"up","from":[3,1,0],"to":[1,3,3]},`
    + `{"name":"far corner","from":[19,17,0],"to":[17,19,0]}]`

  expect run(level, trips) == output(0, [
    `{"trip":"across","path":"new","old_length":4,"new_length":2.8284,`
      + `"floor_check":{"old":"passed","new":"passed"},`
      + `"waypoints":[{"at":[3,1,0]},{"at":[1,3,0]}]}`,
    `{"trip":"back","path":"new","old_length":4,"new_length":2.8284,`
      + `"floor_check":{"old":"passed","new":"passed"},`
      + `"waypoints":[{"at":[1,3,0]},{"at":[3,1,0]}]}`,
    `{"trip":"up","path":"new","old_length":7,"new_length":7,`
      + `"floor_check":{"old":"passed","new":"passed"},"waypoints":[{"at":[3,1,0]},`
      + `{"at":[1,1,0]},{"at":[1,1,3],"ladder":"loft"},{"at":[1,3,3]}]}`,
    `{"trip":"far corner","path":"new","old_length":22.8035,"new_length":2.8284,`
      + `"floor_check":{"old":"passed","new":"passed"},`
      + `"waypoints":[{"at":[19,17,0]},{"at":[17,19,0]}]}`,
  ])
}

test "a direct path doesn't climb a ladder in a corner and come back" with scenarios {
  level = large_room_with(`{"name":"corner","bottom":[0,0,0],"top":[0,0,3]}`)
  trips = `[{"name":"across","from":[4,3,0],"to":[3,4,0]},`
    + `{"name":"down","from":[3,1,3],"to":[3,4,0]}]`

  expect run(level, trips, "--direct") == output(0, [
    `{"trip":"across","path":"direct",`
      + `"old_length":10,"new_length":1.4142,"direct_length":1.4142,`
      + `"floor_check":{"old":"passed","new":"passed","direct":"passed"},`
      + `"waypoints":[{"at":[4,3,0]},{"at":[3,4,0]}]}`,
    `{"trip":"down","path":"direct",`
      + `"old_length":11.1623,"new_length":11.1623,"direct_length":11.1623,`
      + `"floor_check":{"old":"passed","new":"passed","direct":"passed"},`
      + `"waypoints":[{"at":[3,1,3]},{"at":[0,0,3]},{"at":[0,0,0],"ladder":"corner"},`
      + `{"at":[3,4,0]}]}`,
  ])
}

test "a trip keeps its door when a climb that comes back is left out" with scenarios {
  level = `{"vertices":[[0,0,0],[20,0,0],[20,20,0],[0,20,0],[0,0,3],[6,0,3],[0,6,3],[10,-4,0]],`
    + `"triangles":[[0,1,2],[0,2,3],[4,5,6],[0,7,1]],"doors":[{"name":"porch","edge":[0,1]}],`
    + `"ladders":[{"name":"loft","bottom":[1,1,0],"top":[1,1,3]}]}`

  expect run(level, `[{"name":"out","from":[1,3,0],"to":[10,-2,0]}]`) == output(0, [
    `{"trip":"out","path":"new","old_length":13.0554,"new_length":11.4868,`
      + `"floor_check":{"old":"passed","new":"passed"},"waypoints":[{"at":[1,3,0]},`
      + `{"at":[10,0,0]},{"at":[10,0,0],"door":"porch"},{"at":[10,-2,0]}]}`,
  ])
}

test "a trip that loses its climb at a door's post goes around the post" with scenarios {
  level = `{"vertices":[[0,0,0],[20,0,0],[20,20,0],[0,20,0],[4,4,0],[2,2,3],[8,2,3],[2,8,3]],`
    + `"triangles":[[0,1,4],[1,2,4],[2,3,4],[3,0,4],[5,6,7]],"doors":[{"name":"gate",`
    + `"edge":[4,2]}],"ladders":[{"name":"loft","bottom":[4,4,0],"top":[4,4,3]}]}`
  trips = `[{"name":"around the post","from":[6,5,0],"to":[5,6,0]},{"name":"through the gate",`
    + `"from":[13,11,0],"to":[11,14,0]}]`

  expect run(level, trips) == output(0, [
    `{"trip":"around the post","path":"new","old_length":4.4721,"new_length":4.4721,`
      + `"floor_check":{"old":"passed","new":"passed"},"waypoints":[{"at":[6,5,0]},{"at":[4,4,0]},`
      + `{"at":[5,6,0]}]}`,
    `{"trip":"through the gate","path":"new","old_length":3.6503,"new_length":3.6503,`
      + `"floor_check":{"old":"passed","new":"passed"},"waypoints":[{"at":[13,11,0]},`
      + `{"at":[12,12,0]},{"at":[12,12,0],"door":"gate"},{"at":[11,14,0]}]}`,
  ])
}

test "a trip may go up one ladder and down another" with scenarios {
  level = large_room_with(
    `{"name":"east","bottom":[2,1,0],"top":[2,1,3]},{"name":"north","bottom":[1,2,0],"top":[1,2,3]}`
  )

  expect run(level, `[{"name":"over the loft","from":[3,1,0],"to":[1,3,0]}]`) == output(0, [
    `{"trip":"over the loft","path":"new","old_length":9.4142,"new_length":9.4142,`
      + `"floor_check":{"old":"passed","new":"passed"},"waypoints":[{"at":[3,1,0]},`
      + `{"at":[2,1,0]},{"at":[2,1,3],"ladder":"east"},{"at":[1,2,3]},`
      + `{"at":[1,2,0],"ladder":"north"},{"at":[1,3,0]}]}`,
  ])
}

test "no path climbs a ladder only to come back, and every trip that has a way gets one" (
  seed: u32,
  terrain: Terrain,
  layout: Layout,
) with scenarios {
  World { level, trips } = World(seed, terrain, Layout { ..layout, has_shelves: true })
  blueprint = level.blueprint
  has_way = trips.map(((from, to)) => floor_model.has_a_way(blueprint, from, to))
  for options in ["", "--direct", "--places 2"] {
    lines = run(level_file(blueprint), trips_file(trips), options).stdout.lines()
    routes = lines.map(line => route_in(blueprint, decoded(line).waypoints))
    expect routes.map(route => route is not none) == has_way
    expect not routes.any(found => found is some(route) and comes_back(route))
  }
}

test "among shelves, the old search often climbs a ladder only to come back" {
  var count = 0
  for seed in 0..24 {
    layout = Layout { ..Layout.numbered(seed), has_shelves: true }
    World { level, trips } = World(u32(seed), Terrain.all[seed % 3], layout)
    for (from, to) in trips {
      found = answer_for(level, from, to)
      if found is some(answer) and comes_back(answer.route()) { count += 1 }
    }
  }

  expect count > 5
}
