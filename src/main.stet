// straighten [--direct] [--places N] LEVEL TRIPS
//
// Prints a line of JSON for each trip, with its path. README.md describes the formats.
import cli
import io
import ./input { Trip }
import ./level { Level }
import ./old_module
import ./planner
import ./report
import ./rounding { Places, round_path }

// Finds a straight path through a level for each trip.
data Options {
  level: cli.File,  // a JSON file with the floor's triangles, doors and ladders
  trips: cli.FileOrDash,  // a JSON file with a list of trips, or - for standard input
  direct: Bool,  // cross open floor in a straight line, even outside the old corridor
  places: Places = rounding.all_places,  // round waypoints to N decimal places, where that's safe
}

Options is cli.Cli { level as "LEVEL", trips as "TRIPS", places as "--places N" }

const exit_trip_without_path = 1
const exit_bad_input = 2
const exit_output_lost = 3

// Returns whether every trip has a path.
fn print_paths(level: Level, trips: [Trip], wants_direct: Bool, places: Places) -> Bool {
  claim if succeeds { planner.plan.calls.size == trips.size }
  claim if succeeds { io.write_stdout.calls.size == trips.size }
  claim if succeeds {
    result == every planner.plan(_, _, _, _) returned outcome { outcome.route() is not none }
  }

  claim before planner.plan(_, _, _, is_direct) { is_direct == wants_direct }

  // What's printed is the trip's plan after rounding, and rules 1 and 4 hold for that.
  claim before round_path(_, planned, asked) {
    asked == places and last planner.plan(_, _, _, _) returned planned
  }

  claim before report.json_line(_, _, shown) {
    shown.is_sound(level) and last round_path(_, _, _) returned shown
  }

  var finder = old_module.finder_for(level), all_have_paths = true
  for trip in trips {
    outcome = planner.plan(level, edit finder, trip, wants_direct)
    if outcome.route() is none { all_have_paths = false }
    rounded = round_path(level, outcome, places)
    io.write_stdout(report.json_line(level.blueprint, trip.name, rounded) + "\n")
  }

  all_have_paths
}

fn main() -> u8 {
  options = cli.read<Options>("straighten") catch e { return cli.report(e) }
  level = input.read_level(io.read(options.level.path())) catch e {
    return io.report(exit_bad_input, "straighten: can't use the level: {e}")
  }

  trips = input.read_trips(io.reader_or_stdin(options.trips.path()).read_all()) catch e {
    return io.report(exit_bad_input, "straighten: can't use the trips: {e}")
  }

  all_have_paths = print_paths(level, trips, options.direct, options.places) catch e {
    return io.report(exit_output_lost, "straighten: the output is incomplete: {e}")
  }

  if all_have_paths { 0 } else { exit_trip_without_path }
}
