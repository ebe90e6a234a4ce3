// Runs the real main, and the real C module, on a simulated machine. The tests in this folder all
// start the program this way.
import server/scenarios { CommandResult, run_command }
import ../main

// The level is in a file, and the trips are on standard input.
pub fn run(level: Str, trips: Str, options: Str = "", operands: Str = "level -") -> CommandResult {
  var result = CommandResult {}
  scenarios.run(main.main, autostart: false, files: [("level", level)], () => {
    result = run_command("{options} {operands}", input: trips)
  })

  result
}

// Each end is three numbers, with commas between them.
pub fn trip(from: Str, to: Str) -> Text { "\{\"name\": \"t\", \"from\": [{from}], \"to\": [{to}]}" }

pub fn run_trip(level: Str, from: Str, to: Str, options: Str = "") -> CommandResult {
  run(level, "[{trip(from, to)}]", options)
}

// The result of a run that prints these lines.
pub fn output(exit_code: u8, lines: [Text]) -> CommandResult {
  CommandResult { exit_code, stdout: lines.join("\n") + "\n" }
}

// The result of a run whose input is refused.
pub fn refusal(message: Str) -> CommandResult {
  CommandResult { exit_code: 2, stderr: "straighten: {message}\n" }
}
