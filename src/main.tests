// Runs the real main on a simulated machine, for the tests in src/end_to_end.
import server/scenarios { CommandResult, run_command }
import ./bulletin_lines { january }
import ./samples { roster_json }

pub const state_file = "navwarn-data/state.json"

// Runs the scene on a machine that has roster.json, and no state yet.
pub fn with_tool(scene: fn()) {
  scenarios.run(main, autostart: false, files: [("roster.json", roster_json)], scene)
}

// The same, after `setup`.
pub fn with_station(scene: fn()) {
  with_tool(() => {
    _ = output_of("setup roster.json")
    scene()
  })
}

// Runs a command that should succeed, and returns what it prints.
pub fn output_of(command: Str, input: Str = "") -> Text {
  outcome = run_command(command, input: input)
  expect (outcome.exit_code, outcome.stderr) == (0, "")
  outcome.stdout
}

// Runs a command at a time in January 2027, such as 20T16:00.
pub fn output_at(day: Str, command: Str, input: Str = "") -> Text {
  output_of("--now {january(day)} {command}", input)
}

pub fn send(lines: Str) -> Text { output_of("ingest -", lines) }

// Takes in lines of which some are refused.
pub fn send_refused(lines: [u8]) -> CommandResult {
  outcome = run_command("ingest -", input: lines)
  expect outcome.exit_code == 1 and outcome.stderr.contains(": not taken in: ")
  outcome
}

pub fn failure(exit_code: Int, message: Str) -> CommandResult {
  CommandResult { exit_code, stderr: "navwarn: {message}\n" }
}

// The arguments of the command that a page ends with.
pub fn suggested(page: Str) -> Text {
  last_line = page.lines().last() else panic("the page is empty")
  last_line.cut_text(": navwarn ").1 else panic("the page ends with no command")
}

pub const no_changes = "\nNo changes in your sectors.\n"

pub const refused_heading = "\nRefused lines, which may be warnings for any sector:\n"
