// These tests run the real main on a simulated machine.
import server/scenarios { CommandResult, read_file, run_command, write_file }
import ./samples { roster_json }

const state_file = "navwarn-data/state.json"

fn with_tool(scene: fn()) {
  scenarios.run(main, autostart: false, files: [("roster.json", roster_json)], scene)
}

// Runs a command that should succeed, and returns what it prints.
fn output_of(command: Str, input: Str = "") -> Text {
  outcome = run_command(command, input: input)
  expect (outcome.exit_code, outcome.stderr) == (0, "")
  outcome.stdout
}

fn failure(exit_code: Int, message: Str) -> CommandResult {
  CommandResult { exit_code, stderr: "navwarn: {message}\n" }
}

test "setup saves in the folder that --data or the environment names" with scenarios {
  with_tool(() => {
    expect output_of("setup roster.json") == "Saved 2 sectors and 3 officers.\n"
    expect read_file(state_file) is not none
    _ = output_of("NAVWARN_DATA=a setup roster.json")
    expect read_file("a/state.json") is not none
    _ = output_of("NAVWARN_DATA=a --data b setup roster.json")
    expect read_file("b/state.json") is not none
  })
}

test "a roster that's missing or wrong saves nothing" with scenarios {
  with_tool(() => {
    expect run_command("setup absent") == failure(2, "absent: no such file or folder")
    write_file("wrong", roster_json.replace(`["west"]`, "[]"))
    expect run_command("setup wrong")
      == failure(1, "the roster is refused: officer tan has no sector")
    expect read_file(state_file) is none
  })
}

test "a damaged state is never overwritten" with scenarios {
  with_tool(() => {
    _ = output_of("setup roster.json")
    write_file(state_file, "\{")
    outcome = run_command("setup roster.json")
    expect outcome.exit_code == 2 and outcome.stderr.contains("is damaged")
    expect read_file(state_file) == "\{"
  })
}
