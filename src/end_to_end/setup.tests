// `setup`: the rosters that it refuses, and what a new roster keeps.
import server/scenarios { read_file, run_command, write_file }
import /src/bulletin_lines { cancel_line, in_east, warning_line }
import /src/main { failure, output_of, send, state_file, with_station, with_tool }
import /src/samples { long_bow_tie, roster_json, roster_with, round_an_island }

test "setup saves in the folder that --data or the environment names" with scenarios {
  with_tool(() => {
    expect output_of("setup roster.json") == "Saved 2 sectors and 3 officers.\n"
    expect read_file(state_file) is not none
    _ = output_of("NAVWARN_DATA=a setup roster.json")
    expect read_file("a/state.json") is not none
    _ = output_of("NAVWARN_DATA=a --data b setup roster.json")
    expect read_file("b/state.json") is not none
  })
}

test "a roster that's missing or wrong saves nothing" with scenarios {
  with_tool(() => {
    expect run_command("setup absent") == failure(2, "absent: no such file or folder")
    write_file("wrong", roster_json.replace(`["west"]`, "[]"))
    expect run_command("setup wrong")
      == failure(1, "the roster is refused: officer tan has no sector")
    expect read_file(state_file) is none
  })
}

test "a sector with two corners of one side swapped, or with no area, is refused" with scenarios {
  with_tool(() => {
    corners: List<Text> = match each(0..3) {
      0 => [
        "01-00N 103-30E", "01-00N 104-00E", "01-00N 103-45E", "01-20N 104-00E", "01-20N 103-30E",
      ]
      1 => ["01-00N 103-30E", "01-00N 103-45E", "01-00N 104-00E"]
      else => ["01-00N 103-30E", "01-00N 103-30E", "01-00N 103-30E"]
    }

    write_file("wrong", roster_with(corners))
    outcome = run_command("setup wrong")
    expect (outcome.exit_code, outcome.stdout) == (1, "")
    expect outcome.stderr.starts_with("navwarn: the roster is refused: sector west ")
    expect read_file(state_file) is none
  })
}

test "a sector that crosses itself along a stretch of its boundary is refused" with scenarios {
  with_tool(() => {
    write_file("wrong", roster_with(long_bow_tie))
    expect run_command("setup wrong") == failure(
      1,
      "the roster is refused: sector west crosses itself: list its corners in order around it",
    )
    expect read_file(state_file) is none
  })
}

test "a sector may go round an island" with scenarios {
  with_tool(() => {
    write_file("island", roster_with(round_an_island))
    expect output_of("setup island") == "Saved 1 sector and 1 officer.\n"
  })
}

test "a new roster keeps warnings and acknowledgments, and changes the sheets" with scenarios {
  with_station(() => {
    _ = send(warning_line("SG-1/27", 0, "Wreck") + warning_line("SG-2/27", 0, "Buoy", in_east))
    _ = output_of("brief tan")
    _ = output_of("ack tan 1")
    write_file("wider", roster_json.replace(`["west"]`, `["west", "east"]`))
    _ = output_of("setup wider")
    sheet = output_of("brief tan")
    expect sheet.contains("SG-2/27") and not sheet.contains("SG-1/27")
  })
}

test "setup keeps cancellations, explanations and sheets, even of an officer who leaves"
    with scenarios {
  with_station(() => {
    _ = send(
      warning_line("SG-1/27", 0, "Wreck")
        + warning_line("SG-2/27", 0, "Buoy")
        + cancel_line("SG-4/27")
    )
    _ = output_of("account SG-3/27 'Never issued'")
    _ = output_of("brief tan")
    _ = output_of("ack tan 1 SG-1/27")
    saved = read_file(state_file)
    write_file("without", roster_json.replace(`"tan": ["west"], `, ""))
    _ = output_of("setup without")
    expect run_command("ack tan 1") == failure(1, "tan isn't on the roster")
    _ = output_of("setup roster.json")
    expect read_file(state_file) == saved
  })
}
