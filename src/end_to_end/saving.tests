// The saved state: one that's missing or damaged, commands at the same time, and crashes.
import server/scenarios {
  check_all_or_nothing, check_concurrent, read_file, run_command, start_command, write_file,
}
import /src/bulletin_lines { cancel_line, january, point_at, warning_line }
import /src/main { failure, output_of, send, send_refused, state_file, with_station, with_tool }
import /src/samples { roster_json }

// Commands that may run at the same time, or be cut off, in `with_busy_station`.
table Routine | arguments: Str {
  setup       | "setup swapped"
  amend       | "ingest amendment"
  cancel      | "ingest cancellation"
  refuse      | "ingest garbled"
  brief       | "brief nair"
  brief_early | "--now 2027-01-10T00:00Z brief tan"
  ack_tan     | "ack tan 1"
  ack_lim     | "ack lim 2"
  account     | "account SG-1/27 Unused"
  dismiss     | "dismiss 1..2"
  list        | "list"
}

fn with_busy_station(scene: fn()) {
  with_station(() => {
    write_file("swapped", roster_json.replace(`["west"]`, `["east"]`))
    write_file(
      "amendment",
      warning_line("SG-2/27", 1, "Wreck marked")
        + warning_line("SG-5/27", 0, "Buoy", from: january("10T12:00")),
    )
    write_file(
      "cancellation",
      cancel_line("SG-2/27") + warning_line("SG-3/27", 0, "Buoyed", replaces: "SG-2/27"),
    )
    write_file("garbled", cancel_line("SG-2") + cancel_line("SG-6/27"))
    _ = send(warning_line("SG-2/27", 0, "Wreck", point_at("01-10N 103-50E")))
    _ = send_refused(cancel_line("SG-1"))
    _ = output_of("brief tan")
    _ = output_of("brief lim")
    scene()
  })
}

test "a folder that was never set up isn't taken for an empty sea" with scenarios {
  with_tool(() => {
    write_file("empty/other", "")
    folder = each("absent", "empty")
    expect run_command("--data {folder} {each("missing", "ingest -")}")
      == failure(2, "nothing is saved in {folder}: check --data, or run navwarn setup")
  })
}

test "a damaged state is never overwritten" with scenarios {
  with_tool(() => {
    _ = output_of("setup roster.json")
    write_file(state_file, "\{")
    outcome = run_command("setup roster.json")
    expect outcome.exit_code == 2 and outcome.stderr.contains("is damaged")
    expect read_file(state_file) == "\{"
  })
}

test "a state that has lost a warning from someone's sheet is reported as damaged" with scenarios {
  with_station(() => {
    _ = send(warning_line("SG-1/27", 0, "Wreck"))
    _ = output_of("brief tan")
    if each(true, false) { _ = output_of("ack tan 1") }
    saved = read_file(state_file) else panic("it has been saved")
    write_file(state_file, saved.replace(`"warnings":{"SG-1/27"`, `"warnings":{"G-1/27"`))
    outcome = run_command("brief tan")
    expect outcome.exit_code == 2
    expect outcome.stderr.ends_with(": SG-1/27 was on a sheet, but its wording is gone\n")
  })
}

test "two commands at once act as if one ran after the other" with scenarios {
  set_time_limit(120s)
  with_busy_station(
    () => check_concurrent(each(Routine.all).arguments, each(Routine.all).arguments)
  )
}

test "after a crash or a disk fault, a command has happened whole or not at all" (routine: Routine)
    with scenarios {
  with_busy_station(() => check_all_or_nothing(routine.arguments))
}

test "a sheet that was never read is printed again" with scenarios {
  with_busy_station(() => {
    process = start_command("brief nair")
    process.close_output()
    expect process.wait_for_exit(1m) == 3
    expect output_of("brief nair").contains("SG-2/27")
  })
}
