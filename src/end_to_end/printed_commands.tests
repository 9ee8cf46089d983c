// The commands that pages end with. test/folders.sh runs them in a real shell.
import json
import shlex
import server/scenarios { write_file }
import /src/bulletin_lines { warning_line }
import /src/main { no_changes, output_of, send, suggested, with_station, with_tool }
import /src/roster { Name }
import /src/samples { roster_json }

// What a user types before a command to choose a folder, and what their shell has exported.
table Choice     | typed: Str             | exported: Str {
  usual          | ""                     | ""
  option         | "--data drill"         | ""
  quoted_option  | `--data "Tan's drill"` | ""
  dashed_option  | "--data=-drill"        | ""
  variable       | "NAVWARN_DATA=drill"   | ""
  shell_variable | ""                     | "NAVWARN_DATA=drill"
  overridden     | "--data navwarn-data"  | "NAVWARN_DATA=drill"
}

// Whatever other states there are, a page's command acts on the one that the page came from.
fn follow_pages(officer: Str, choice: Choice) {
  with_tool(() => {
    write_file("roster.json", roster_json.replace(`"tan"`, json.encode(Text(officer))))
    navwarn = "{choice.exported} {choice.typed}"
    name = shlex.quote(officer)
    _ = output_of("{navwarn} setup roster.json")
    _ = output_of("{navwarn} ingest -", warning_line("SG-1/27", 0, "Wreck"))
    sheet = output_of("{navwarn} brief -- {name}")
    _ = output_of("{navwarn} ingest -", warning_line("SG-2/27", 0, "Buoy"))

    confirmation = output_of("{choice.exported} {suggested(sheet)}")
    expect confirmation.starts_with("{officer}, sheet 1: acknowledged SG-1/27.\n")
    next_sheet = output_of("{choice.exported} {suggested(confirmation)}")
    expect next_sheet.contains("== NEW (1) ==\n\nSG-2/27, in west\n")
    expect next_sheet == output_of("{navwarn} brief -- {name}")
  })
}

test "the command on a drill's sheet doesn't acknowledge a real warning" with scenarios {
  with_station(() => {
    _ = send(warning_line("SG-1/27", 0, "Wreck"))
    _ = output_of("brief tan")
    _ = output_of("--data drill setup roster.json")
    _ = output_of("--data drill ingest -", warning_line("SG-1/27", 0, "Exercise"))
    _ = output_of(suggested(output_of("--data drill brief tan")))
    expect output_of("brief tan").contains("| Wreck\n")
    expect output_of("--data drill brief tan").contains(no_changes)
  })
}

test "a command that a page prints works as it stands" (officer: Name, choice: Choice)
    with scenarios {
  if officer is "lim" | "nair" { return }  // The roster has these already.
  follow_pages(officer, choice)
}

test "a printed command works for a name that looks like an option or needs quotes" with scenarios {
  follow_pages(each("tan", "-relief", "--help", "--", "D'Souza A/L Raj", "陈"), each(Choice.all))
}
