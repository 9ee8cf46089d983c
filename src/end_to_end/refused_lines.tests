// The lines that `ingest` refuses, which stay on every sheet until `dismiss` clears them.
import server/scenarios { read_file, run_command, write_file }
import /src/bulletin_lines { cancel_line, point_at, polygon_of, warning_line }
import /src/main {
  failure, output_of, refused_heading, send, send_refused, state_file, with_station,
}
import /src/samples { all_longitudes, long_bow_tie, swapped_box }

// Whatever ingest is given, each different line that it reports gets the next number and its
// reason.
fn expect_refusals_shown(lines: [List<u8>]) {
  with_station(() => {
    input = concat([cancel_line("SG-1/27"), lines.join("\n")])
    var seen = Set<List<u8>>(), expected = List<Text>()
    for message in run_command("ingest -", input: input).stderr.lines() {
      (place, some(reason)) = message.cut_text(": not taken in: ") else panic("not a refusal")
      line_number = place.trim_prefix("navwarn: -:").to_int() else panic("no line number")
      if seen.add(input.lines()[line_number - 1].trim()) {
        expected.push("  {seen.size}: {reason}")
      }
    }

    for command in ["brief tan", "brief lim", "missing"] {
      shown = output_of(command).cut_text(refused_heading).1 else ""
      reasons = shown.lines().filter(line => not line.starts_with("    | "))
      expect reasons.join("\n") == expected.join("\n")
      expect shown.char_list().all(char => char == '\n' or not char.is_unsafe_to_print())
    }
  })
}

test "a bad line is reported, and the others are taken in" with scenarios {
  with_station(() => {
    write_file("in", cancel_line("SG-1/27") + cancel_line("2") + cancel_line("SG-3/27"))
    outcome = run_command("ingest in")
    expect outcome.exit_code == 1
    expect outcome.stderr
      == "navwarn: in:2: not taken in: \"number\": must be a warning number, such as SG-12/27\n"
    expect output_of("missing") == """
      Missing numbers, which may be warnings for any sector:
        SG-2/27

      Refused lines, which may be warnings for any sector:
        1: "number": must be a warning number, such as SG-12/27
          | \{"action":"cancel","number":"2"}

      """
  })
}

test "an amendment that was refused is on the next sheet" with scenarios {
  with_station(() => {
    _ = send(warning_line("SG-1/27", 0, "Buoy unlit."))
    _ = output_of("brief tan")
    _ = output_of("ack tan 1")
    _ = send_refused(warning_line("SG-1/27", 1, "Buoy adrift.", point_at("01-05N 103-60E")))
    expect output_of("brief tan") == """
      HANDOVER SHEET for tan
      Sectors: west
      Printed: 2027-03-01 09:00 UTC

      No changes in your sectors.

      No numbers are missing.

      Refused lines, which may be warnings for any sector:
        1: "area.point": must be a position such as 01-12.34N 103-45.6E, with up to 4 decimal places
          | \{"action":"amend","revision":1,"number":"SG-1/27","text":"Buoy adrift.","area":\{"point":"01-05N 103-60E"}}

      """
  })
}

test "a warning for all longitudes is refused, and so is on every sheet" with scenarios {
  with_station(() => {
    outcome = send_refused(all_longitudes)
    expect outcome.stderr.contains("180") and outcome.stdout == "No numbers are missing.\n"
    expect output_of("brief {each("tan", "lim")}").contains("| {all_longitudes}\n")
  })
}

test "a warning whose polygon crosses itself is refused, and so is on every sheet" with scenarios {
  with_station(() => {
    line =
      warning_line("SG-1/27", each(0, 1), "Firing.", polygon_of(each(swapped_box, long_bow_tie)))
    expect send_refused(line).stdout == "No numbers are missing.\n"
    expect output_of("brief {each("tan", "lim")}")
      .ends_with("  1: \"area\": crosses itself: list its corners in order around it\n    | {line}")
  })
}

test "a sheet says which field a refused line shouldn't have" with scenarios {
  with_station(() => {
    (line, reason) = each(
      (
        warning_line("SG-1/27", 0, "Diving.", extra: [("radius", "2"), ("depth", "9")]),
        `"radius": isn't allowed here`,
      ),
      (
        warning_line("SG-1/27", 0, "Diving.", `{"point":"01-10N 103-45E","radius":2}`),
        `"area": must have just a point or just a polygon`,
      ),
    )
    expect send_refused(line).stderr == "navwarn: -:1: not taken in: {reason}\n"
    expect output_of("brief tan").ends_with("  1: {reason}\n    | {line}")
  })
}

test "every line that ingest refuses is on every sheet" (lines: List<List<u8>>) with scenarios {
  expect_refusals_shown(lines)
}

test "refused lines that differ only in what can't be printed are each shown" with scenarios {
  expect_refusals_shown([
    [0xe8],
    [0xe9],
    [0xe8],
    [1],
    [2],
    copy "\u{fffd}".bytes,
    copy "\u{feff}".bytes,
  ])
}

test "refused lines don't change a sheet's number, and ack doesn't clear them" with scenarios {
  with_station(() => {
    _ = send(warning_line("SG-1/27", 0, "Wreck"))
    _ = output_of("brief tan")
    _ = send_refused(cancel_line("SG-1"))
    expect output_of("brief tan").ends_with(
      "\"SG-1\"}\n\nWhen you have read this sheet, acknowledge it with: navwarn ack tan 1\n"
    )
    expect output_of("ack tan 1") == "tan, sheet 1: acknowledged SG-1/27.\n"
    expect output_of("brief tan").contains(refused_heading)
  })
}

test "dismiss clears lines for everyone and for good, but none that arrives later" with scenarios {
  with_station(() => {
    _ = send_refused(cancel_line("A") + cancel_line("B") + cancel_line("C"))
    expect output_of("dismiss 2") == "Dismissed 1 line.\n"
    expect run_command("dismiss 2") == failure(1, "no refused line numbered 2 is waiting")
    expect output_of("dismiss 1..{Int.max_value()}") == "Dismissed 2 lines.\n"
    expect run_command("dismiss 1..9") == failure(1, "no refused line numbered 1..9 is waiting")
    expect output_of("missing") == "No numbers are missing.\n"
    _ = send_refused(cancel_line("B") + cancel_line("D"))
    expect output_of(each("brief tan", "brief lim", "missing")).cut_text(refused_heading).1 == """
        4: "number": must be a warning number, such as SG-12/27
          | \{"action":"cancel","number":"D"}

      """
  })
}

test "a malformed or backward range dismisses nothing" with scenarios {
  with_station(() => {
    _ = send_refused(cancel_line("A") + cancel_line("B"))
    saved = read_file(state_file)
    range =
      each("2..1", "1..", "..2", "1..2..3", "1...2", "0", "-1", "+1", "1 2", "SG-1/27", "''", "")
    expect run_command("dismiss {range}").exit_code == 2 and read_file(state_file) == saved
  })
}
