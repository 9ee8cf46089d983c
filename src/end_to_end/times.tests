// Warnings that start and end, `--now`, and the next 24 hours.
import server/scenarios { read_file, run_command }
import /src/bulletin_lines { cancel_line, in_east, january, warning_line }
import /src/main { no_changes, output_at, output_of, send, state_file, suggested, with_station }

const early_works = "SG-1/27, in west, not yet started"

const ahead_heading = "In the next 24 hours:\n"

// The headings and first lines of Tan's sheet at that time, and the number that it ends with.
fn sheet_summary(day: Str) -> Text {
  output_at(day, "brief tan")
    .lines()
    .filter(line => line.starts_with("== ") or line.starts_with("SG-") or line.starts_with("When"))
    .map(line => line.cut_text("navwarn ack tan ").1 else line)
    .join(" / ")
}

// Tan reads sheet 1 on the 10th, with works that run from `start` until 09:00 on the 22nd.
fn with_works(start: Str?, scene: fn()) {
  with_station(() => {
    from = start.map(day => january(day))
    _ = send(warning_line("SG-1/27", 0, "Works", from: from, until: january("22T09:00")))
    _ = sheet_summary("10T00:00")
    scene()
  })
}

test "times are part of the wording, and are printed after the place" with scenarios {
  with_station(() => {
    (from, until) = (january("20T16:00"), january("22T09:00"))
    works = warning_line("SG-1/27", 0, "Works", from: from, until: until)
    _ = send(works)
    expect send(works).contains("already received")
    expect send(warning_line("SG-1/27", 0, "Works", from: from)).contains("CONFLICT")
    expect output_of("list") == """
      1 warning in force.

      SG-1/27, in west
        CONFLICTING WORDING 1 of 2:
        | Works
        Point: 01-10.00N 103-45.00E
        From:  2027-01-20 16:00 UTC
        Until: 2027-01-22 09:00 UTC
        CONFLICTING WORDING 2 of 2:
        | Works
        Point: 01-10.00N 103-45.00E
        From:  2027-01-20 16:00 UTC

      """
    _ = send(warning_line("SG-1/27", 1, "Works"))
    expect output_of("list").ends_with("in west\n  | Works\n  Point: 01-10.00N 103-45.00E\n")
  })
}

test "--now replaces the clock, and printed commands don't repeat it" with scenarios {
  with_station(() => {
    _ = send(warning_line("SG-1/27", 0, "Wreck"))
    sheet =
      output_of(each("--now 2099-12-31T23:59Z brief tan", "brief tan --now=2099-12-31T23:59Z"))
    expect sheet.contains("\nPrinted: 2099-12-31 23:59 UTC\n") and suggested(sheet) == "ack tan 1"
    expect output_of("brief tan").contains("\nPrinted: 2027-03-01 09:00 UTC\n")
  })
}

test "a malformed --now does nothing" with scenarios {
  with_station(() => {
    saved = read_file(state_file)
    now = each("2027-01-20T16:00", "2027-02-30T16:00Z", "2100-01-01T00:00Z", "''")
    outcome = run_command("--now {now} {each("brief tan", "missing")}")
    expect (outcome.exit_code, outcome.stdout) == (2, "") and outcome.stderr.contains("--now")
    expect read_file(state_file) == saved
  })
}

test "a warning is in force before it starts, and is marked until that minute" with scenarios {
  with_works("20T16:00", () => {
    expect output_at("20T15:59", "list").starts_with("1 warning in force.\n\n{early_works}\n")
    expect output_at("20T16:00", "list").contains("\nSG-1/27, in west\n")
    expect sheet_summary("20T15:59") == "== NEW (1) == / {early_works} / 1"
    expect sheet_summary("20T16:00") == "== NEW (1) == / SG-1/27, in west / 2"
    expect run_command("ack tan 1").exit_code == 1
  })
}

test "acknowledging the mark doesn't acknowledge the start, however late it's done" with scenarios {
  with_works("20T16:00", () => {
    (day, is_late) = each(("10T00:00", false), ("21T00:00", true))
    expect output_at(day, "ack tan 1").contains("Still to acknowledge: SG-1/27.") == is_late
    expect sheet_summary("20T15:59") == ""
    expect sheet_summary("20T16:00") == "== STARTED (1) == / SG-1/27, in west / 2"
    _ = output_at("23T00:00", "ack tan 2")
    expect sheet_summary("21T00:00") == ""
    expect sheet_summary("23T00:00") == "== ENDED (1) == / SG-1/27, in west / 3"
  })
}

test "a start comes under AMENDED if the wording has changed too" with scenarios {
  with_works("20T16:00", () => {
    _ = output_of("ack tan 1")
    _ = send(warning_line("SG-1/27", 1, "Works", from: january("19T00:00")))
    amended = "== AMENDED (1) == / SG-1/27, revision 1, in west"
    expect sheet_summary("18T00:00") == "{amended}, not yet started / 2"
    expect sheet_summary("19T00:00") == "{amended} / 3"
    expect output_at("19T00:00", "brief tan").contains("""
        From:  2027-01-19 00:00 UTC
        This replaces what you acknowledged:
          | Works
          Point: 01-10.00N 103-45.00E
          From:  2027-01-20 16:00 UTC
          Until: 2027-01-22 09:00 UTC
      """)
  })
}

test "a warning that's gone before it starts isn't marked" with scenarios {
  (line, expected) = each(
    (cancel_line("SG-1/27"), "== CANCELED (1) == / SG-1/27, in west / 2"),
    (
      warning_line("SG-1/27", 1, "Works", in_east, from: january("20T16:00")),
      "== NO LONGER IN YOUR SECTORS (1) == / SG-1/27, revision 1, outside the sectors / 2",
    ),
  )
  with_works("20T16:00", () => {
    _ = output_of("ack tan 1")
    _ = send(line)
    expect sheet_summary(each("11T00:00", "21T00:00")) == expected
  })
}

test "a warning ends on the minute, by the clock too, and its number isn't missing" with scenarios {
  with_works(none, () => {
    _ = send(cancel_line("SG-2/27"))
    expect output_at("22T09:00", "list") == "0 warnings in force.\n"
    expect output_at("22T08:59", "list").starts_with("1 warning in force.\n")
    expect output_of("list tan") == "0 warnings in force in west.\n"
    expect output_of("missing") == "No numbers are missing.\n"
  })
}

test "ingest says that a warning has already ended, as each line leaves it" with scenarios {
  with_station(() => {
    lines = [
      (0, "20T16:00"),
      (1, "20T16:01"),
      (2, "20T15:00"),
      (2, "20T15:00"),
      (2, "19T00:00"),
    ].map(((revision, until)) => warning_line("SG-1/27", revision, "Works", until: january(until)))
    expect output_at("20T16:00", "ingest -", lines.join("") + lines[0] + cancel_line("SG-1/27"))
      == """
        SG-1/27: already ended
        SG-1/27: amended
        SG-1/27: already ended
        SG-1/27: no change, already received
        SG-1/27: CONFLICT: another bulletin words this revision differently, so both stand
        SG-1/27: no change, a later revision has been received
        SG-1/27: canceled
        No numbers are missing.

        """
  })
}

test "an end is on the sheets of those who were told, until they acknowledge it" with scenarios {
  with_works(none, () => {
    if each(true, false) { _ = output_of("ack tan 1") }
    for _ in 0..2 {
      expect sheet_summary("22T09:00") == "== ENDED (1) == / SG-1/27, in west / 2"
    }

    _ = send(warning_line("SG-1/27", 1, "Works done", in_east, until: january("21T00:00")))
    expect sheet_summary("22T09:00")
      == "== ENDED (1) == / SG-1/27, revision 1, outside the sectors / 3"
    expect output_at("22T09:00", "ack tan 3") == "tan, sheet 3: acknowledged SG-1/27.\n"
    expect sheet_summary("22T09:00") == ""
    expect output_at("22T09:00", "brief nair").contains(no_changes)
  })
}

test "a cancellation comes ahead of an end, and can't be extended" with scenarios {
  with_works(none, () => {
    _ = send(cancel_line("SG-1/27"))
    expect sheet_summary("23T00:00") == "== CANCELED (1) == / SG-1/27, in west / 2"
    _ = output_of("ack tan 2")
    _ = send(warning_line("SG-1/27", 1, "Works", until: january("30T00:00")))
    expect sheet_summary("23T00:00") == ""
  })
}

test "a warning that's extended is new to those who acknowledged its end" with scenarios {
  (has_acknowledged, heading) = each((true, "NEW"), (false, "AMENDED"))
  with_works(none, () => {
    _ = output_of("ack tan 1")
    _ = sheet_summary("23T00:00")
    _ = send(warning_line("SG-1/27", each(0, 1), "Works", until: january("30T00:00")))
    if has_acknowledged {
      expect output_at("23T00:00", "ack tan 2").contains("Still to acknowledge: SG-1/27.")
    }

    expect sheet_summary("23T00:00").starts_with("== {heading} (1) == / SG-1/27")
  })
}

test "a clock that was fast doesn't end a warning for good" with scenarios {
  with_works(none, () => {
    _ = output_of("ack tan 1")
    _ = sheet_summary("23T00:00")
    if each(true, false) { _ = output_at("23T00:00", "ack tan 2") }
    expect sheet_summary("11T00:00") == "== NEW (1) == / SG-1/27, in west / 3"
  })
}

test "a clock that was fast doesn't hide the real start" with scenarios {
  with_works("20T16:00", () => {
    _ = sheet_summary(each("21T00:00", "23T00:00"))
    _ = output_of("ack tan 2")
    expect sheet_summary("11T00:00") == "== NEW (1) == / {early_works} / 3"
    _ = output_of("ack tan 3")
    expect sheet_summary("20T16:00") == "== STARTED (1) == / SG-1/27, in west / 4"
  })
}

test "a sheet lists the next 24 hours in its own sectors, by time and then number" with scenarios {
  with_station(() => {
    _ = send(
      [
        warning_line(
          "SG-10/27",
          0,
          "Cable works.\nWide berth.",
          from: january("20T16:01"),
          until: january("21T16:00"),
        ),
        warning_line("SG-9/27", 0, "Diving", from: january("20T16:00"), until: january("20T16:01")),
        warning_line("SG-1/27", 0, "Too far off", from: january("21T16:01")),
        warning_line("SG-2/27", 0, "Elsewhere", in_east, until: january("21T00:00")),
        warning_line("SG-3/27", 0, "Called off", from: january("21T00:00"))
          + cancel_line("SG-3/27"),
        warning_line(
          "SG-4/27",
          0,
          "Survey",
          in_east,
          from: january("21T01:00"),
          until: january("21T02:00"),
        ),
        warning_line(
          "SG-4/27",
          0,
          "Dredging",
          from: january("21T03:00"),
          until: january("21T04:00"),
        ),
      ].join("")
    )
    _ = sheet_summary("20T16:00")
    if each(true, false) { _ = output_of("ack tan 1") }
    expect output_at("20T16:00", "brief tan").contains("""


      In the next 24 hours:
        2027-01-20 16:01 UTC: SG-9/27 ends
          | Diving
        2027-01-20 16:01 UTC: SG-10/27 starts
          | Cable works.
          | Wide berth.
        2027-01-21 01:00 UTC: SG-4/27 starts
          | Survey
          | Dredging
        2027-01-21 04:00 UTC: SG-4/27 ends
          | Survey
          | Dredging
        2027-01-21 16:00 UTC: SG-10/27 ends
          | Cable works.
          | Wide berth.

      Missing numbers
      """)
  })
}

test "the next 24 hours don't change a sheet's number, and ack doesn't clear them" with scenarios {
  with_works("20T16:00", () => {
    expect not output_at("19T15:59", "brief tan").contains(ahead_heading)
    sheet = output_at("19T16:00", "brief tan")
    expect sheet.contains(ahead_heading) and suggested(sheet) == "ack tan 1"
    expect output_at("19T16:00", "ack tan 1") == "tan, sheet 1: acknowledged SG-1/27.\n"
    expect output_at("19T16:00", "brief tan").ends_with("""
      {no_changes}
      In the next 24 hours:
        2027-01-20 16:00 UTC: SG-1/27 starts
          | Works

      No numbers are missing.

      """)
  })
}
