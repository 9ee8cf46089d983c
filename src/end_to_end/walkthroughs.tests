// The owner's worked cases, each of which follows several rules through one state.
import server/scenarios { run_command, write_file }
import /src/bulletin_lines { cancel_line, january, point_at, polygon_of, warning_line }
import /src/main { output_at, output_of, send, send_refused, with_tool }
import /src/samples { all_longitudes, long_bow_tie, roster_with, round_an_island, swapped_box }

test "refused lines are shown, sent again and dismissed, and the sector is as it was"
    with scenarios {
  with_tool(() => {
    write_file("island", roster_with(round_an_island))
    _ = output_of("setup island")
    adrift = warning_line("SG-1/27", 1, "Buoy adrift.", point_at("01-05N 103-60E")).trim()
    unlit = warning_line("SG-1/27", 0, "Buoy unlit.", point_at("01-05N 103-58E"))
    expect send_refused("{adrift}\n{unlit}  {adrift} \n{cancel_line("SG-1")}").stdout
      == "SG-1/27: now in force\nNo numbers are missing.\n"
    expect output_of("missing") == """
      No numbers are missing.

      Refused lines, which may be warnings for any sector:
        1: "area.point": must be a position such as 01-12.34N 103-45.6E, with up to 4 decimal places
          | {adrift}
        2: "number": must be a warning number, such as SG-12/27
          | \{"action":"cancel","number":"SG-1"}

      """
    expect output_of("dismiss 1") == "Dismissed 1 line.\n"
    expect send_refused("{adrift}\n{all_longitudes}\n").stdout == "No numbers are missing.\n"
    expect output_of("dismiss 1..9") == "Dismissed 2 lines.\n"
    expect output_of("list tan") == """
      1 warning in force in west.

      SG-1/27, in west
        | Buoy unlit.
        Point: 01-05.00N 103-58.00E

      """
  })
}

test "works start, end, conflict and are extended over three weeks" with scenarios {
  with_tool(() => {
    write_file("west", roster_with([
      "01-00N 103-30E", "01-00N 104-00E", "01-20N 104-00E", "01-20N 103-30E",
    ]))
    expect output_of("setup west") == "Saved 1 sector and 1 officer.\n"
    (cable_at, dredging_at) = (point_at("01-10N 103-40E"), point_at("01-05N 103-50E"))
    diving_at = point_at("01-12N 103-45E")
    (from, until) = (january("11T00:00"), january("12T00:01"))
    first = warning_line("SG-1/27", 0, "Cable works.", cable_at, from, until)
      + warning_line("SG-2/27", 0, "Diving.", diving_at, until: january("10T12:00"))
      + warning_line("SG-3/27", 0, "Dredging.", dredging_at, until: january("10T00:00"))
    expect output_at("10T00:00", "ingest -", first) == """
      SG-1/27: now in force
      SG-2/27: now in force
      SG-3/27: already ended
      No numbers are missing.

      """
    expect output_at("10T00:00", "brief tan") == """
      HANDOVER SHEET for tan
      Sectors: west
      Printed: 2027-01-10 00:00 UTC

      == NEW (2) ==

      SG-1/27, in west, not yet started
        | Cable works.
        Point: 01-10.00N 103-40.00E
        From:  2027-01-11 00:00 UTC
        Until: 2027-01-12 00:01 UTC

      SG-2/27, in west
        | Diving.
        Point: 01-12.00N 103-45.00E
        Until: 2027-01-10 12:00 UTC

      In the next 24 hours:
        2027-01-10 12:00 UTC: SG-2/27 ends
          | Diving.
        2027-01-11 00:00 UTC: SG-1/27 starts
          | Cable works.

      No numbers are missing.

      When you have read this sheet, acknowledge it with: navwarn ack tan 1

      """
    expect output_at("11T00:00", "ack tan 1") == """
      tan, sheet 1: acknowledged SG-1/27, SG-2/27.
      Still to acknowledge: SG-1/27, SG-2/27. Run: navwarn brief tan

      """
    expect output_at("11T00:00", "brief tan") == """
      HANDOVER SHEET for tan
      Sectors: west
      Printed: 2027-01-11 00:00 UTC

      == STARTED (1) ==

      SG-1/27, in west
        | Cable works.
        Point: 01-10.00N 103-40.00E
        From:  2027-01-11 00:00 UTC
        Until: 2027-01-12 00:01 UTC

      == ENDED (1) ==

      SG-2/27, in west
        | Diving.
        Point: 01-12.00N 103-45.00E
        Until: 2027-01-10 12:00 UTC

      No numbers are missing.

      When you have read this sheet, acknowledge it with: navwarn ack tan 2

      """

    second = warning_line("SG-3/27", 1, "Dredging.", dredging_at, until: "2027-02-01T00:00Z")
      + warning_line("SG-2/27", 0, "Diving.", diving_at, until: january("20T12:00"))
      + cancel_line("SG-1/27")
      + warning_line("SG-1/27", 1, "Cable works.", cable_at, until: "2027-03-01T00:00Z")
      + warning_line("SG-4/27", 0, "Survey.", cable_at, until: "2027-01-20T16:00")
    outcome = run_command("--now 2027-01-11T00:00Z ingest -", input: second)
    expect outcome.exit_code == 1 and outcome.stderr.contains(`-:5: not taken in: "until": `)
    expect outcome.stdout == """
      SG-3/27: amended
      SG-2/27: CONFLICT: another bulletin words this revision differently, so both stand
      SG-1/27: canceled
      SG-1/27: no change, stays canceled
      No numbers are missing.

      """
    expect output_of("--now 2027-02-01T00:00Z list") == "0 warnings in force.\n"
    expect output_at("20T11:59", "list tan") == """
      2 warnings in force in west.

      SG-2/27, in west
        CONFLICTING WORDING 1 of 2:
        | Diving.
        Point: 01-12.00N 103-45.00E
        Until: 2027-01-10 12:00 UTC
        CONFLICTING WORDING 2 of 2:
        | Diving.
        Point: 01-12.00N 103-45.00E
        Until: 2027-01-20 12:00 UTC

      SG-3/27, revision 1, in west
        | Dredging.
        Point: 01-05.00N 103-50.00E
        Until: 2027-02-01 00:00 UTC

      """
  })
}

test "a wreck is reissued, amended and acknowledged, and bad reissues are refused" with scenarios {
  with_tool(() => {
    write_file("west", roster_with([
      "01-02N 103-30E", "01-02N 103-45E", "01-18N 103-45E", "01-18N 103-30E",
    ]))
    expect output_of("setup west") == "Saved 1 sector and 1 officer.\n"
    expect send(
      warning_line("SG-1/27", 0, "Wreck, unmarked.", point_at("01-11N 103-40E"))
        + warning_line("SG-2/27", 0, "Buoy unlit.", point_at("01-05N 103-35E"))
    ) == "SG-1/27: now in force\nSG-2/27: now in force\nNo numbers are missing.\n"
    expect output_of("--now 2027-02-01T00:10Z brief tan") == """
      HANDOVER SHEET for tan
      Sectors: west
      Printed: 2027-02-01 00:10 UTC

      == NEW (2) ==

      SG-1/27, in west
        | Wreck, unmarked.
        Point: 01-11.00N 103-40.00E

      SG-2/27, in west
        | Buoy unlit.
        Point: 01-05.00N 103-35.00E

      No numbers are missing.

      When you have read this sheet, acknowledge it with: navwarn ack tan 1

      """
    expect output_of("ack tan 1") == "tan, sheet 1: acknowledged SG-1/27, SG-2/27.\n"

    (wreck_at, survey_at) = (point_at("01-11N 103-40E"), point_at("01-15N 103-42E"))
    buoyed = warning_line("SG-3/27", 0, "Wreck, now buoyed.", wreck_at, replaces: "SG-1/27")
    lit = warning_line("SG-3/27", 1, "Wreck, now buoyed and lit.", point_at("01-11.1N 103-40E"))
    survey = warning_line("SG-5/27", 0, "Survey in progress.", survey_at, replaces: "SG-4/27")
    expect send(buoyed + lit + survey + cancel_line("SG-2/27")) == """
      SG-3/27: now in force
      SG-1/27: canceled
      SG-3/27: amended
      SG-5/27: now in force
      SG-4/27: canceled
      SG-2/27: canceled
      No numbers are missing.

      """
    expect output_of("--now 2027-02-02T00:10Z brief tan") == """
      HANDOVER SHEET for tan
      Sectors: west
      Printed: 2027-02-02 00:10 UTC

      == NEW (2) ==

      SG-3/27, revision 1, in west
        | Wreck, now buoyed and lit.
        Point: 01-11.10N 103-40.00E
        This replaces SG-1/27, which is canceled:
          | Wreck, unmarked.
          Point: 01-11.00N 103-40.00E

      SG-5/27, in west
        | Survey in progress.
        Point: 01-15.00N 103-42.00E

      == CANCELED (1) ==

      SG-2/27, in west
        | Buoy unlit.
        Point: 01-05.00N 103-35.00E

      No numbers are missing.

      When you have read this sheet, acknowledge it with: navwarn ack tan 2

      """
    expect output_of("ack tan 2 SG-3/27") == """
      tan, sheet 2: acknowledged SG-1/27, SG-3/27.
      Still to acknowledge: SG-2/27, SG-5/27. Run: navwarn brief tan

      """

    outcome = send_refused(
      warning_line("SG-7/27", 0, "Buoy adrift.", point_at("01-06N 103-36E"), replaces: "sg-07/27")
        + warning_line("SG-8/27", 0, "Buoy adrift.", point_at("01-06N 103-36E"), replaces: "SG-5")
        + warning_line("SG-5/27", 1, "Survey extended.", survey_at, replaces: "SG-3/27")
        + buoyed
        + warning_line("SG-5/27", 0, "Survey in progress.", survey_at)
    )
    expect outcome.stderr.count(`not taken in: "replaces": `) == 3
    expect outcome.stdout == """
      SG-3/27: no change, a later revision has been received
      SG-1/27: no change, stays canceled
      SG-5/27: no change, already received
      No numbers are missing.

      """
  })
}

test "slips are refused, and reissued warnings say what replaced them" with scenarios {
  with_tool(() => {
    write_file("island", roster_with([
      "01-02N 103-30E", "01-02N 103-45E", "01-18N 103-45E", "01-18N 103-30E", "01-15N 103-30E",
      "01-15N 103-33E", "01-15N 103-35E", "01-16N 103-37E", "01-14N 103-37E", "01-15N 103-35E",
      "01-15N 103-30E",
    ]))
    expect output_of("setup island") == "Saved 1 sector and 1 officer.\n"

    (wreck_at, next_door) = (point_at("01-11N 103-40E"), point_at("01-11N 103-50E"))
    next_serial = warning_line("SG-2/27", 0, "Wreck, now buoyed.", wreck_at, replaces: "SG-3/27")
    next_year = warning_line("SG-2/27", 0, "Wreck, now buoyed.", wreck_at, replaces: "SG-1/28")
    first = warning_line("SG-1/27", 0, "Wreck, unmarked.", wreck_at, replaces: "SG-2/26")
      + next_serial
      + next_year
      + warning_line("SG-3/27", 0, "Container adrift.", point_at("01-05N 103-35E"))
      + warning_line("MY-1/27", 0, "Buoy unlit.", next_door, replaces: "SG-1/26")
    expect send_refused(first).stdout == """
      SG-1/27: now in force
      SG-2/26: canceled
      SG-3/27: now in force
      MY-1/27: now in force
      SG-1/26: canceled
      Missing numbers, which may be warnings for any sector:
        SG-2/27

      """
    expect output_of("--now 2027-03-01T00:10Z brief tan") == """
      HANDOVER SHEET for tan
      Sectors: west
      Printed: 2027-03-01 00:10 UTC

      == NEW (2) ==

      SG-1/27, in west
        | Wreck, unmarked.
        Point: 01-11.00N 103-40.00E

      SG-3/27, in west
        | Container adrift.
        Point: 01-05.00N 103-35.00E

      Missing numbers, which may be warnings for any sector:
        SG-2/27

      Refused lines, which may be warnings for any sector:
        1: "replaces": can't be a later number in the same series
          | {next_serial.trim()}
        2: "replaces": can't be a later number in the same series
          | {next_year.trim()}

      When you have read this sheet, acknowledge it with: navwarn ack tan 1

      """
    expect output_of("ack tan 1") == "tan, sheet 1: acknowledged SG-1/27, SG-3/27.\n"

    firing = warning_line("SG-6/27", 0, "Firing.", polygon_of(swapped_box))
    salvage = warning_line("SG-4/27", 1, "Salvage.", polygon_of(long_bow_tie))
    cable: List<Text> = ["01-04N 103-32E", "01-06N 103-36E", "01-04N 103-40E", "01-06N 103-36E"]
    second = warning_line("SG-2/27", 0, "Wreck, now buoyed.", wreck_at, replaces: "SG-1/27")
      + warning_line("SG-4/27", 0, "Wreck, buoyed and lit.", wreck_at, replaces: "SG-2/27")
      + warning_line("SG-5/27", 0, "Container drifting east.", next_door, replaces: "SG-3/27")
      + warning_line("MY-2/27", 0, "Container adrift.", next_door, replaces: "SG-3/27")
      + firing
      + salvage
      + warning_line("SG-7/27", 0, "Cable laying.", polygon_of(cable))
    expect send_refused(second).stdout == """
      SG-2/27: now in force
      SG-1/27: canceled
      SG-4/27: now in force
      SG-2/27: canceled
      SG-5/27: now in force
      SG-3/27: canceled
      MY-2/27: now in force
      SG-3/27: no change, stays canceled
      SG-7/27: now in force
      Missing numbers, which may be warnings for any sector:
        SG-6/27

      """

    radius_beside =
      warning_line("SG-8/27", 0, "Diving.", wreck_at, extra: [("radius", "2"), ("depth", "9")])
    radius_within = warning_line("SG-8/27", 0, "Diving.", `{"point":"01-11N 103-40E","radius":2}`)
    expect send_refused(radius_beside + radius_within).stdout.ends_with("sector:\n  SG-6/27\n")
    expect output_of("--now 2027-03-02T00:10Z brief tan") == """
      HANDOVER SHEET for tan
      Sectors: west
      Printed: 2027-03-02 00:10 UTC

      == NEW (2) ==

      SG-4/27, in west
        | Wreck, buoyed and lit.
        Point: 01-11.00N 103-40.00E

      SG-7/27, in west
        | Cable laying.
        Area:  01-04.00N 103-32.00E, 01-06.00N 103-36.00E, 01-04.00N 103-40.00E,
               01-06.00N 103-36.00E

      == CANCELED (2) ==

      SG-1/27, in west
        | Wreck, unmarked.
        Point: 01-11.00N 103-40.00E
        Replaced by SG-2/27.

      SG-3/27, in west
        | Container adrift.
        Point: 01-05.00N 103-35.00E
        Replaced by MY-2/27, SG-5/27.

      Missing numbers, which may be warnings for any sector:
        SG-6/27

      Refused lines, which may be warnings for any sector:
        1: "replaces": can't be a later number in the same series
          | {next_serial.trim()}
        2: "replaces": can't be a later number in the same series
          | {next_year.trim()}
        3: "area": crosses itself: list its corners in order around it
          | {firing.trim()}
        4: "area": crosses itself: list its corners in order around it
          | {salvage.trim()}
        5: "radius": isn't allowed here
          | {radius_beside.trim()}
        6: "area": must have just a point or just a polygon
          | {radius_within.trim()}

      When you have read this sheet, acknowledge it with: navwarn ack tan 2

      """
  })
}

const drill_roster = `
  {
    "sectors": {
      "west": ["01-02N 103-30E", "01-02N 103-45E", "01-18N 103-45E", "01-18N 103-30E"],
      "east": ["01-02N 103-45E", "01-02N 104-00E", "01-18N 104-00E", "01-18N 103-45E"]
    },
    "officers": {"lim wei": ["west"], "nair": ["east"]}
  }
  `

test "in a drill, bulletins overtake their originals and a warning drifts out" with scenarios {
  with_tool(() => {
    write_file("roster.json", drill_roster)
    drill = "--data drill"
    expect output_of("{drill} --now 2027-04-01T00:00Z setup roster.json")
      == "Saved 2 sectors and 2 officers.\n"

    first = cancel_line("SG-2/27")
      + warning_line("SG-2/27", 0, "Diving.", point_at("01-08N 103-38E"))
      + warning_line("SG-3/27", 1, "Container drifting east.", point_at("01-10N 103-45E"))
      + warning_line("SG-3/27", 0, "Container adrift.", point_at("01-10N 103-42E"))
      + warning_line("SG-1/27", 0, "Buoy unlit.", point_at("01-05N 103-35E"))
      + warning_line("SG-7/27", 0, "Survey.", point_at("01-10N 103-55E"))
    expect output_of("{drill} --now 2027-04-01T00:05Z ingest -", first) == """
      SG-2/27: canceled
      SG-2/27: no change, stays canceled
      SG-3/27: now in force
      SG-3/27: no change, a later revision has been received
      SG-1/27: now in force
      SG-7/27: now in force
      Missing numbers, which may be warnings for any sector:
        SG-4..6/27

      """
    expect output_of("{drill} --now 2027-04-01T00:08Z account SG-5..9/27 'Never issued'") == """
      SG-5..6/27: accounted for
      Missing numbers, which may be warnings for any sector:
        SG-4/27

      """
    expect output_of("{drill} --now 2027-04-01T00:10Z brief 'lim wei'") == """
      HANDOVER SHEET for lim wei
      Sectors: west
      Printed: 2027-04-01 00:10 UTC

      == NEW (2) ==

      SG-1/27, in west
        | Buoy unlit.
        Point: 01-05.00N 103-35.00E

      SG-3/27, revision 1, in west
        | Container drifting east.
        Point: 01-10.00N 103-45.00E

      Missing numbers, which may be warnings for any sector:
        SG-4/27

      When you have read this sheet, acknowledge it with: navwarn --data=drill ack 'lim wei' 1

      """
    expect output_of("{drill} --now 2027-04-01T00:15Z ack 'lim wei' 1")
      == "lim wei, sheet 1: acknowledged SG-1/27, SG-3/27.\n"

    second = warning_line("SG-1/27", 1, "Buoy missing.", point_at("01-05N 103-35E"))
      + warning_line("SG-3/27", 2, "Container drifting east.", point_at("01-10N 103-45.0001E"))
      + warning_line("SG-5/27", 0, "Wreck.", point_at("01-12N 103-40E"))
      + warning_line("SG-9/27", 0, "Dredging.", point_at("01-12N 103-55E"))
    expect output_of("{drill} --now 2027-04-02T00:00Z ingest -", second) == """
      SG-1/27: amended
      SG-3/27: amended
      SG-5/27: now in force
      SG-9/27: now in force
      Missing numbers, which may be warnings for any sector:
        SG-4/27
        SG-8/27

      """
    expect output_of("{drill} --now 2027-04-02T00:10Z brief 'lim wei'") == """
      HANDOVER SHEET for lim wei
      Sectors: west
      Printed: 2027-04-02 00:10 UTC

      == NEW (1) ==

      SG-5/27, in west
        | Wreck.
        Point: 01-12.00N 103-40.00E

      == AMENDED (1) ==

      SG-1/27, revision 1, in west
        | Buoy missing.
        Point: 01-05.00N 103-35.00E
        This replaces what you acknowledged:
          | Buoy unlit.
          Point: 01-05.00N 103-35.00E

      == NO LONGER IN YOUR SECTORS (1) ==

      SG-3/27, revision 2, outside the sectors
        | Container drifting east.
        Point: 01-10.00N 103-45.0001E

      Missing numbers, which may be warnings for any sector:
        SG-4/27
        SG-8/27

      When you have read this sheet, acknowledge it with: navwarn --data=drill ack 'lim wei' 2

      """
    expect output_of("{drill} --now 2027-04-02T00:20Z missing") == """
      Missing numbers, which may be warnings for any sector:
        SG-4/27
        SG-8/27

      Explanations of skipped numbers:
        SG-6/27
          | Never issued

      """
  })
}
