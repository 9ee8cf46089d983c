// `brief` and `ack`: what's on an officer's sheet, and what acknowledging it covers.
import server/scenarios { run_command }
import /src/bulletin_lines { cancel_line, in_east, point_at, warning_line }
import /src/main { failure, no_changes, output_of, send, with_station }

test "each officer's sheet has the warnings in their own sectors, and every gap" with scenarios {
  with_station(() => {
    _ = send(
      warning_line("SG-3/27", 0, "Wreck") + warning_line("SG-1/27", 0, "Buoy unlit", in_east)
    )
    expect output_of("brief tan") == """
      HANDOVER SHEET for tan
      Sectors: west
      Printed: 2027-03-01 09:00 UTC

      == NEW (1) ==

      SG-3/27, in west
        | Wreck
        Point: 01-10.00N 103-45.00E

      Missing numbers, which may be warnings for any sector:
        SG-2/27

      When you have read this sheet, acknowledge it with: navwarn ack tan 1

      """
    expect output_of("brief lim").contains("== NEW (1) ==\n\nSG-1/27, in east\n")
    expect output_of("brief nair").contains("== NEW (2) ==\n\nSG-1/27, in east\n")
    expect run_command("brief ong") == failure(1, "ong isn't on the roster")
  })
}

test "a warning on the line between two sectors is on both sheets" with scenarios {
  with_station(() => {
    _ = send(warning_line("SG-1/27", 0, "Wreck", point_at("01-10N 103-50E")))
    expect output_of("brief {each("tan", "lim")}").contains("SG-1/27")
  })
}

test "the next sheet has just the changes, with the wording that was replaced" with scenarios {
  with_station(() => {
    for serial in 1..=4 {
      _ = send(warning_line("SG-{serial}/27", 0, "Buoy {serial} unlit"))
    }

    _ = output_of("brief tan")
    _ = output_of("ack tan 1")
    _ = send(warning_line("SG-2/27", 1, "Buoy 2 missing") + cancel_line("SG-3/27"))
    _ = send(
      warning_line("SG-4/27", 1, "Buoy 4 adrift", in_east) + warning_line("SG-5/27", 0, "Wreck")
    )
    expect output_of("brief tan") == """
      HANDOVER SHEET for tan
      Sectors: west
      Printed: 2027-03-01 09:00 UTC

      == NEW (1) ==

      SG-5/27, in west
        | Wreck
        Point: 01-10.00N 103-45.00E

      == AMENDED (1) ==

      SG-2/27, revision 1, in west
        | Buoy 2 missing
        Point: 01-10.00N 103-45.00E
        This replaces what you acknowledged:
          | Buoy 2 unlit
          Point: 01-10.00N 103-45.00E

      == CANCELED (1) ==

      SG-3/27, in west
        | Buoy 3 unlit
        Point: 01-10.00N 103-45.00E

      == NO LONGER IN YOUR SECTORS (1) ==

      SG-4/27, revision 1, outside the sectors
        | Buoy 4 adrift
        Point: 01-10.00N 103-55.00E

      No numbers are missing.

      When you have read this sheet, acknowledge it with: navwarn ack tan 2

      """
  })
}

test "an acknowledgment is saved, and is for that officer alone" with scenarios {
  with_station(() => {
    _ = send(warning_line("SG-1/27", 0, "Wreck"))
    expect output_of("brief tan").ends_with("navwarn ack tan 1\n")
    expect output_of("brief nair").ends_with("navwarn ack nair 2\n")
    expect output_of("brief tan").ends_with("navwarn ack tan 1\n")
    expect output_of("ack tan 1") == "tan, sheet 1: acknowledged SG-1/27.\n"
    expect output_of("ack tan 1") == "tan, sheet 1: nothing was waiting.\n"
    expect output_of("brief tan").contains(no_changes)
    expect output_of("brief nair").contains("SG-1/27")
  })
}

test "what came in while the officer was reading is still to be acknowledged" with scenarios {
  with_station(() => {
    _ = send(warning_line("SG-1/27", 0, "Wreck"))
    _ = output_of("brief tan")
    _ = send(warning_line("SG-1/27", 1, "Wreck, mast showing") + warning_line("SG-2/27", 0, "Buoy"))
    expect output_of("ack tan 1")
      .ends_with("\nStill to acknowledge: SG-1/27, SG-2/27. Run: navwarn brief tan\n")
    expect output_of("brief tan").contains("| Wreck, mast showing\n")
  })
}

test "part of a sheet can be acknowledged" with scenarios {
  with_station(() => {
    _ = send(warning_line("SG-1/27", 0, "Wreck") + warning_line("SG-2/27", 0, "Buoy"))
    _ = output_of("brief tan")
    expect run_command("ack tan 1 SG-1/27 SG-3/27")
      == failure(1, "SG-3/27 isn't on sheet 1, or has already been acknowledged")
    expect output_of("ack tan 1 SG-2/27 sg-2/27")
      .starts_with("tan, sheet 1: acknowledged SG-2/27.\n")
    sheet = output_of("brief tan")
    expect sheet.contains("SG-1/27") and not sheet.contains("SG-2/27")
  })
}

test "a colleague's sheet, or one that has been replaced, can't be acknowledged" with scenarios {
  with_station(() => {
    _ = send(warning_line("SG-1/27", 0, "Wreck"))
    _ = output_of("brief tan")
    _ = output_of("brief nair")
    _ = send(warning_line("SG-1/27", 1, "Wreck, mast showing"))
    _ = output_of("brief tan")
    (officer, sheet) = each(("tan", 1), ("tan", 2), ("nair", 3), ("lim", 1))
    expect run_command("ack {officer} {sheet}")
      == failure(1, "sheet {sheet} isn't {officer}'s latest: run navwarn brief, and read that one")
  })
}
