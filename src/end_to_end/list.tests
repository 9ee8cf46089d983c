// `list`, and how a warning is printed.
import server/scenarios { run_command }
import /src/bulletin_lines { cancel_line, far_away, in_east, warning_line }
import /src/main { failure, output_of, send, with_station }

// Its corners are all outside the sectors, and it crosses both.
const cable_works = `{"action":"announce","number":"SG-10/27","text":"Cable works.\nWide berth.",`
  + `"area":{"polygon":["01-05N 103-30E","01-05N 104-10E","01-06N 104-10E","01-06N 103-30E"]}}`

test "list shows the warnings in force in order, with the sectors they touch" with scenarios {
  with_station(() => {
    _ = send(cable_works)
    _ = send(
      warning_line("SG-9/27", 2, "Wreck", far_away)
        + warning_line("SG-1/27", 0, "Gone")
        + cancel_line("SG-1/27")
    )
    expect output_of("list") == """
      2 warnings in force.

      SG-9/27, revision 2, outside the sectors
        | Wreck
        Point: 05-00.00N 110-00.00E

      SG-10/27, in west, east
        | Cable works.
        | Wide berth.
        Area:  01-05.00N 103-30.00E, 01-05.00N 104-10.00E, 01-06.00N 104-10.00E,
               01-06.00N 103-30.00E

      """
    expect output_of("list lim").starts_with("1 warning in force in east.\n\nSG-10/27, in east\n")
    expect run_command("list ong") == failure(1, "ong isn't on the roster")
  })
}

test "wordings that conflict are both shown, in the sectors of either" with scenarios {
  with_station(() => {
    _ = send(warning_line("SG-1/27", 0, "Wreck") + warning_line("SG-1/27", 0, "Wreck", in_east))
    expect output_of("list") == """
      1 warning in force.

      SG-1/27, in west, east
        CONFLICTING WORDING 1 of 2:
        | Wreck
        Point: 01-10.00N 103-45.00E
        CONFLICTING WORDING 2 of 2:
        | Wreck
        Point: 01-10.00N 103-55.00E

      """
  })
}

test "a bulletin's text can't forge a line or clear the screen" with scenarios {
  with_station(() => {
    _ = send(warning_line("SG-1/27", 0, "a\u{1b}[2J\rb\nSG-2/27"))
    expect output_of("list").contains("  | a\u{fffd}[2J\u{fffd}b\n  | SG-2/27\n")
  })
}
