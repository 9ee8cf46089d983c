// `account`: explaining the numbers that will never arrive.
import server/scenarios { run_command }
import /src/bulletin_lines { cancel_line, warning_line }
import /src/main { failure, output_of, send, with_station }

test "an explanation accounts for numbers that are missing, and for no later gap" with scenarios {
  with_station(() => {
    _ = send(cancel_line("SG-4/27") + cancel_line("SG-7/27"))
    expect output_of("account SG-2..99/27 'Never issued'")
      .starts_with("SG-2..3/27: accounted for\nSG-5..6/27: accounted for\n")
    expect run_command("account SG-8/27 Early") == failure(1, "nothing in SG-8/27 is missing")
    expect run_command("account SG-1/27 ' '").exit_code == 2
    _ = send(cancel_line("SG-9/27"))
    expect output_of("missing") == """
      Missing numbers, which may be warnings for any sector:
        SG-1/27
        SG-8/27

      Explanations of skipped numbers:
        SG-2..3/27, SG-5..6/27
          | Never issued

      """
  })
}

test "an explanation isn't shown for a number that has a bulletin or another reason"
    with scenarios {
  with_station(() => {
    _ = send(warning_line("SG-3/27", 0, "Wreck") + cancel_line("SG-8/27"))
    _ = output_of("account SG-5/27 'Chart correction'")
    _ = output_of("account SG-1..9/27 'Never issued'")
    _ = send(warning_line("SG-1/27", 0, "Buoy"))
    expect output_of("missing") == """
      No numbers are missing.

      Explanations of skipped numbers:
        SG-5/27
          | Chart correction
        SG-2/27, SG-4/27, SG-6..7/27
          | Never issued

      """
  })
}

test "a warning that arrives after it was explained away is in force" with scenarios {
  with_station(() => {
    _ = send(cancel_line("SG-2/27"))
    _ = output_of("account SG-1/27 'Never issued'")
    _ = send(warning_line("SG-1/27", 0, "Wreck"))
    expect output_of("brief tan").contains("SG-1/27, in west\n")
  })
}
