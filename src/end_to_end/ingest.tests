// `ingest`: reading files of bulletins, in any order.
import server/scenarios { read_file, run_command, write_file }
import /src/bulletin_lines { cancel_line, warning_line }
import /src/main { failure, output_of, send, state_file, with_station }

test "ingest says what each bulletin did, and a later run remembers it" with scenarios {
  with_station(() => {
    expect send(cancel_line("SG-2/27") + "\n" + warning_line("SG-5/27", 0, "Wreck")) == """
      SG-2/27: canceled
      SG-5/27: now in force
      Missing numbers, which may be warnings for any sector:
        SG-1/27
        SG-3..4/27

      """
    expect send(
      warning_line("SG-2/27", 0, "Buoy")
        + warning_line("SG-4/27", 1, "Works")
        + cancel_line("SG-1/27")
    ).starts_with("SG-2/27: no change, stays canceled\n")
    expect output_of("missing").ends_with(":\n  SG-3/27\n")
    _ = send(warning_line("SG-3/27", 0, "Buoy"))
    expect output_of("missing") == "No numbers are missing.\n"
  })
}

test "bulletins in any order, and sent again in later runs, end the same way" with scenarios {
  with_station(() => {
    var pile: List<Text> = [
      warning_line("SG-2/27", 0, "Wreck"),
      warning_line("SG-2/27", 1, "Wreck marked"),
      warning_line("SG-5/27", 0, "Buoy"),
      cancel_line("SG-5/27"),
    ]
    for at in 0..3 { pile.swap(at, each(at..4)) }
    for line in pile { _ = send(line) }
    listed = output_of("list") + output_of("missing")
    expect listed == """
      1 warning in force.

      SG-2/27, revision 1, in west
        | Wreck marked
        Point: 01-10.00N 103-45.00E
      Missing numbers, which may be warnings for any sector:
        SG-1/27
        SG-3..4/27

      """
    _ = output_of("brief tan")
    _ = output_of("ack tan 1")
    saved = read_file(state_file)
    _ = send((pile + pile.reversed()).join(""))
    expect read_file(state_file) == saved
  })
}

test "every line of every file is read, however the lines begin and end" with scenarios {
  with_station(() => {
    mark = each("", "\u{feff}")
    ending = each("\n", "\r\n")
    write_file("a", mark + (" \n" + cancel_line("SG-1/27") + "\{\n").replace("\n", ending))
    write_file(
      "b",
      mark + cancel_line("SG-3/27") + "wreck" + ending + cancel_line("SG-4/27").trim(),
    )
    write_file("empty", "")
    outcome = run_command("ingest a empty - b", input: mark + cancel_line("SG-2/27"))
    expect outcome.exit_code == 1
    expect outcome.stderr.lines().map(line => line.cut_text(": not taken in: ").0)
      == ["navwarn: a:3", "navwarn: b:2"]
    expect outcome.stdout
      == [1, 2, 3, 4].map(serial => "SG-{serial}/27: canceled\n").join("")
        + "No numbers are missing.\n"
  })
}

test "nothing is taken in if a file can't be read" with scenarios {
  with_station(() => {
    write_file("in", cancel_line("SG-3/27"))
    expect run_command("ingest in absent") == failure(2, "absent: no such file or folder")
    expect output_of("missing") == "No numbers are missing.\n"
  })
}

test "a run that can't read one of its files saves no refused line either" with scenarios {
  with_station(() => {
    write_file("in", cancel_line("SG-3"))
    expect run_command("ingest in absent").exit_code == 2
    expect output_of("missing") == "No numbers are missing.\n"
  })
}
