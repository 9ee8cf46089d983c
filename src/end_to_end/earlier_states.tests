// States that earlier builds saved, oldest first. Each still has to open.
import server/scenarios { write_file }
import /src/bulletin_lines { cancel_line, warning_line }
import /src/main {
  no_changes, output_of, refused_heading, send, send_refused, state_file, suggested, with_tool,
}

// Saved before refused lines were kept, with a sector and a warning that would now be refused.
const state_before_refused_lines = `
  {"roster":{"sectors":{"west":["01-00.00N 103-30.00E","01-00.00N 104-00.00E",
  "01-00.00N 103-45.00E","01-20.00N 104-00.00E","01-20.00N 103-30.00E"]},
  "officers":{"tan":["west"]}},"register":{"warnings":{"SG-1/27":{"is_canceled":false,"latest":
  {"revision":0,"wordings":[{"text":"Wreck","area":{"point":"01-10.00N 103-35.00E"}}]}},
  "SG-2/27":{"is_canceled":false,"latest":{"revision":0,"wordings":[{"text":"GPS unreliable.",
  "area":{"polygon":["60-00.00S 180-00.00W","60-00.00S 180-00.00E","60-00.00N 180-00.00E",
  "60-00.00N 180-00.00W"]}}]}}},"explanations":[]},"handovers":{"tan":{"sheet":1,"briefing":
  {"acknowledged":{},"waiting":{"SG-1/27":{"in_force":{"revision":0,"wordings":[{"text":"Wreck",
  "area":{"point":"01-10.00N 103-35.00E"}}]}}}}}},"sheets_issued":1}
  `

test "a state that was saved earlier opens, and behaves as it did" with scenarios {
  with_tool(() => {
    write_file(state_file, state_before_refused_lines)
    expect output_of("brief tan").ends_with("""
      103-35.00E

      No numbers are missing.

      When you have read this sheet, acknowledge it with: navwarn ack tan 1

      """)
    expect output_of("ack tan 1") == "tan, sheet 1: acknowledged SG-1/27.\n"
    expect output_of("list").contains("SG-2/27, outside the sectors\n")
    expect send(cancel_line("SG-2/27")).starts_with("SG-2/27: canceled\n")
    _ = send_refused(cancel_line("SG-3"))
    _ = output_of("setup roster.json")
    expect output_of("brief tan").contains("{refused_heading}  1: ")
  })
}

// Saved before warnings had times. Tan has acknowledged SG-1/27, and sheet 2 has the other two.
const state_before_times = `
  {"roster":{"sectors":{"west":["01-00.00N 103-30.00E","01-00.00N 104-00.00E",
  "01-20.00N 104-00.00E","01-20.00N 103-30.00E"]},"officers":{"tan":["west"]}},
  "register":{"warnings":{"SG-1/27":{"is_canceled":false,"latest":{"revision":0,
  "wordings":[{"text":"Works until 1 Jan 2027.","area":{"point":"01-10.00N 103-40.00E"}}]}},
  "SG-2/27":{"is_canceled":true,"latest":{"revision":0,
  "wordings":[{"text":"Works until 1 Jan 2027.","area":{"point":"01-10.00N 103-40.00E"}}]}},
  "SG-3/27":{"is_canceled":false,"latest":{"revision":0,
  "wordings":[{"text":"Works until 1 Jan 2027.","area":{"point":"01-10.00N 103-40.00E"}}]}}},
  "explanations":[]},"handovers":{"tan":{"sheet":2,
  "briefing":{"acknowledged":{"SG-1/27":{"revision":0,
  "wordings":[{"text":"Works until 1 Jan 2027.","area":{"point":"01-10.00N 103-40.00E"}}]},
  "SG-2/27":{"revision":0,"wordings":[{"text":"Works until 1 Jan 2027.",
  "area":{"point":"01-10.00N 103-40.00E"}}]}},"waiting":{"SG-2/27":"canceled",
  "SG-3/27":{"in_force":{"revision":0,"wordings":[{"text":"Works until 1 Jan 2027.",
  "area":{"point":"01-10.00N 103-40.00E"}}]}}}}}},"sheets_issued":2,"refused":{"lines":[]}}
  `

test "a state that was saved before warnings had times is the same at any time" with scenarios {
  with_tool(() => {
    write_file(state_file, state_before_times)
    now = "--now {each("2000-01-01T00:00Z", "2099-12-31T23:59Z")}"
    expect output_of("{now} list").starts_with("2 warnings in force.\n\nSG-1/27, in west\n")
    expect suggested(output_of("{now} brief tan")) == "ack tan 2"
    expect output_of("{now} ack tan 2") == "tan, sheet 2: acknowledged SG-2/27, SG-3/27.\n"
    expect output_of("{now} brief tan").ends_with("{no_changes}\nNo numbers are missing.\n")
  })
}

test "a warning in a state that was saved earlier can be replaced" with scenarios {
  with_tool(() => {
    write_file(state_file, state_before_times)
    _ = send(warning_line("SG-4/27", 0, "Buoyed", replaces: "SG-1/27"))
    expect output_of("brief tan").contains("This replaces SG-1/27, which is canceled:\n    | Works")
    expect output_of("ack tan 3 SG-4/27")
      .starts_with("tan, sheet 3: acknowledged SG-1/27, SG-4/27.\n")
  })
}

// Saved when these were allowed: its sector and SG-1/27 cross themselves, SG-1/27 replaces SG-2/27,
// and a reason gives a column.
const state_before_stricter_checks = `
  {"roster":{"sectors":{"west":["01-10.00N 103-45.00E","01-05.00N 103-45.00E",
  "01-05.00N 103-30.00E","01-00.00N 103-30.00E","01-05.00N 103-35.00E","01-05.00N 103-40.00E"]},
  "officers":{"tan":["west"]}},"register":{"warnings":{"SG-2/27":{"is_canceled":true,
  "latest":{"revision":0,"wordings":[{"text":"Wreck","area":{"point":"01-06.00N 103-44.00E"}}]}},
  "SG-1/27":{"is_canceled":false,"latest":{"revision":0,"wordings":[{"text":"Firing",
  "area":{"polygon":["00-50.00N 103-20.00E","00-50.00N 103-32.00E","01-30.00N 103-20.00E",
  "01-30.00N 103-32.00E"]}}]}}},"explanations":[],"replacements":[{"newer":"SG-1/27",
  "older":"SG-2/27"}]},"handovers":{"tan":{"sheet":2,"briefing":{"acknowledged":{},
  "awaiting_start":[],"waiting":{"SG-2/27":"canceled"},"replacements":[]}}},"sheets_issued":2,
  "refused":{"lines":[{"text":"{\"action\":\"cancel\",\"number\":\"SG-1/27\",\"radius\":2}",
  "reason":"the name at column 39 isn't allowed here","is_dismissed":false}]}}
  `

test "a saved sector, warning, replacement or reason stays as it is" with scenarios {
  with_tool(() => {
    write_file(state_file, state_before_stricter_checks)
    _ = send_refused(`{"action":"cancel","number":"SG-1/27","radius":2}`)
    expect output_of("list").starts_with("1 warning in force.\n\nSG-1/27, outside the sectors\n")
    expect output_of("brief tan").ends_with("""
      == CANCELED (1) ==

      SG-2/27, in west
        | Wreck
        Point: 01-06.00N 103-44.00E
        Replaced by SG-1/27.

      No numbers are missing.

      Refused lines, which may be warnings for any sector:
        1: the name at column 39 isn't allowed here
          | \{"action":"cancel","number":"SG-1/27","radius":2}

      When you have read this sheet, acknowledge it with: navwarn ack tan 2

      """)
  })
}
