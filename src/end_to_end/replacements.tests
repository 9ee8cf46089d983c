// Announcements that replace a warning, and how a sheet shows the two.
import server/scenarios { run_command }
import /src/bulletin_lines { cancel_line, far_away, in_east, january, warning_line }
import /src/main { no_changes, output_at, output_of, send, suggested, with_station }

fn reissue(newer: Str, older: Str) -> Text { warning_line(newer, 0, "Buoyed", replaces: older) }

// Tan has had two wrecks on sheet 1, and may have acknowledged them.
fn with_wrecks(scene: fn()) {
  with_station(() => {
    _ = send(warning_line("SG-9/27", 0, "Bow") + warning_line("SG-10/27", 0, "Stern"))
    _ = output_of("brief tan")
    if each(true, false) { _ = output_of("ack tan 1") }
    scene()
  })
}

test "replaces acts as a separate cancellation would, whatever came before" with scenarios {
  with_station(() => {
    _ = output_of("--data apart setup roster.json")
    until = january(each("05T00:00", "25T00:00"))
    named = each("SG-1/27", "MY-4/27")
    newer = warning_line("SG-2/27", 0, "Buoyed", until: until)
    replacement = warning_line("SG-2/27", 0, "Buoyed", until: until, replaces: named)
    older = warning_line(named, 0, "Wreck")
    before = each("", older, cancel_line(named))
      + each("", newer, warning_line("SG-2/27", each(0, 1), "Lit"), cancel_line("SG-2/27"))
    expect output_at("10T00:00", "ingest -", before + replacement + older)
      == output_at("10T00:00", "--data apart ingest -", before + newer + cancel_line(named) + older)
    expect output_at("10T00:00", "list") == output_at("10T00:00", "--data apart list")
  })
}

test "announcements of one number that name different warnings replace them all" with scenarios {
  with_station(() => {
    plain = warning_line("SG-3/27", 0, "Buoyed")
    expect send(reissue("SG-3/27", "SG-2/27") + reissue("SG-3/27", "SG-1/27") + plain) == """
      SG-3/27: now in force
      SG-2/27: canceled
      SG-3/27: no change, already received
      SG-1/27: canceled
      SG-3/27: no change, already received
      No numbers are missing.

      """
  })
}

test "a mistyped replaces doesn't hide a warning that's yet to be issued" with scenarios {
  with_station(() => {
    _ = send(warning_line("SG-1/27", 0, "Wreck"))
    slip = reissue("SG-2/27", "SG-3/27")
    _ = run_command("ingest -", input: slip)
    expect send(warning_line("SG-3/27", 0, "Container adrift"))
      .starts_with("SG-3/27: now in force\n")
    expect output_of("brief tan").contains("""
      SG-3/27, in west
        | Container adrift
        Point: 01-10.00N 103-45.00E

      Missing numbers, which may be warnings for any sector:
        SG-2/27

      Refused lines, which may be warnings for any sector:
        1: "replaces": can't be a later number in the same series
          | {slip}
      """)
  })
}

test "a replacement ends with the latest wordings, for those who were told" with scenarios {
  with_wrecks(() => {
    _ = send(reissue("SG-11/27", "SG-10/27") + reissue("SG-11/27", "SG-9/27"))
    _ = send(warning_line("SG-9/27", 1, "Bow, moved", far_away))
    expect output_of("brief tan").contains("""
      == NEW (1) ==

      SG-11/27, in west
        | Buoyed
        Point: 01-10.00N 103-45.00E
        This replaces SG-9/27, which is canceled:
          | Bow, moved
          Point: 05-00.00N 110-00.00E
        This replaces SG-10/27, which is canceled:
          | Stern
          Point: 01-10.00N 103-45.00E

      Missing numbers
      """)
    expect not output_of("brief nair").contains("replaces")
    expect output_of("ack tan 2 {each("", "SG-11/27", "SG-11/27 SG-9/27")}")
      == "tan, sheet 2: acknowledged SG-9/27, SG-10/27, SG-11/27.\n"
    expect output_of("brief tan").contains(no_changes)
  })
}

test "a warning is shown with each replacement, until it's acknowledged" with scenarios {
  with_wrecks(() => {
    _ = send(reissue("SG-11/27", "SG-9/27") + reissue("SG-12/27", "SG-9/27"))
    expect output_of("brief tan").count("This replaces SG-9/27") == 2
    (chosen, named) = each(("SG-9/27", "SG-9/27"), ("SG-11/27", "SG-9/27, SG-11/27"))
    expect output_of("ack tan 2 {chosen}").starts_with("tan, sheet 2: acknowledged {named}.\n")
    page = output_of("brief tan")
    expect page.contains("SG-12/27") and not page.contains("SG-9/27")
    expect suggested(page) == "ack tan 2"
  })
}

test "a replaced warning is under CANCELED if its replacement isn't under NEW" with scenarios {
  with_wrecks(() => {
    newer = reissue("SG-11/27", "SG-9/27")
    _ = send(
      each(
        warning_line("SG-11/27", 0, "Buoyed", in_east, replaces: "SG-9/27"),
        warning_line("SG-11/27", 0, "Buoyed", until: january("05T00:00"), replaces: "SG-9/27"),
        newer + cancel_line("SG-11/27"),
        newer + reissue("SG-12/27", "SG-11/27"),
      )
    )
    page = output_of("brief tan")
    expect page.contains("== CANCELED (1) ==\n\nSG-9/27") and not page.contains("replaces")
  })
}

test "it's under CANCELED if the replacement had been acknowledged, too" with scenarios {
  with_wrecks(() => {
    _ = output_of("ack tan 1")
    _ = send(warning_line("SG-10/27", 0, each("Stern", "Both ends"), replaces: "SG-9/27"))
    page = output_of("brief tan")
    expect page.contains("== CANCELED (1) ==\n\nSG-9/27") and not page.contains("replaces SG")
  })
}

test "a replaced warning under CANCELED names its replacement" with scenarios {
  with_wrecks(() => {
    newer = reissue("SG-11/27", "SG-9/27")
    (lines, named) = each(
      (warning_line("SG-11/27", 0, "Buoyed", in_east, replaces: "SG-9/27"), "SG-11/27"),
      (newer + reissue("SG-12/27", "SG-11/27"), "SG-11/27"),
      (
        warning_line("SG-11/27", 0, "Buoyed", until: january("05T00:00"), replaces: "SG-9/27"),
        "SG-11/27",
      ),
      (
        ["SG-1/28", "SG-100/27", "MY-200/28", "SG-11/27", "SG-1/28"]
          .map(name => reissue(name, "SG-9/27") + cancel_line(name))
          .join(""),
        "MY-200/28, SG-11/27, SG-100/27, SG-1/28",
      ),
    )
    _ = send(lines + cancel_line("SG-10/27"))
    expect output_of("brief tan").contains("""
      == CANCELED (2) ==

      SG-9/27, in west
        | Bow
        Point: 01-10.00N 103-45.00E
        Replaced by {named}.

      SG-10/27, in west
        | Stern
        Point: 01-10.00N 103-45.00E

      Missing numbers
      """)
  })
}

test "naming a replacement changes neither the sheet's number nor what ack covers" with scenarios {
  with_wrecks(() => {
    _ = output_of("ack tan 1")
    amendment = warning_line("SG-10/27", 1, "Both ends")
    _ = send(amendment + cancel_line("SG-9/27"))
    expect not output_of("brief tan").contains("Replaced by")
    _ = send(warning_line("SG-10/27", 0, "Stern", replaces: "SG-9/27"))
    page = output_of("brief tan")
    expect page.contains("E\n  Replaced by SG-10/27.\n\n") and suggested(page) == "ack tan 2"
    chosen = each("SG-9/27", "SG-10/27")
    expect output_of("ack tan 2 {chosen}").starts_with("tan, sheet 2: acknowledged {chosen}.\n")
  })
}

test "a replaces that came after the sheet isn't acknowledged with it" with scenarios {
  with_wrecks(() => {
    _ = send(warning_line("SG-11/27", 0, "Buoyed") + each("", cancel_line("SG-9/27")))
    _ = output_of("brief tan")
    _ = send(reissue("SG-11/27", "SG-9/27"))
    if each(true, false) {
      expect suggested(output_of("brief tan")) == "ack tan 3"
    } else {
      expect output_of("ack tan 2 SG-11/27").starts_with("tan, sheet 2: acknowledged SG-11/27.\n")
      expect output_of("brief tan").contains("== CANCELED (1) ==\n\nSG-9/27")
    }
  })
}
