// An officer's handover sheet.
part of pages

// The sheet that `Station.brief` has just issued to this officer.
pub fn sheet(station: Station, officer: Str, now: Moment, invocation: Invocation) -> Text {
  // Each warning that `ack` would take as read is printed, in the version that it would record.
  // So is each cancellation, as a warning that's replaced, or as an item of its own that ends by
  // naming every warning that replaced it.
  claim if succeeds {
    every number: Number {
      shows(
        result,
        station.register,
        station.handovers[officer].briefing,
        number,
        station.sectors_of(officer),
      )
    }
  }

  // So is each refused line that hasn't been dismissed.
  claim if succeeds { shows_refused(result, station.refused) }

  // And each start and end in the next 24 hours.
  claim if succeeds {
    shows_ahead(result, station.register, station.sectors_of(officer), now)
  }

  sectors = station.sectors_of(officer)
  handover = station.handovers[officer]
  top = "HANDOVER SHEET for {officer}\nSectors: {names(sectors)}\nPrinted: {times.printed(now)}\n"
  middle = changes(station.register, handover.briefing, sectors)
  var bottom = "\n"
    + watch_ahead(station.register, sectors, now)
    + missing_numbers(station.register)
    + refused_lines(station.refused)
  if not handover.briefing.waiting.is_empty() {
    command = invocation.command("ack", [officer, "{handover.sheet}"])
    bottom.add("\nWhen you have read this sheet, acknowledge it with: {command}\n")
  }

  proof still_shown(top, middle, bottom, station.register, handover.briefing, sectors)
  top + middle + bottom
}

table heading_of(section: Section) -> Str {
  :new      => "NEW"
  :amended  => "AMENDED"
  :started  => "STARTED"
  :ended    => "ENDED"
  :canceled => "CANCELED"
  :outside  => "NO LONGER IN YOUR SECTORS"
}

fn changes(register: Register, briefing: Briefing, sectors: [Sector]) -> Text {
  claim every number: Number { shows(result, register, briefing, number, sectors) }

  replaced = Set.of(briefing.replacements.map(shown => shown.older))
  numbers = briefing.waiting.keys().filter(number => not replaced.has(number)).sorted()
  if numbers.is_empty() { return "\nNo changes in your sectors.\n" }

  var text = ""
  for done, section in Section.all {
    invariant every number in numbers {
      if Int(briefing.section_of(number)) < done {
        shows(text, register, briefing, number, sectors)
      }
    }

    in_section = numbers.filter(number => briefing.section_of(number) == section)
    if in_section.is_empty() { continue }
    heading = "\n== {heading_of(section)} ({in_section.size}) ==\n"
    listing = items(register, briefing, in_section, sectors)
    proof {
      still_shown(text + heading, listing, [], register, briefing, sectors)
    }

    text.add(heading + listing)
  }

  text
}

fn items(register: Register, briefing: Briefing, numbers: [Number], sectors: [Sector]) -> Text {
  claim every number in numbers { shows(result, register, briefing, number, sectors) }

  sheet_pairs = briefing.replacements.keys().group_by(shown => shown.newer)
  register_pairs = register.replacements.keys().group_by(said => said.older)
  var text = ""
  for at, number in numbers {
    invariant every done in numbers[..at] { shows(text, register, briefing, done, sectors) }

    listing = item(
      register,
      briefing,
      number,
      sectors,
      sheet_pairs.get(number) else [],
      register_pairs.get(number) else [],
    )
    proof {
      prove shows(listing, register, briefing, number, sectors)
      still_shown([], text, "\n" + listing, register, briefing, sectors)
      still_shown(text + "\n", listing, [], register, briefing, sectors)
    }

    text.add("\n" + listing)
  }

  text
}

// A warning's entry, and the ending that it has under CANCELED, AMENDED or NEW. In `sheet_pairs`,
// this sheet shows it replacing other warnings. In `register_pairs`, others have replaced it.
fn item(
  register: Register,
  briefing: Briefing,
  number: Number,
  sectors: [Sector],
  sheet_pairs: [Replacement],
  register_pairs: [Replacement],
) -> Text {
  proved require every shown in briefing.replacements {
    if shown.newer == number { sheet_pairs.has(shown) }
  }

  proved require register_pairs == register_pairs_of(register, number)
  claim shows(result, register, briefing, number, sectors)

  notice = briefing.waiting[number]
  version = match notice {
    :not_started(told) | :in_force(told) | :ended(told) => told
    :canceled | :outside => latest_version(register, number)
  }

  var text = entry(number, version, sectors, is_early: notice is :not_started(_))
  if notice is :canceled { text.add(replaced_by(register_pairs)) }
  if briefing.amended_version(number) is some(earlier) { text.add(amended_from(earlier)) }
  if not sheet_pairs.is_empty() { text.add(replaced_entries(register, sheet_pairs)) }
  text
}

fn replaced_entries(register: Register, sheet_pairs: [Replacement]) -> Text {
  claim every shown in sheet_pairs { result.contains(replaced_entry(register, shown.older)) }

  var text = ""
  for older in sheet_pairs.map(shown => shown.older).sorted() {
    text.add(replaced_entry(register, older))
  }

  text
}

fn replaced_entry(register: Register, older: Number) -> Text {
  version = latest_version(register, older)
  "  This replaces {older}, which is canceled:\n" + indented(wordings(version))
}

fn amended_from(earlier: Version) -> Text {
  "  This replaces what you acknowledged:\n" + indented(wordings(earlier))
}

// The last line of a replaced warning's item, which would otherwise read as if the hazard had gone.
fn replaced_by(register_pairs: [Replacement]) -> Text {
  claim every said in register_pairs { result.contains("{said.newer}") }

  if register_pairs.is_empty() { return "" }
  "  Replaced by {listed(register_pairs.map(said => said.newer))}.\n"
}

fn watch_ahead(register: Register, sectors: [Sector], now: Moment) -> Text {
  claim shows_ahead(result, register, sectors, now)

  var entries = ""
  events = ahead.events(register, sectors, now)
  for at, event in events {
    invariant every done in events[..at] { entries.contains(event_entry(register, done)) }

    entries.add(event_entry(register, event))
  }

  if entries.is_empty() { return "" }
  "In the next 24 hours:\n" + entries + "\n"
}

fn event_entry(register: Register, event: Event) -> Text {
  version = latest_version(register, event.number)
  texts = version.wordings.map(wording => indented(quoted(wording.text))).join("")
  "  {times.printed(event.at)}: {event.number} {event.change.name}\n{texts}"
}

fn latest_version(register: Register, number: Number) -> Version {
  register.latest(number) else panic("a sheet only has warnings that are or were in force")
}
