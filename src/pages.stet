// The text that officers read.
import printf
import ./ahead { Event }
import ./briefing { Briefing, Section }
import ./bulletins { Bulletin, Wording }
import ./geometry { Area }
import ./numbers { Number }
import ./refused_lines { RefusedLine, RefusedLines }
import ./register { Effect, Register, Replacement, Version }
import ./roster { Sector }
import ./shell { Invocation }
import ./station { Station }
import ./times

// What `ingest` says of a bulletin. One that's new or amends its warning is then its only wording.
pub fn receipt(bulletin: Bulletin, effect: Effect, now: Moment) -> Text {
  has_ended = bulletin.action is :word(_, wording) and wording.has_ended(now)
  said = if has_ended and effect is :new | :amended { "already ended" } else { effect.text }
  "{bulletin.number}: {said}\n"
}

pub fn missing(register: Register) -> Text {
  spans = register.missing()
  if spans.is_empty() { return "No numbers are missing.\n" }
  "Missing numbers, which may be warnings for any sector:\n"
    + spans.map(span => "  {span}\n").join("")
}

pub fn refused_lines(refused: RefusedLines) -> Text {
  claim shows_refused(result, refused)

  var entries = ""
  for at, line in refused.lines {
    if not line.is_dismissed { entries.add(refused_entry(at + 1, line)) }
  }

  if entries.is_empty() { return "" }
  "\nRefused lines, which may be warnings for any sector:\n" + entries
}

spec fn shows_refused(page: [u8], refused: RefusedLines) -> Bool {
  every at, line in refused.lines {
    line.is_dismissed or page.contains(refused_entry(at + 1, line))
  }
}

fn refused_entry(number: Int, line: RefusedLine) -> Text {
  "  {number}: {printf.replace_control_chars(line.reason)}\n{indented(quoted(line.text))}"
}

pub fn explanations(register: Register) -> Text {
  explained = register.explained()
  if explained.is_empty() { return "" }

  var text = "\nExplanations of skipped numbers:\n"
  for given in explained {
    spans = given.spans.map(span => "{span}").join(", ")
    text.add("  {spans}\n{indented(quoted(given.reason))}")
  }

  text
}

// Lists the warnings in force. With `only_touching`, it leaves out those outside these sectors.
pub fn in_force(register: Register, sectors: [Sector], now: Moment, only_touching: Bool) -> Text {
  var entries = "", count = 0
  for number in register.warnings.keys().sorted() {
    version = register.in_force(number, now) else continue
    if only_touching and not version.touches_any(sectors) { continue }
    entries.add("\n" + entry(number, version, sectors, is_early: not version.has_started(now)))
    count += 1
  }

  place = if only_touching { " in {names(sectors)}" } else { "" }
  "{count.with_noun("warning", "warnings")} in force{place}.\n{entries}"
}

table heading_of(section: Section) -> Str {
  :new      => "NEW"
  :amended  => "AMENDED"
  :started  => "STARTED"
  :ended    => "ENDED"
  :canceled => "CANCELED"
  :outside  => "NO LONGER IN YOUR SECTORS"
}

// The sheet that `Station.brief` has just issued to this officer.
pub fn sheet(station: Station, officer: Str, now: Moment, invocation: Invocation) -> Text {
  // Each warning that `ack` would take as read is printed, in the version that it would record.
  // So is each cancellation, as a warning that's replaced, or as an item of its own that ends by
  // naming every warning that replaced it.
  claim if succeeds {
    every number: Number {
      shows(
        result,
        station.register,
        station.handovers[officer].briefing,
        number,
        station.sectors_of(officer),
      )
    }
  }

  // So is each refused line that hasn't been dismissed.
  claim if succeeds { shows_refused(result, station.refused) }

  // And each start and end in the next 24 hours.
  claim if succeeds {
    shows_ahead(result, station.register, station.sectors_of(officer), now)
  }

  sectors = station.sectors_of(officer)
  handover = station.handovers[officer]
  top = "HANDOVER SHEET for {officer}\nSectors: {names(sectors)}\nPrinted: {times.printed(now)}\n"
  middle = changes(station.register, handover.briefing, sectors)
  var bottom = "\n"
    + watch_ahead(station.register, sectors, now)
    + missing(station.register)
    + refused_lines(station.refused)
  if not handover.briefing.waiting.is_empty() {
    command = invocation.command("ack", [officer, "{handover.sheet}"])
    bottom.add("\nWhen you have read this sheet, acknowledge it with: {command}\n")
  }

  proof still_shown(top, middle, bottom, station.register, handover.briefing, sectors)
  top + middle + bottom
}

spec fn shows(
  page: [u8],
  register: Register,
  briefing: Briefing,
  number: Number,
  sectors: [Sector],
) -> Bool {
  opaque
  shows_item(page, register, briefing, number, sectors) and every shown in briefing.replacements {
    if shown.newer == number { page.contains(replaced_entry(register, shown.older)) }
  }
}

spec fn shows_item(
  page: [u8],
  register: Register,
  briefing: Briefing,
  number: Number,
  sectors: [Sector],
) -> Bool {
  match briefing.waiting.get(number) {
    some(:not_started(version)) => page.contains(entry(number, version, sectors, is_early: true))
    some(:in_force(version) | :ended(version)) =>
      page.contains(entry(number, version, sectors, is_early: false))
    some(:canceled) => (any shown in briefing.replacements { shown.older == number })
      or (register.latest(number) is some(version)
        and page.contains(
          entry(number, version, sectors, is_early: false)
            + replaced_by(register_pairs_of(register, number))
        ))
    some(:outside) => register.latest(number) is some(version)
      and page.contains(entry(number, version, sectors, is_early: false))
    none => true
  }
}

spec fn register_pairs_of(register: Register, older: Number) -> [Replacement] {
  register.replacements.keys().filter(said => said.older == older)
}

proof fn still_shown(
  top: [u8],
  middle: [u8],
  bottom: [u8],
  register: Register,
  briefing: Briefing,
  sectors: [Sector],
) {
  claim every number: Number {
    if shows(middle, register, briefing, number, sectors) {
      shows(top + middle + bottom, register, briefing, number, sectors)
    }
  }
}

fn changes(register: Register, briefing: Briefing, sectors: [Sector]) -> Text {
  claim every number: Number { shows(result, register, briefing, number, sectors) }

  replaced = Set.of(briefing.replacements.map(shown => shown.older))
  numbers = briefing.waiting.keys().filter(number => not replaced.has(number)).sorted()
  if numbers.is_empty() { return "\nNo changes in your sectors.\n" }

  var text = ""
  for done, section in Section.all {
    invariant every number in numbers {
      if Int(briefing.section_of(number)) < done {
        shows(text, register, briefing, number, sectors)
      }
    }

    in_section = numbers.filter(number => briefing.section_of(number) == section)
    if in_section.is_empty() { continue }
    heading = "\n== {heading_of(section)} ({in_section.size}) ==\n"
    listing = items(register, briefing, in_section, sectors)
    proof {
      still_shown(text + heading, listing, [], register, briefing, sectors)
    }

    text.add(heading + listing)
  }

  text
}

fn items(register: Register, briefing: Briefing, numbers: [Number], sectors: [Sector]) -> Text {
  claim every number in numbers { shows(result, register, briefing, number, sectors) }

  sheet_pairs = briefing.replacements.keys().group_by(shown => shown.newer)
  register_pairs = register.replacements.keys().group_by(said => said.older)
  var text = ""
  for at, number in numbers {
    invariant every done in numbers[..at] { shows(text, register, briefing, done, sectors) }

    listing = item(
      register,
      briefing,
      number,
      sectors,
      sheet_pairs.get(number) else [],
      register_pairs.get(number) else [],
    )
    proof {
      prove shows(listing, register, briefing, number, sectors)
      still_shown([], text, "\n" + listing, register, briefing, sectors)
      still_shown(text + "\n", listing, [], register, briefing, sectors)
    }

    text.add("\n" + listing)
  }

  text
}

// A warning's entry, and the ending that it has under CANCELED, AMENDED or NEW. In `sheet_pairs`,
// this sheet shows it replacing other warnings. In `register_pairs`, others have replaced it.
fn item(
  register: Register,
  briefing: Briefing,
  number: Number,
  sectors: [Sector],
  sheet_pairs: [Replacement],
  register_pairs: [Replacement],
) -> Text {
  proved require every shown in briefing.replacements {
    if shown.newer == number { sheet_pairs.has(shown) }
  }

  proved require register_pairs == register_pairs_of(register, number)
  claim shows(result, register, briefing, number, sectors)

  notice = briefing.waiting[number]
  version = match notice {
    :not_started(told) | :in_force(told) | :ended(told) => told
    :canceled | :outside => latest_version(register, number)
  }

  var text = entry(number, version, sectors, is_early: notice is :not_started(_))
  if notice is :canceled { text.add(replaced_by(register_pairs)) }
  if briefing.amended_version(number) is some(earlier) { text.add(amended_from(earlier)) }
  if not sheet_pairs.is_empty() { text.add(replaced_entries(register, sheet_pairs)) }
  text
}

fn replaced_entries(register: Register, sheet_pairs: [Replacement]) -> Text {
  claim every shown in sheet_pairs { result.contains(replaced_entry(register, shown.older)) }

  var text = ""
  for older in sheet_pairs.map(shown => shown.older).sorted() {
    text.add(replaced_entry(register, older))
  }

  text
}

fn replaced_entry(register: Register, older: Number) -> Text {
  version = latest_version(register, older)
  "  This replaces {older}, which is canceled:\n" + indented(wordings(version))
}

fn amended_from(earlier: Version) -> Text {
  "  This replaces what you acknowledged:\n" + indented(wordings(earlier))
}

// The last line of a replaced warning's item, which would otherwise read as if the hazard had gone.
fn replaced_by(register_pairs: [Replacement]) -> Text {
  claim every said in register_pairs { result.contains("{said.newer}") }

  if register_pairs.is_empty() { return "" }
  "  Replaced by {listed(register_pairs.map(said => said.newer))}.\n"
}

spec fn shows_ahead(page: [u8], register: Register, sectors: [Sector], now: Moment) -> Bool {
  every event: Event {
    if ahead.is_ahead(event, register, sectors, now) { page.contains(event_entry(register, event)) }
  }
}

fn watch_ahead(register: Register, sectors: [Sector], now: Moment) -> Text {
  claim shows_ahead(result, register, sectors, now)

  var entries = ""
  events = ahead.events(register, sectors, now)
  for at, event in events {
    invariant every done in events[..at] { entries.contains(event_entry(register, done)) }

    entries.add(event_entry(register, event))
  }

  if entries.is_empty() { return "" }
  "In the next 24 hours:\n" + entries + "\n"
}

fn event_entry(register: Register, event: Event) -> Text {
  version = latest_version(register, event.number)
  texts = version.wordings.map(wording => indented(quoted(wording.text))).join("")
  "  {times.printed(event.at)}: {event.number} {event.change.name}\n{texts}"
}

fn latest_version(register: Register, number: Number) -> Version {
  register.latest(number) else panic("a sheet only has warnings that are or were in force")
}

// Confirms an acknowledgment, and names what it didn't cover, such as a bulletin that came in while
// the officer was reading.
pub fn acknowledgment(
  station: Station,
  officer: Str,
  numbers: [Number],
  now: Moment,
  invocation: Invocation,
) -> Text {
  handover = station.handovers[officer]
  done = if numbers.is_empty() { "nothing was waiting" } else { "acknowledged {listed(numbers)}" }
  page = "{officer}, sheet {handover.sheet}: {done}.\n"
  due = handover.briefing.due(station.register, station.sectors_of(officer), now).keys()
  if due.is_empty() { return page }
  page + "Still to acknowledge: {listed(due)}. Run: {invocation.command("brief", [officer])}\n"
}

fn listed(numbers: [Number]) -> Text { numbers.sorted().map(number => "{number}").join(", ") }

fn indented(text: Str) -> Text { text.lines().map(line => "  {line}\n").join("") }

fn names(sectors: [Sector]) -> Text { sectors.map(sector => sector.name).join(", ") }

fn entry(number: Number, version: Version, sectors: [Sector], is_early: Bool) -> Text {
  claim result.starts_with("{number}") and result.ends_with(wordings(version))

  touched = sectors.filter(sector => version.touches(sector.area))
  place = if touched.is_empty() { "outside the sectors" } else { "in {names(touched)}" }
  revision = if version.revision == 0 { "" } else { ", revision {version.revision}" }
  mark = if is_early { ", not yet started" } else { "" }
  "{number}{revision}, {place}{mark}\n{wordings(version)}"
}

fn wordings(version: Version) -> Text {
  claim every wording in version.wordings { result.contains(described(wording)) }

  count = version.wordings.size
  var text = ""
  for at, wording in version.wordings {
    if count > 1 { text.add("  CONFLICTING WORDING {at + 1} of {count}:\n") }
    text.add(described(wording))
  }

  text
}

fn described(wording: Wording) -> Text {
  var text = quoted(wording.text) + location(wording.area)
  if wording.from is some(from) { text.add("  From:  {times.printed(from.moment)}\n") }
  if wording.until is some(until) { text.add("  Until: {times.printed(until.moment)}\n") }
  text
}

// Each line has a bar and no control characters, so that a bulletin can't pass for part of the
// page, or erase any of it.
fn quoted(words: Str) -> Text {
  words.lines()
    .map(line => "  | {printf.replace_control_chars(line.replace("\t", " "))}\n")
    .join("")
}

fn location(area: Area) -> Text {
  match area {
    :point(position) => "  Point: {position}\n"
    :polygon(corners) => {
      rows = corners.chunks(3).map(row => row.map(corner => "{corner}").join(", "))
      "  Area:  {rows.join(",\n         ")}\n"
    }
  }
}
