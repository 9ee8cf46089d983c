// What each command prints. The handover sheet is in pages/handover.stet, and the pieces that pages
// share are in pages/entries.stet.
part pages/entries, pages/handover, proofs/shown

import printf
import ./ahead { Event }
import ./briefing { Briefing, Section }
import ./bulletins { Bulletin, Wording }
import ./gaps { Span }
import ./geometry { Area }
import ./numbers { Number }
import ./refused_lines { RefusedLine, RefusedLines }
import ./register { Effect, Register, Replacement, Version }
import ./roster { Roster, Sector }
import ./shell { Invocation }
import ./station { Station }
import ./times

pub fn roster_saved(roster: Roster) -> Text {
  sectors = roster.sectors.size.with_noun("sector", "sectors")
  "Saved {sectors} and {roster.officers.size.with_noun("officer", "officers")}.\n"
}

// What each bulletin did, and the numbers that are missing after them all.
pub fn receipt(received: [Bulletin], effects: [Effect], register: Register, now: Moment) -> Text {
  var text = ""
  for at, effect in effects { text.add(receipt_line(received[at], effect, now)) }
  text + missing_numbers(register)
}

// A bulletin that's new or amends its warning is then its only wording.
fn receipt_line(bulletin: Bulletin, effect: Effect, now: Moment) -> Text {
  has_ended = bulletin.action is :word(_, wording) and wording.has_ended(now)
  said = if has_ended and effect is :new | :amended { "already ended" } else { effect.text }
  "{bulletin.number}: {said}\n"
}

// Confirms an acknowledgment, and names what it didn't cover, such as a bulletin that came in while
// the officer was reading.
pub fn acknowledgment(
  station: Station,
  officer: Str,
  numbers: [Number],
  now: Moment,
  invocation: Invocation,
) -> Text {
  handover = station.handovers[officer]
  done = if numbers.is_empty() { "nothing was waiting" } else { "acknowledged {listed(numbers)}" }
  page = "{officer}, sheet {handover.sheet}: {done}.\n"
  due = handover.briefing.due(station.register, station.sectors_of(officer), now).keys()
  if due.is_empty() { return page }
  page + "Still to acknowledge: {listed(due)}. Run: {invocation.command("brief", [officer])}\n"
}

// Lists the warnings in force. With `only_touching`, it leaves out those outside these sectors.
pub fn in_force(register: Register, sectors: [Sector], now: Moment, only_touching: Bool) -> Text {
  var entries = "", count = 0
  for number in register.warnings.keys().sorted() {
    version = register.in_force(number, now) else continue
    if only_touching and not version.touches_any(sectors) { continue }
    entries.add("\n" + entry(number, version, sectors, is_early: not version.has_started(now)))
    count += 1
  }

  place = if only_touching { " in {names(sectors)}" } else { "" }
  "{count.with_noun("warning", "warnings")} in force{place}.\n{entries}"
}

pub fn missing(station: Station) -> Text {
  missing_numbers(station.register)
    + refused_lines(station.refused)
    + explanations(station.register)
}

pub fn accounted_for(explained: [Span], register: Register) -> Text {
  explained.map(span => "{span}: accounted for\n").join("") + missing_numbers(register)
}

pub fn dismissed(count: Int) -> Text { "Dismissed {count.with_noun("line", "lines")}.\n" }

fn missing_numbers(register: Register) -> Text {
  spans = register.missing()
  if spans.is_empty() { return "No numbers are missing.\n" }
  "Missing numbers, which may be warnings for any sector:\n"
    + spans.map(span => "  {span}\n").join("")
}

fn refused_lines(refused: RefusedLines) -> Text {
  claim shows_refused(result, refused)

  var entries = ""
  for at, line in refused.lines {
    if not line.is_dismissed { entries.add(refused_entry(at + 1, line)) }
  }

  if entries.is_empty() { return "" }
  "\nRefused lines, which may be warnings for any sector:\n" + entries
}

fn refused_entry(number: Int, line: RefusedLine) -> Text {
  "  {number}: {printf.replace_control_chars(line.reason)}\n{indented(quoted(line.text))}"
}

fn explanations(register: Register) -> Text {
  explained = register.explained()
  if explained.is_empty() { return "" }

  var text = "\nExplanations of skipped numbers:\n"
  for given in explained {
    spans = given.spans.map(span => "{span}").join(", ")
    text.add("  {spans}\n{indented(quoted(given.reason))}")
  }

  text
}
