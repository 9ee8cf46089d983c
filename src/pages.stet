// What each command prints. The handover sheet is in pages/handover.stet, and the pieces that pages
// share are in pages/entries.stet.
part pages/entries, pages/handover, proofs/shown

import printf
import ./ahead { Event }
import ./briefing { Briefing, Section }
import ./bulletins { Bulletin, Wording }
import ./geometry { Area }
import ./numbers { Number }
import ./refused_lines { RefusedLine, RefusedLines }
import ./register { Effect, Register, Replacement, Version }
import ./roster { Sector }
import ./shell { Invocation }
import ./station { Station }
import ./times

// What `ingest` says of a bulletin. One that's new or amends its warning is then its only wording.
pub fn receipt(bulletin: Bulletin, effect: Effect, now: Moment) -> Text {
  has_ended = bulletin.action is :word(_, wording) and wording.has_ended(now)
  said = if has_ended and effect is :new | :amended { "already ended" } else { effect.text }
  "{bulletin.number}: {said}\n"
}

pub fn missing(register: Register) -> Text {
  spans = register.missing()
  if spans.is_empty() { return "No numbers are missing.\n" }
  "Missing numbers, which may be warnings for any sector:\n"
    + spans.map(span => "  {span}\n").join("")
}

pub fn refused_lines(refused: RefusedLines) -> Text {
  claim shows_refused(result, refused)

  var entries = ""
  for at, line in refused.lines {
    if not line.is_dismissed { entries.add(refused_entry(at + 1, line)) }
  }

  if entries.is_empty() { return "" }
  "\nRefused lines, which may be warnings for any sector:\n" + entries
}

fn refused_entry(number: Int, line: RefusedLine) -> Text {
  "  {number}: {printf.replace_control_chars(line.reason)}\n{indented(quoted(line.text))}"
}

pub fn explanations(register: Register) -> Text {
  explained = register.explained()
  if explained.is_empty() { return "" }

  var text = "\nExplanations of skipped numbers:\n"
  for given in explained {
    spans = given.spans.map(span => "{span}").join(", ")
    text.add("  {spans}\n{indented(quoted(given.reason))}")
  }

  text
}

// Lists the warnings in force. With `only_touching`, it leaves out those outside these sectors.
pub fn in_force(register: Register, sectors: [Sector], now: Moment, only_touching: Bool) -> Text {
  var entries = "", count = 0
  for number in register.warnings.keys().sorted() {
    version = register.in_force(number, now) else continue
    if only_touching and not version.touches_any(sectors) { continue }
    entries.add("\n" + entry(number, version, sectors, is_early: not version.has_started(now)))
    count += 1
  }

  place = if only_touching { " in {names(sectors)}" } else { "" }
  "{count.with_noun("warning", "warnings")} in force{place}.\n{entries}"
}

// Confirms an acknowledgment, and names what it didn't cover, such as a bulletin that came in while
// the officer was reading.
pub fn acknowledgment(
  station: Station,
  officer: Str,
  numbers: [Number],
  now: Moment,
  invocation: Invocation,
) -> Text {
  handover = station.handovers[officer]
  done = if numbers.is_empty() { "nothing was waiting" } else { "acknowledged {listed(numbers)}" }
  page = "{officer}, sheet {handover.sheet}: {done}.\n"
  due = handover.briefing.due(station.register, station.sectors_of(officer), now).keys()
  if due.is_empty() { return page }
  page + "Still to acknowledge: {listed(due)}. Run: {invocation.command("brief", [officer])}\n"
}
