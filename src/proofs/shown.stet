// What it means for a page to show something. Only claims use this.
part of pages

spec fn shows(
  page: [u8],
  register: Register,
  briefing: Briefing,
  number: Number,
  sectors: [Sector],
) -> Bool {
  opaque
  shows_item(page, register, briefing, number, sectors) and every shown in briefing.replacements {
    if shown.newer == number { page.contains(replaced_entry(register, shown.older)) }
  }
}

spec fn shows_item(
  page: [u8],
  register: Register,
  briefing: Briefing,
  number: Number,
  sectors: [Sector],
) -> Bool {
  match briefing.waiting.get(number) {
    some(:not_started(version)) => page.contains(entry(number, version, sectors, is_early: true))
    some(:in_force(version) | :ended(version)) =>
      page.contains(entry(number, version, sectors, is_early: false))
    some(:canceled) => (any shown in briefing.replacements { shown.older == number })
      or (register.latest(number) is some(version)
        and page.contains(
          entry(number, version, sectors, is_early: false)
            + replaced_by(register_pairs_of(register, number))
        ))
    some(:outside) => register.latest(number) is some(version)
      and page.contains(entry(number, version, sectors, is_early: false))
    none => true
  }
}

spec fn register_pairs_of(register: Register, older: Number) -> [Replacement] {
  register.replacements.keys().filter(said => said.older == older)
}

spec fn shows_ahead(page: [u8], register: Register, sectors: [Sector], now: Moment) -> Bool {
  every event: Event {
    if ahead.is_ahead(event, register, sectors, now) { page.contains(event_entry(register, event)) }
  }
}

spec fn shows_refused(page: [u8], refused: RefusedLines) -> Bool {
  every at, line in refused.lines {
    line.is_dismissed or page.contains(refused_entry(at + 1, line))
  }
}

proof fn still_shown(
  top: [u8],
  middle: [u8],
  bottom: [u8],
  register: Register,
  briefing: Briefing,
  sectors: [Sector],
) {
  claim every number: Number {
    if shows(middle, register, briefing, number, sectors) {
      shows(top + middle + bottom, register, briefing, number, sectors)
    }
  }
}
