// The watch ahead: what is about to start or end in an officer's sectors.
import ./numbers { Number }
import ./register { Register, Version }
import ./roster { Sector }

pub type Change = starts | ends
pub data Event { at: Moment, number: Number, change: Change }

// Whether this is the start or the end of a warning that's in force in these sectors, and comes
// after now and at most 24 hours later.
pub spec fn is_ahead(event: Event, register: Register, sectors: [Sector], now: Moment) -> Bool {
  version = register.in_force(event.number, now) else return false
  version.touches_any(sectors) and 0s < event.at - now <= 24h and match event.change {
    :starts => version.start() == event.at
    :ends => version.end() == event.at
  }
}

// The starts and ends of the next 24 hours, by time and then number.
pub fn events(register: Register, sectors: [Sector], now: Moment) -> List<Event> {
  claim every event: Event { result.has(event) == is_ahead(event, register, sectors, now) }

  var found = List<Event>()
  for number, _ in register.warnings {
    invariant every event in found { is_ahead(event, register, sectors, now) }
    invariant every event: Event {
      if is_ahead(event, register, sectors, now) { _rest.has(event.number) or found.has(event) }
    }

    version = register.in_force(number, now) else continue
    if due_at(version, :starts, sectors, now) is some(at) {
      found.push(Event { at, number, change: :starts })
    }

    if due_at(version, :ends, sectors, now) is some(at) {
      found.push(Event { at, number, change: :ends })
    }
  }

  found.sorted_by(event => (event.at, event.number))
}

// When the warning starts or ends, if that belongs on a sheet for these sectors.
fn due_at(version: Version, change: Change, sectors: [Sector], now: Moment) -> Moment? {
  at = try match change {
    :starts => version.start()
    :ends => version.end()
  }

  if now < at and at - now <= 24h and version.touches_any(sectors) { at } else { none }
}
