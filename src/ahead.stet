// The watch ahead: what is about to start or end in an officer's sectors.
import ./numbers { Number }
import ./register { Register, Version }
import ./roster { Sector }

pub type Change = starts | ends
pub data Event { at: Moment, number: Number, change: Change }

fn is_soon(at: Moment, now: Moment) -> Bool { now < at and at - now <= 24h }

// The starts and ends of the next 24 hours, by time and then number.
pub fn events(register: Register, sectors: [Sector], now: Moment) -> List<Event> {
  var found = List<Event>()
  for number, _ in register.warnings {
    version = register.in_force(number, now) else continue
    if due_at(version, :starts, sectors, now) is some(at) {
      found.push(Event { at, number, change: :starts })
    }

    if due_at(version, :ends, sectors, now) is some(at) {
      found.push(Event { at, number, change: :ends })
    }
  }

  found.sorted_by(event => (event.at, event.number))
}

fn due_at(version: Version, change: Change, sectors: [Sector], now: Moment) -> Moment? {
  at = try match change {
    :starts => version.start()
    :ends => version.end()
  }

  if is_soon(at, now) and version.touches_any(sectors) { at } else { none }
}
