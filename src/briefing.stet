// What one officer has been told and has acknowledged, and so what belongs on their next sheet.
import json { Json }
import ./numbers { Number }
import ./register { Register, Version }
import ./roster { Sector }

// Where a warning stands, as seen from an officer's sectors.
pub type Notice = in_force(Version) | ended(Version) | canceled | outside
pub Notice is Json

pub type Briefing {
  // The wording that the officer has acknowledged, for each warning that they take to be in force.
  pub readonly acknowledged: Map<Number, Version> = Map(),

  // What their latest sheet said, less the items that they've acknowledged.
  pub readonly waiting: Map<Number, Notice> = Map(),
}

pub Briefing is Json

pub fn Briefing.new() -> Briefing { Briefing {} }

pub fn notice_of(register: Register, sectors: [Sector], number: Number, now: Moment) -> Notice {
  if register.is_canceled(number) { return :canceled }
  version = register.latest(number) else return :outside
  if version.has_ended(now) { return :ended(version) }
  if version.touches_any(sectors) { :in_force(version) } else { :outside }
}

// An item that's waiting stays even if the facts change back, since the officer may have read it.
fn Briefing.is_due(self, number: Number, notice: Notice) -> Bool {
  @waiting.has(number) or match notice {
    :in_force(version) => @acknowledged.get(number) != version
    :ended(_) | :canceled | :outside => @acknowledged.has(number)
  }
}

// The items that a sheet would have if it were printed now.
pub fn Briefing.due(
  self,
  register: Register,
  sectors: [Sector],
  now: Moment,
) -> Map<Number, Notice> {
  claim every number: Number {
    result.get(number)
      == if register.warnings.has(number)
          and @is_due(number, notice_of(register, sectors, number, now)) {
            some(notice_of(register, sectors, number, now))
          } else {
            none
          }
  }

  var notices = Map<Number, Notice>()
  for number, _ in register.warnings {
    notice = notice_of(register, sectors, number, now)
    if @is_due(number, notice) { notices[number] = notice }
  }

  notices
}

// Records what a new sheet tells the officer.
pub fn Briefing.tell(edit self, register: Register, sectors: [Sector], now: Moment) {
  claim identical(@acknowledged, old @acknowledged)
  claim identical(@waiting, (old self).due(register, sectors, now))

  @waiting = @due(register, sectors, now)
}

// Acknowledges those of these numbers that are waiting. The wording comes from the sheet and not
// from the register, which may have moved on since.
pub fn Briefing.acknowledge(edit self, numbers: [Number]) {
  claim every number: Number {
    @waiting.get(number) == if numbers.has(number) { none } else { (old @waiting).get(number) }
  }

  claim every number: Number {
    @acknowledged.get(number)
      == if numbers.has(number) and (old @waiting).get(number) is some(notice) {
        notice.version()
      } else {
        (old @acknowledged).get(number)
      }
  }

  for number in numbers {
    match @waiting.swap_remove(number) else continue {
      :in_force(version) => @acknowledged[number] = version
      :ended(_) | :canceled | :outside => _ = @acknowledged.swap_remove(number)
    }
  }
}

pub spec fn Notice.version(self) -> Version? {
  match self {
    :in_force(version) => version
    :ended(_) | :canceled | :outside => none
  }
}
