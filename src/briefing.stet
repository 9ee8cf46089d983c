// What one officer has been told and has acknowledged, and so what belongs on their next sheet.
import json { Json }
import ./numbers { Number }
import ./register { Register, Replacement, Version }
import ./roster { Sector }

// Where a warning stands, as seen from an officer's sectors. One that hasn't started counts as in
// force too, but has its own case, so that acknowledging it doesn't acknowledge its start.
pub type Notice = not_started(Version) | in_force(Version) | ended(Version) | canceled | outside
pub Notice is Json

pub type Briefing {
  // The wording that the officer has acknowledged, for each warning that they take to be in force.
  pub readonly acknowledged: Map<Number, Version> = Map(),

  // Those of them that were marked as not yet started.
  pub readonly awaiting_start: Set<Number> = Set(),

  // What their latest sheet said, less the items that they've acknowledged.
  pub readonly waiting: Map<Number, Notice> = Map(),

  // The waiting cancellations that it showed with a replacement, and not as items of their own.
  pub readonly replacements: Set<Replacement> = Set(),
}
  // A warning only gives up its item if it's canceled, and only to one that keeps its own.
  claim every shown in @replacements {
    @waiting.get(shown.older) is some(:canceled)
      and @waiting.get(shown.newer) is some(:not_started(_) | :in_force(_))
  }

pub Briefing is Json

pub fn Briefing.new() -> Briefing { Briefing {} }

// What the officer last acknowledged of a warning, if they take it to be in force.
pub fn Briefing.belief(self, number: Number) -> Notice? {
  version = try @acknowledged.get(number)
  if @awaiting_start.has(number) { :not_started(version) } else { :in_force(version) }
}

pub fn notice_of(register: Register, sectors: [Sector], number: Number, now: Moment) -> Notice {
  if register.is_canceled(number) { return :canceled }
  version = register.latest(number) else return :outside
  if version.has_ended(now) { return :ended(version) }
  if not version.touches_any(sectors) { return :outside }
  if version.has_started(now) { :in_force(version) } else { :not_started(version) }
}

// An item that's waiting stays even if the facts change back, since the officer may have read it.
fn Briefing.is_due(self, number: Number, notice: Notice) -> Bool {
  @waiting.has(number) or match notice {
    :not_started(_) | :in_force(_) => @belief(number) != notice
    :ended(_) | :canceled | :outside => @acknowledged.has(number)
  }
}

// The items that a sheet would have if it were printed now.
pub fn Briefing.due(
  self,
  register: Register,
  sectors: [Sector],
  now: Moment,
) -> Map<Number, Notice> {
  claim every number: Number {
    result.get(number)
      == if register.warnings.has(number)
          and @is_due(number, notice_of(register, sectors, number, now)) {
            some(notice_of(register, sectors, number, now))
          } else {
            none
          }
  }

  var notices = Map<Number, Notice>()
  for number, _ in register.warnings {
    notice = notice_of(register, sectors, number, now)
    if @is_due(number, notice) { notices[number] = notice }
  }

  notices
}

// The parts of a handover sheet, in order.
pub type Section = new | amended | started | ended | canceled | outside

pub fn Briefing.section_of(self, number: Number) -> Section {
  match @waiting[number] {
    :not_started(_) | :in_force(_) if @amended_version(number) is not none => :amended
    :in_force(_) if @belief(number) is some(:not_started(_)) => :started
    :not_started(_) | :in_force(_) => :new
    :ended(_) => :ended
    :canceled => :canceled
    :outside => :outside
  }
}

// What the officer acknowledged before, if this item changes it.
pub fn Briefing.amended_version(self, number: Number) -> Version? {
  earlier = try @acknowledged.get(number)
  match @waiting[number] {
    :not_started(version) | :in_force(version) if version != earlier => earlier
    else => none
  }
}

// A cancellation goes with a replacement only if that's under NEW. Otherwise it keeps its own item.
fn Briefing.can_show(self, replacement: Replacement) -> Bool {
  @waiting.get(replacement.older) is some(:canceled)
    and @waiting.has(replacement.newer)
    and @section_of(replacement.newer) is :new
}

// Records what a new sheet tells the officer.
pub fn Briefing.tell(edit self, register: Register, sectors: [Sector], now: Moment) {
  claim identical(@acknowledged, old @acknowledged)
  claim identical(@awaiting_start, old @awaiting_start)
  claim identical(@waiting, (old self).due(register, sectors, now))
  claim every said: Replacement {
    @replacements.has(said) == (register.replacements.has(said) and @can_show(said))
  }

  @replacements.clear()
  @waiting = @due(register, sectors, now)
  @replacements = register.replacements.filter(replacement => @can_show(replacement))
}

pub fn Briefing.has_same_sheet(self, other: Briefing) -> Bool {
  @waiting == other.waiting and @replacements == other.replacements
}

// These numbers, and those that the sheet showed them as replacing.
pub fn Briefing.with_replaced(self, numbers: [Number]) -> Set<Number> {
  claim every older: Number {
    result.has(older)
      == (numbers.has(older)
        or any newer in numbers { @replacements.has(Replacement { newer, older }) })
  }

  given = Set.of(numbers)
  shown_with = @replacements.keys().filter(shown => given.has(shown.newer))
  given.union(Set.of(shown_with.map(shown => shown.older)))
}

// Acknowledges those of these numbers that are waiting. The wording and the mark come from the
// sheet and not from the register or the clock, which may have moved on since.
pub fn Briefing.acknowledge(edit self, numbers: [Number]) {
  claim every number: Number {
    @waiting.get(number) == if numbers.has(number) { none } else { (old @waiting).get(number) }
  }

  claim every number: Number {
    @belief(number)
      == if numbers.has(number) and (old @waiting).get(number) is some(notice) {
        notice.once_acknowledged()
      } else {
        (old self).belief(number)
      }
  }

  claim every shown: Replacement {
    @replacements.has(shown)
      == ((old @replacements).has(shown)
        and @waiting.has(shown.newer)
        and @waiting.has(shown.older))
  }

  for number in numbers {
    notice = @waiting.swap_remove(number) else continue
    if notice is :not_started(_) {
      _ = @awaiting_start.add(number)
    } else {
      _ = @awaiting_start.swap_remove(number)
    }

    match take notice {
      :not_started(version) | :in_force(version) => @acknowledged[number] = version
      :ended(_) | :canceled | :outside => _ = @acknowledged.swap_remove(number)
    }
  }

  @replacements =
    @replacements.filter(shown => @waiting.has(shown.newer) and @waiting.has(shown.older))
}

// What an officer believes after they acknowledge this.
pub spec fn Notice.once_acknowledged(self) -> Notice? {
  match self {
    :not_started(_) | :in_force(_) => self
    :ended(_) | :canceled | :outside => none
  }
}
