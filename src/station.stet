// Everything that's saved between commands, and the handover of sheets to officers.
import json { Json }
import ./briefing { Briefing, Notice }
import ./bulletins { BadLine, Bulletin, Words }
import ./gaps { Span }
import ./geometry { Area }
import ./numbers { Number }
import ./refused_lines { LineRange, RefusedLines }
import ./register { Effect, Register, Replacement, Version, has_taken_in }
import ./roster { Roster, Sector }

// An officer's latest sheet, by its number.
pub data Handover { sheet: Int, briefing: Briefing }
pub Handover is Json

pub type Station {
  pub readonly roster: Roster,
  pub readonly register: Register = Register.new(),
  pub readonly handovers: Map<Text, Handover> = Map(),
  sheets_issued: Size = 0,
  pub readonly refused: RefusedLines = RefusedLines.new(),
}
  claim every _, handover in @handovers { handover.sheet <= @sheets_issued }

  // No two officers' sheets share a number, so a slip in the name can't acknowledge a colleague's.
  // allow(slow-guard): a center has dozens of officers.
  claim every officer, handover in @handovers {
    every colleague, other in @handovers { officer == colleague or handover.sheet != other.sheet }
  }

  claim every method { @may_follow(old self) }

pub Station is Json { is_saved = true }

// What every command has to keep, whatever it's for.
pub spec fn Station.may_follow(self, was: Station) -> Bool {
  @register.keeps_all_of(was.register)
    and @refused.keeps_all_of(was.refused)
    and every officer: Text {
      every number: Number { @keeps_briefing(was, officer, number) }
    }
}

// What an officer has acknowledged only changes to what their sheet said, and that's the only way
// for an item to leave the sheet. (`lost_warning` refuses a state whose register lacks an item.)
spec fn Station.keeps_briefing(self, was: Station, officer: Str, number: Number) -> Bool {
  notice = was.on_sheet(officer, number)
    else return @acknowledged(officer, number) == was.acknowledged(officer, number)

  if @on_sheet(officer, number) is none and was.register.warnings.has(number) {
    @acknowledged(officer, number) == notice.once_acknowledged()
  } else {
    @acknowledged(officer, number) == was.acknowledged(officer, number)
      or @acknowledged(officer, number) == notice.once_acknowledged()
  }
}

pub fn Station.new(take roster: Roster) -> Station { Station { roster } }

pub fn Station.set_roster(edit self, take roster: Roster) {
  claim identical(self, Station { ..old self, roster: old roster })

  @roster = roster
}

// Takes in the bulletins, and returns what each did.
pub fn Station.receive(edit self, pile: [Bulletin]) -> List<Effect> {
  claim has_taken_in(old @register, pile, @register)
  claim identical(self, Station { ..old self, register: @register })

  @register.receive_all(pile)
}

pub fn Station.keep_refused(edit self, bad_lines: [BadLine]) { @refused.add_all(bad_lines) }

// Dismisses the refused lines in `range` that are waiting, and returns how many there were.
pub fn Station.dismiss(edit self, range: LineRange) -> Int {
  claim identical(self, Station { ..old self, refused: @refused })

  count = @refused.dismiss(range)
  if count == 0 { fail Refusal.none_to_dismiss(range) }
  count
}

// Accounts for the numbers in `span` that are missing, and returns them.
pub fn Station.account(edit self, span: Span, reason: Words) -> List<Span> {
  claim identical(self, Station { ..old self, register: @register })
  claim identical(@register.warnings, old @register.warnings)
  claim succeeds == any number: Number { (old @register).is_missing(number) and span.has(number) }
  claim every number: Number {
    @register.is_missing(number) == ((old @register).is_missing(number) and not span.has(number))
  }

  explained = @register.explain(span, reason)
  if explained.is_empty() { fail Refusal.not_missing(span) }
  explained
}

// A warning that an officer was told of, and whose wording the register doesn't have. No command
// removes a wording, so there is one only if the saved state has been damaged.
pub fn Station.lost_warning(self) -> Number? {
  for _, handover in @handovers {
    for number in handover.briefing.waiting.keys() + handover.briefing.acknowledged.keys() {
      if @register.latest(number) is none { return number }
    }
  }

  none
}

// A request that can't be granted. Nothing is saved.
pub type Refusal =
  | unknown_officer(name: Text)
  | not_latest_sheet(officer: Text, sheet: Int)
  | not_waiting(number: Number, sheet: Int)
  | not_missing(span: Span)
  | none_to_dismiss(range: LineRange)

pub Refusal is Shown {
  fn text(self) -> Text {
    match self {
      :unknown_officer(name) => "{name} isn't on the roster"
      :not_latest_sheet(officer, sheet) =>
        "sheet {sheet} isn't {officer}'s latest: run navwarn brief, and read that one"
      :not_waiting(number, sheet) =>
        "{number} isn't on sheet {sheet}, or has already been acknowledged"
      :not_missing(span) => "nothing in {span} is missing"
      :none_to_dismiss(range) => "no refused line numbered {range} is waiting"
    }
  }
}

pub fn Station.sectors_of(self, officer: Str) -> List<Sector> {
  claim succeeds == @roster.officers.has(officer)
  claim if succeeds {
    every version: Version {
      version.touches_any(result) == concerns(@roster, officer, version)
    }
  }

  @roster.sectors_of(officer) else fail Refusal.unknown_officer(officer)
}

spec fn Station.acknowledged(self, officer: Str, number: Number) -> Notice? {
  handover = try @handovers.get(officer)
  handover.briefing.belief(number)
}

spec fn Station.on_sheet(self, officer: Str, number: Number) -> Notice? {
  handover = try @handovers.get(officer)
  handover.briefing.waiting.get(number)
}

spec fn Station.says_replaces(self, officer: Str, newer: Number, older: Number) -> Bool {
  @handovers.get(officer) is some(handover)
    and handover.briefing.replacements.has(Replacement { newer, older })
}

// Read from the roster itself, so that the claims don't depend on how the code looks sectors up.
spec fn concerns(roster: Roster, officer: Str, version: Version) -> Bool {
  opaque
  roster.officers.get(officer) is some(watched) and any name, corners in roster.sectors {
    watched.has(name) and version.touches(Area.polygon(corners))
  }
}

// What an officer has to know of a warning that's in force in their sectors.
spec fn standing(version: Version, now: Moment) -> Notice {
  if version.has_started(now) { :in_force(version) } else { :not_started(version) }
}

// Brings the officer's sheet up to date. It keeps its number if its items are the same, so that
// printing it again doesn't spoil the copy that the officer is reading.
pub fn Station.brief(edit self, officer: Str, now: Moment) {
  claim succeeds == @roster.officers.has(officer)
  claim identical(@register, old @register) and identical(@roster, old @roster)
  claim @refused == old @refused

  // A warning in the officer's sectors is on the sheet, unless they've acknowledged these words,
  // as started if it has and as not yet started if it hasn't.
  claim if succeeds {
    every number: Number {
      if @register.in_force(number, now) is some(version) and concerns(@roster, officer, version) {
        @on_sheet(officer, number) == standing(version, now)
          or @acknowledged(officer, number) == standing(version, now)
      }
    }
  }

  // Nothing on the sheet is called in force unless it is, in those words, in their sectors. It's
  // marked just if it hasn't started.
  claim if succeeds {
    every number: Number {
      if @on_sheet(officer, number) is some(:not_started(version) | :in_force(version)) {
        @register.in_force(number, now) == version
          and concerns(@roster, officer, version)
          and @on_sheet(officer, number) == standing(version, now)
      }
    }
  }

  // Nothing is called canceled or ended unless it is, or outside while it's in force in their
  // sectors. What has ended is given in its latest words.
  claim if succeeds {
    every number: Number {
      match @on_sheet(officer, number) {
        some(:canceled) => @register.is_canceled(number)
        some(:ended(version)) => not @register.is_canceled(number)
          and @register.has_ended(number, now)
          and @register.latest(number) == version
        some(:outside) => not @register.is_canceled(number)
          and not @register.has_ended(number, now)
          and not (@register.in_force(number, now) is some(version)
            and concerns(@roster, officer, version))
        else => true
      }
    }
  }

  // No item drops off the sheet (`lost_warning` refuses a state whose register lacks one), and the
  // sheet only reports the end of a warning that they knew of.
  claim if succeeds {
    every number: Number {
      if (old self).on_sheet(officer, number) is not none {
        @on_sheet(officer, number) is not none or not @register.warnings.has(number)
      } else if @on_sheet(officer, number) is some(:ended(_) | :canceled | :outside) {
        @acknowledged(officer, number) is not none
      } else {
        true
      }
    }
  }

  // What they've acknowledged doesn't come back while it stays as it is.
  claim if succeeds {
    every number: Number {
      if @register.in_force(number, now) is some(version)
          and concerns(@roster, officer, version)
          and @acknowledged(officer, number) == standing(version, now)
          and (old self).on_sheet(officer, number) is none {
        @on_sheet(officer, number) is none
      }
    }
  }

  // An officer who knew of a warning is told that it's canceled, or else that it has ended, or else
  // that it has left their sectors.
  claim if succeeds {
    every number: Number {
      if (old self).on_sheet(officer, number) is not none
          or @acknowledged(officer, number) is not none {
        if @register.is_canceled(number) {
          @on_sheet(officer, number) == :canceled
        } else if @register.has_ended(number, now) {
          @on_sheet(officer, number) is some(:ended(_))
        } else if @register.in_force(number, now) is some(version)
            and not concerns(@roster, officer, version) {
          @on_sheet(officer, number) == :outside
        } else {
          true
        }
      }
    }
  }

  // An officer who takes a warning to be still to come isn't left thinking so once it has started,
  // whatever else has become of it.
  claim if succeeds {
    every number: Number {
      if @acknowledged(officer, number) is some(:not_started(_))
          and @register.latest(number) is some(version)
          and version.has_started(now) {
        @on_sheet(officer, number) is some(:in_force(_) | :ended(_) | :canceled | :outside)
      }
    }
  }

  // The sheet says that one warning replaces another only if an announcement said so, and only
  // while it gives the one as in force and the other as canceled.
  claim if succeeds {
    every said: Replacement {
      if @says_replaces(officer, said.newer, said.older) {
        @register.replacements.has(said)
          and @on_sheet(officer, said.newer) is some(:not_started(_) | :in_force(_))
          and @on_sheet(officer, said.older) == :canceled
      }
    }
  }

  // The officer never gets a warning that's new to them, and the cancellation of one that it
  // replaces, as two unrelated items.
  claim if succeeds {
    every said in @register.replacements {
      if @on_sheet(officer, said.newer) is some(:not_started(_) | :in_force(_))
          and @acknowledged(officer, said.newer) is none
          and @on_sheet(officer, said.older) == :canceled {
        @says_replaces(officer, said.newer, said.older)
      }
    }
  }

  // Printing acknowledges nothing, and leaves colleagues' sheets alone.
  claim every number: Number {
    @acknowledged(officer, number) == (old self).acknowledged(officer, number)
  }

  claim every other: Text {
    other == officer or @handovers.get(other) == (old @handovers).get(other)
  }

  // A sheet whose items have changed has a number that has never been used.
  claim if succeeds {
    @handovers.get(officer) == (old @handovers).get(officer)
      or @handovers[officer].sheet > old @sheets_issued
  }

  sectors = @sectors_of(officer)
  previous: read Handover? = @handovers.get(officer)
  var briefing = previous?.briefing else Briefing()
  briefing.tell(@register, sectors, now)
  if previous is some(same) and same.briefing.has_same_sheet(briefing) { return }

  @sheets_issued += 1
  @handovers[officer] = Handover { sheet: @sheets_issued, briefing }
}

// Acknowledges the chosen items of the officer's latest sheet, or all that are waiting if none are
// chosen, and returns their numbers. An item includes the cancellations that were shown with it.
pub fn Station.acknowledge(edit self, officer: Str, sheet: Int, chosen: [Number]) -> List<Number> {
  claim identical(@register, old @register) and identical(@roster, old @roster)
  claim @refused == old @refused
  claim succeeds
    == (@roster.officers.has(officer)
      and (old @handovers).get(officer) is some(latest)
      and latest.sheet == sheet
      and every number in chosen { latest.briefing.waiting.has(number) })
  claim if fails { @handovers == old @handovers }
  claim every other: Text {
    other == officer or @handovers.get(other) == (old @handovers).get(other)
  }

  // Each chosen item is acknowledged as the sheet had it, with the cancellations that the sheet
  // showed it as replacing, and nothing else is.
  claim if succeeds {
    every number: Number {
      if (old self).on_sheet(officer, number) is some(notice)
          and (chosen.is_empty()
            or chosen.has(number)
            or any newer in chosen { (old self).says_replaces(officer, newer, number) }) {
        @on_sheet(officer, number) is none and match notice {
          :not_started(_) | :in_force(_) => @acknowledged(officer, number) == notice
          :ended(_) | :canceled | :outside => @acknowledged(officer, number) is none
        }
      } else {
        @on_sheet(officer, number) == (old self).on_sheet(officer, number)
          and @acknowledged(officer, number) == (old self).acknowledged(officer, number)
      }
    }
  }

  // The officer is told exactly which items those were, and the rest keep their sheet's number.
  claim if succeeds {
    @handovers[officer].sheet == sheet and every number: Number {
      result.has(number)
        == ((old self).on_sheet(officer, number) is not none and @on_sheet(officer, number) is none)
    }
  }

  _ = @sectors_of(officer)
  edit handover = @handovers.get(officer) else fail Refusal.not_latest_sheet(officer, sheet)
  if handover.sheet != sheet { fail Refusal.not_latest_sheet(officer, sheet) }
  if chosen.first_where(number => not handover.briefing.waiting.has(number)) is some(stray) {
    fail Refusal.not_waiting(stray, sheet)
  }

  covered = handover.briefing.with_replaced(chosen)
  numbers =
    handover.briefing.waiting.keys().filter(number => chosen.is_empty() or covered.has(number))
  handover.briefing.acknowledge(numbers)
  numbers
}
