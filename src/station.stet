// Everything that's saved between commands, and the handover of sheets to officers.
part proofs/sheet_rules

import json { Json }
import ./briefing { Briefing, Notice }
import ./bulletins { BadLine, Bulletin, Words }
import ./gaps { Span }
import ./geometry { Area }
import ./numbers { Number }
import ./refused_lines { LineRange, RefusedLines }
import ./register { Effect, Register, Replacement, Version, has_taken_in }
import ./roster { Roster, Sector }

// An officer's latest sheet, by its number.
pub data Handover { sheet: Int, briefing: Briefing }
pub Handover is Json

pub type Station {
  pub readonly roster: Roster,
  pub readonly register: Register = Register.new(),
  pub readonly handovers: Map<Text, Handover> = Map(),
  sheets_issued: Size = 0,
  pub readonly refused: RefusedLines = RefusedLines.new(),
}
  claim every _, handover in @handovers { handover.sheet <= @sheets_issued }

  // No two officers' sheets share a number, so a slip in the name can't acknowledge a colleague's.
  // allow(slow-guard): a center has dozens of officers.
  claim every officer, handover in @handovers {
    every colleague, other in @handovers { officer == colleague or handover.sheet != other.sheet }
  }

  claim every method { @may_follow(old self) }

pub Station is Json { is_saved = true }

// What every command has to keep, whatever it's for.
pub spec fn Station.may_follow(self, was: Station) -> Bool {
  @register.keeps_all_of(was.register)
    and @refused.keeps_all_of(was.refused)
    and every officer: Text {
      every number: Number { @keeps_briefing(was, officer, number) }
    }
}

// What an officer has acknowledged only changes to what their sheet said, and that's the only way
// for an item to leave the sheet. (`lost_warning` refuses a state whose register lacks an item.)
spec fn Station.keeps_briefing(self, was: Station, officer: Str, number: Number) -> Bool {
  notice = was.on_sheet(officer, number)
    else return @acknowledged(officer, number) == was.acknowledged(officer, number)

  if @on_sheet(officer, number) is none and was.register.warnings.has(number) {
    @acknowledged(officer, number) == notice.once_acknowledged()
  } else {
    @acknowledged(officer, number) == was.acknowledged(officer, number)
      or @acknowledged(officer, number) == notice.once_acknowledged()
  }
}

pub fn Station.new(take roster: Roster) -> Station { Station { roster } }

pub fn Station.set_roster(edit self, take roster: Roster) {
  claim identical(self, Station { ..old self, roster: old roster })

  @roster = roster
}

// Takes in the bulletins, and returns what each did.
pub fn Station.receive(edit self, pile: [Bulletin]) -> List<Effect> {
  claim has_taken_in(old @register, pile, @register)
  claim identical(self, Station { ..old self, register: @register })

  @register.receive_all(pile)
}

pub fn Station.keep_refused(edit self, bad_lines: [BadLine]) { @refused.add_all(bad_lines) }

// Dismisses the refused lines in `range` that are waiting, and returns how many there were.
pub fn Station.dismiss(edit self, range: LineRange) -> Int {
  claim identical(self, Station { ..old self, refused: @refused })

  count = @refused.dismiss(range)
  if count == 0 { fail Refusal.none_to_dismiss(range) }
  count
}

// Accounts for the numbers in `span` that are missing, and returns them.
pub fn Station.account(edit self, span: Span, reason: Words) -> List<Span> {
  claim identical(self, Station { ..old self, register: @register })
  claim identical(@register.warnings, old @register.warnings)
  claim succeeds == any number: Number { (old @register).is_missing(number) and span.has(number) }
  claim every number: Number {
    @register.is_missing(number) == ((old @register).is_missing(number) and not span.has(number))
  }

  explained = @register.explain(span, reason)
  if explained.is_empty() { fail Refusal.not_missing(span) }
  explained
}

// A warning that an officer was told of, and whose wording the register doesn't have. No command
// removes a wording, so there is one only if the saved state has been damaged.
pub fn Station.lost_warning(self) -> Number? {
  for _, handover in @handovers {
    for number in handover.briefing.waiting.keys() + handover.briefing.acknowledged.keys() {
      if @register.latest(number) is none { return number }
    }
  }

  none
}

// A request that can't be granted. Nothing is saved.
pub type Refusal =
  | unknown_officer(name: Text)
  | not_latest_sheet(officer: Text, sheet: Int)
  | not_waiting(number: Number, sheet: Int)
  | not_missing(span: Span)
  | none_to_dismiss(range: LineRange)

pub Refusal is Shown {
  fn text(self) -> Text {
    match self {
      :unknown_officer(name) => "{name} isn't on the roster"
      :not_latest_sheet(officer, sheet) =>
        "sheet {sheet} isn't {officer}'s latest: run navwarn brief, and read that one"
      :not_waiting(number, sheet) =>
        "{number} isn't on sheet {sheet}, or has already been acknowledged"
      :not_missing(span) => "nothing in {span} is missing"
      :none_to_dismiss(range) => "no refused line numbered {range} is waiting"
    }
  }
}

pub fn Station.sectors_of(self, officer: Str) -> List<Sector> {
  claim succeeds == @roster.officers.has(officer)
  claim if succeeds {
    every version: Version {
      version.touches_any(result) == concerns(@roster, officer, version)
    }
  }

  @roster.sectors_of(officer) else fail Refusal.unknown_officer(officer)
}

// Brings the officer's sheet up to date. It keeps its number if its items are the same, so that
// printing it again doesn't spoil the copy that the officer is reading.
pub fn Station.brief(edit self, officer: Str, now: Moment) {
  claim succeeds == @roster.officers.has(officer)

  // The sheet has all that the officer has to be told. proofs/sheet_rules.stet has each rule.
  claim if succeeds { @tells_what_is_in_force(officer, now) }
  claim if succeeds { @tells_what_has_started(officer, now) }
  claim if succeeds { @tells_what_is_gone(old self, officer, now) }
  claim if succeeds { @keeps_every_item(old self, officer) }
  claim if succeeds { @pairs_every_replacement(officer) }

  // All that it says is true.
  claim if succeeds { @has_only_true_items(officer, now) }
  claim if succeeds { @has_only_true_pairs(officer) }

  // It has nothing that the officer doesn't need.
  claim if succeeds { @omits_what_is_acknowledged(old self, officer, now) }
  claim if succeeds { @omits_what_went_unseen(old self, officer) }

  // Printing acknowledges nothing, and changes nothing but this officer's sheet.
  claim identical(@register, old @register) and identical(@roster, old @roster)
  claim @refused == old @refused
  claim every number: Number {
    @acknowledged(officer, number) == (old self).acknowledged(officer, number)
  }

  claim every other: Text {
    other == officer or @handovers.get(other) == (old @handovers).get(other)
  }

  // A sheet whose items have changed has a number that has never been used.
  claim if succeeds {
    @handovers.get(officer) == (old @handovers).get(officer)
      or @handovers[officer].sheet > old @sheets_issued
  }

  sectors = @sectors_of(officer)
  previous: read Handover? = @handovers.get(officer)
  var briefing = previous?.briefing else Briefing()
  briefing.tell(@register, sectors, now)

  // These are `tells_what_is_in_force` and `pairs_every_replacement` for the new briefing, whether
  // or not it replaces the last. They save the prover a long search.
  prove every number: Number {
    if @standing(officer, number, now) is some(notice) {
      briefing.waiting.get(number) == notice or briefing.belief(number) == notice
    }
  }

  prove every said in @register.replacements {
    if briefing.waiting.get(said.newer) is some(:not_started(_) | :in_force(_))
        and briefing.belief(said.newer) is none
        and briefing.waiting.get(said.older) == :canceled {
      briefing.replacements.has(said)
    }
  }

  if previous is some(same) and same.briefing.has_same_sheet(briefing) { return }

  @sheets_issued += 1
  @handovers[officer] = Handover { sheet: @sheets_issued, briefing }
}

// Acknowledges the chosen items of the officer's latest sheet, or all that are waiting if none are
// chosen, and returns their numbers. An item includes the cancellations that were shown with it.
pub fn Station.acknowledge(edit self, officer: Str, sheet: Int, chosen: [Number]) -> List<Number> {
  claim identical(@register, old @register) and identical(@roster, old @roster)
  claim @refused == old @refused
  claim succeeds
    == (@roster.officers.has(officer)
      and (old @handovers).get(officer) is some(latest)
      and latest.sheet == sheet
      and every number in chosen { latest.briefing.waiting.has(number) })
  claim if fails { @handovers == old @handovers }
  claim every other: Text {
    other == officer or @handovers.get(other) == (old @handovers).get(other)
  }

  // Each chosen item is acknowledged as the sheet had it, with the cancellations that the sheet
  // showed it as replacing, and nothing else is.
  claim if succeeds {
    every number: Number {
      if (old self).on_sheet(officer, number) is some(notice)
          and (chosen.is_empty()
            or chosen.has(number)
            or any newer in chosen { (old self).says_replaces(officer, newer, number) }) {
        @on_sheet(officer, number) is none and match notice {
          :not_started(_) | :in_force(_) => @acknowledged(officer, number) == notice
          :ended(_) | :canceled | :outside => @acknowledged(officer, number) is none
        }
      } else {
        @on_sheet(officer, number) == (old self).on_sheet(officer, number)
          and @acknowledged(officer, number) == (old self).acknowledged(officer, number)
      }
    }
  }

  // The officer is told exactly which items those were, and the rest keep their sheet's number.
  claim if succeeds {
    @handovers[officer].sheet == sheet and every number: Number {
      result.has(number)
        == ((old self).on_sheet(officer, number) is not none and @on_sheet(officer, number) is none)
    }
  }

  _ = @sectors_of(officer)
  edit handover = @handovers.get(officer) else fail Refusal.not_latest_sheet(officer, sheet)
  if handover.sheet != sheet { fail Refusal.not_latest_sheet(officer, sheet) }
  if chosen.first_where(number => not handover.briefing.waiting.has(number)) is some(stray) {
    fail Refusal.not_waiting(stray, sheet)
  }

  covered = handover.briefing.with_replaced(chosen)
  numbers =
    handover.briefing.waiting.keys().filter(number => chosen.is_empty() or covered.has(number))
  handover.briefing.acknowledge(numbers)
  numbers
}
