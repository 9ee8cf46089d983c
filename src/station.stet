// Everything that's saved between commands, and the handover of sheets to officers.
import json { Json }
import ./briefing { Briefing }
import ./gaps { Span }
import ./numbers { Number }
import ./register { Register }
import ./roster { Roster, Sector }

// An officer's latest sheet. No two officers' sheets share a number, so a slip in the name can't
// acknowledge a colleague's.
pub data Handover { sheet: Int, briefing: Briefing }
pub Handover is Json

pub type Station {
  pub roster: Roster,
  pub register: Register = Register.new(),
  pub readonly handovers: Map<Text, Handover> = Map(),
  sheets_issued: Size = 0,
}

pub Station is Json { is_saved = true }

pub fn Station.new(take roster: Roster) -> Station { Station { roster } }

// A request that can't be granted. Nothing is saved.
pub type Refusal =
  | unknown_officer(name: Text)
  | not_latest_sheet(officer: Text, sheet: Int)
  | not_waiting(number: Number, sheet: Int)
  | not_missing(span: Span)

pub Refusal is Shown {
  fn text(self) -> Text {
    match self {
      :unknown_officer(name) => "{name} isn't on the roster"
      :not_latest_sheet(officer, sheet) =>
        "sheet {sheet} isn't {officer}'s latest: run navwarn brief, and read that one"
      :not_waiting(number, sheet) =>
        "{number} isn't on sheet {sheet}, or has already been acknowledged"
      :not_missing(span) => "nothing in {span} is missing"
    }
  }
}

pub fn Station.sectors_of(self, officer: Str) -> List<Sector> {
  @roster.sectors_of(officer) else fail Refusal.unknown_officer(officer)
}

// Brings the officer's sheet up to date. It keeps its number if its items are the same, so that
// printing it again doesn't spoil the copy that the officer is reading.
pub fn Station.brief(edit self, officer: Str) {
  sectors = @sectors_of(officer)
  previous: read Handover? = @handovers.get(officer)
  var briefing = previous?.briefing else Briefing()
  briefing.tell(@register, sectors)
  if previous is some(same) and same.briefing.waiting == briefing.waiting { return }

  @sheets_issued += 1
  @handovers[officer] = Handover { sheet: @sheets_issued, briefing }
}

// Acknowledges the chosen items of the officer's latest sheet, or all that are waiting if none are
// chosen, and returns their numbers.
pub fn Station.acknowledge(edit self, officer: Str, sheet: Int, chosen: [Number]) -> List<Number> {
  _ = @sectors_of(officer)
  edit handover = @handovers.get(officer) else fail Refusal.not_latest_sheet(officer, sheet)
  if handover.sheet != sheet { fail Refusal.not_latest_sheet(officer, sheet) }
  if chosen.first_where(number => not handover.briefing.waiting.has(number)) is some(stray) {
    fail Refusal.not_waiting(stray, sheet)
  }

  numbers =
    handover.briefing.waiting.keys().filter(number => chosen.is_empty() or chosen.has(number))
  for number in numbers { handover.briefing.acknowledge(number) }
  numbers
}
