// Everything that's saved between commands, and the handover of sheets to officers.
import json { Json }
import ./briefing { Briefing }
import ./register { Register }
import ./roster { Roster, Sector }

// An officer's latest sheet. No two officers' sheets share a number, so a slip in the name can't
// acknowledge a colleague's.
pub data Handover { sheet: Int, briefing: Briefing }
pub Handover is Json

pub type Station {
  pub roster: Roster,
  pub register: Register = Register.new(),
  pub readonly handovers: Map<Text, Handover> = Map(),
  sheets_issued: Size = 0,
}

pub Station is Json { is_saved = true }

pub fn Station.new(take roster: Roster) -> Station { Station { roster } }

// A request that can't be granted. Nothing is saved.
pub type Refusal = unknown_officer(name: Text)

pub Refusal is Shown {
  fn text(self) -> Text {
    match self {
      :unknown_officer(name) => "{name} isn't on the roster"
    }
  }
}

pub fn Station.sectors_of(self, officer: Str) -> List<Sector> {
  @roster.sectors_of(officer) else fail Refusal.unknown_officer(officer)
}

// Brings the officer's sheet up to date. It keeps its number if its items are the same, so that
// printing it again doesn't spoil the copy that the officer is reading.
pub fn Station.brief(edit self, officer: Str) {
  sectors = @sectors_of(officer)
  previous: read Handover? = @handovers.get(officer)
  var briefing = previous?.briefing else Briefing()
  briefing.tell(@register, sectors)
  if previous is some(same) and same.briefing.waiting == briefing.waiting { return }

  @sheets_issued += 1
  @handovers[officer] = Handover { sheet: @sheets_issued, briefing }
}
