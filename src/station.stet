// Everything that's saved between commands.
import json { Json }
import ./register { Register }
import ./roster { Roster, Sector }

pub data Station { roster: Roster, register: Register = Register.new() }
pub Station is Json { is_saved = true }

// A request that can't be granted. Nothing is saved.
pub type Refusal = unknown_officer(name: Text)

pub Refusal is Shown {
  fn text(self) -> Text {
    match self {
      :unknown_officer(name) => "{name} isn't on the roster"
    }
  }
}

pub fn Station.sectors_of(self, officer: Str) -> List<Sector> {
  @roster.sectors_of(officer) else fail Refusal.unknown_officer(officer)
}
