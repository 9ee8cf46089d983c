// The watch sectors, and which officers watch them.
import json { Json }
import unicode
import ./geometry { Area, Corners }

pub type Name = Text where is_name(it), "must be a name on one line, with no space around it"

fn is_name(text: Str) -> Bool {
  not text.is_empty()
    and unicode.trim(text) == text
    and not text.char_list().any(char => char.is_unsafe_to_print())
}

pub type Roster {
  pub readonly sectors: Map<Name, Corners>,
  pub readonly officers: Map<Name, List<Name>>,
}

pub Roster is Json

pub data Refusal { reason: Text }

// The mistakes that are refused here would each hide warnings from an officer, with no sign of it.
pub fn parse(source: [u8]) -> Roster {
  claim if succeeds {
    every _, corners in result.sectors { not Area.polygon(corners).crosses_itself() }
  }

  roster = json.decode_strict<Roster>(source) catch e { fail Refusal { reason: "{e}" } }
  for name, corners in roster.sectors {
    area = Area.polygon(corners)
    if area.crosses_itself() {
      fail Refusal { reason: "sector {name} crosses itself: list its corners in order around it" }
    }

    if area.doubles_back() {
      fail Refusal {
        reason: "sector {name} turns straight back: put its corners in order, or widen it",
      }
    }

    if area.is_one_place() {
      fail Refusal { reason: "sector {name} has all its corners in one place" }
    }
  }

  for officer, watched in roster.officers {
    if watched.is_empty() { fail Refusal { reason: "officer {officer} has no sector" } }
    if watched.first_where(name => not roster.sectors.has(name)) is some(unknown) {
      fail Refusal { reason: "officer {officer} has the unknown sector {unknown}" }
    }
  }

  roster
}

pub data Sector { name: Text, area: Area }

pub fn Roster.all_sectors(self) -> List<Sector> {
  @sectors.map((name, corners) => Sector { name, area: :polygon(corners) })
}

// Returns none if the officer isn't on the roster.
pub fn Roster.sectors_of(self, officer: Str) -> List<Sector>? {
  claim (result is not none) == @officers.has(officer)
  claim if result is some(found) {
    every sector in found {
      @officers[officer].has(sector.name)
        and @sectors.get(sector.name) is some(corners)
        and sector.area == :polygon(corners)
    }
  }

  claim if result is some(found) {
    every name, corners in @sectors {
      if @officers[officer].has(name) {
        any sector in found { sector.area == :polygon(corners) }
      }
    }
  }

  watched = try @officers.get(officer)
  var sectors = List<Sector>()
  for name, corners in @sectors {
    if watched.has(name) { sectors.push(Sector { name, area: :polygon(corners) }) }
  }

  sectors
}
