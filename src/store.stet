// Keeps the station in one file, which each change replaces whole while other runs wait.
import io
import json
import ./roster { Roster }
import ./station { Station }

pub type Unusable = not_set_up(folder: Text) | damaged(file: Text, reason: Text)

pub Unusable is Shown {
  fn text(self) -> Text {
    match self {
      :not_set_up(folder) => "nothing is saved in {folder}: check --data, or run navwarn setup"
      :damaged(file, reason) => "{file} is damaged, and has been left as it is: {reason}"
    }
  }
}

fn state_file(folder: Path) -> Path { "{folder}/state.json" }

// Returns none if there's no file.
fn decode(folder: Path, contents: [u8]?) -> Station? {
  claim if succeeds { (result is none) == (contents is none) }

  saved = try contents
  file = "{state_file(folder)}"
  station = json.decode_saved<Station>(saved) catch e { fail Unusable.damaged(file, "{e}") }
  if station.lost_warning() is some(number) {
    fail Unusable.damaged(file, "{number} was on a sheet, but its wording is gone")
  }

  station
}

// All that's saved goes through here, so that claims can name it.
fn encode(station: Station) -> List<u8> {
  claim json.spells(result, station)

  json.encode(station).into_bytes()
}

// Only this starts a new station. If every command did, a mistyped folder would look like a sea
// with no warnings in it.
pub fn set_up(folder: Path, roster: Roster) {
  // It saves this roster, and keeps everything else as it was.
  claim before encode(saved) {
    identical(saved.roster, roster)
      and last decode returned found
      and (found is none
        or (found is some(was)
          and identical(saved.register, was.register)
          and identical(saved.handovers, was.handovers)
          and identical(saved.refused, was.refused)))
  }

  io.make_folders(folder)
  io.update(state_file(folder), contents => {
    var station = decode(folder, contents) else Station(roster)
    station.set_roster(roster)
    encode(station)
  })
}

pub fn load(folder: Path) -> Station {
  saved = io.read(state_file(folder)) catch io.Error { reason: :missing, .. } {
    fail Unusable.not_set_up("{folder}")
  }

  decode(folder, saved) else panic("there is a file")
}

// Saves what `apply` does, unless it fails, and only then returns its report.
pub fn change<E>(folder: Path, apply: readonly fn(edit Station) -> Text fails E) -> Text {
  // `apply` reads no other state, which would pass for the one that's being replaced in the claims
  // that compare what's saved with what was last read.
  claim load never called

  var report = ""
  io.update(state_file(folder), contents => {
    var station = decode(folder, contents) else fail Unusable.not_set_up("{folder}")
    report = apply(edit station)
    encode(station)
  }) catch io.Error { reason: :missing, .. } {
    fail Unusable.not_set_up("{folder}")
  }

  report
}
