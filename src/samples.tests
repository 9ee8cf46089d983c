// Values that several modules' tests share.
import json
import ./bulletins { Bulletin, Wording }
import ./geometry { Area }
import ./numbers { Number }
import ./positions { Position, degree }

pub fn number(text: Str) -> Number { Number.read(text) else panic("not a number") }

// In whole degrees.
pub fn position(east: Int, north: Int) -> Position {
  Position { north: north * degree, east: east * degree }
}

pub fn point(text: Str) -> Area { :point(Position.read(text) else panic("not a position")) }

pub fn wording(text: Str, at: Str = "01-10N 103-45E") -> Wording {
  Wording { text, area: point(at) }
}

pub fn word(name: Str, revision: Int, text: Str, at: Str = "01-10N 103-45E") -> Bulletin {
  Bulletin { number: number(name), action: :word(revision, wording(text, at)) }
}

pub fn cancel(name: Str) -> Bulletin { Bulletin { number: number(name), action: :cancel(none) } }

// Two sectors side by side, which share the meridian 103-50E.
pub const roster_json = `
  {
    "sectors": {
      "west": ["01-00N 103-40E", "01-00N 103-50E", "01-20N 103-50E", "01-20N 103-40E"],
      "east": ["01-00N 103-50E", "01-00N 104-00E", "01-20N 104-00E", "01-20N 103-50E"]
    },
    "officers": {"tan": ["west"], "lim": ["east"], "nair": ["west", "east"]}
  }
  `

// A roster in which Tan watches one sector, west.
pub fn roster_with(corners: List<Text>) -> Text {
  `{"sectors": {"west": ` + json.encode(corners) + `}, "officers": {"tan": ["west"]}}`
}

// It has a corner in the middle of a side, runs both ways along a cut, and ends where it began.
pub const round_an_island: List<Text> = [
  "01-00N 103-30E", "01-00N 103-45E", "01-00N 104-00E", "01-20N 104-00E", "01-20N 103-30E",
  "01-10N 103-30E", "01-10N 103-40E", "01-15N 103-50E", "01-05N 103-50E", "01-10N 103-40E",
  "01-10N 103-30E", "01-00N 103-30E",
]

// It comes up to its own edge on 01-05N from the south, follows it, and leaves to the north.
pub const long_bow_tie: List<Text> = [
  "01-10N 103-45E", "01-05N 103-45E", "01-05N 103-30E", "01-00N 103-30E", "01-05N 103-35E",
  "01-05N 103-40E",
]

// Its last two corners are swapped.
pub const swapped_box: List<Text> = [
  "00-50N 103-20E", "00-50N 103-32E", "01-30N 103-20E", "01-30N 103-32E",
]

// A line that has to be refused, since its edges from 180W to 180E have no length.
pub const all_longitudes =
  `{"action":"announce","number":"SG-2/27","text":"GPS unreliable.","area":`
    + `{"polygon":["60-00S 180-00W","60-00S 180-00E","60-00N 180-00E","60-00N 180-00W"]}}`
