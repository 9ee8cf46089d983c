// Bulletins as they arrive, each one a line of JSON.
import json { Json }
import unicode
import ./geometry { Area }
import ./numbers { Number }

pub type Words = Text where not unicode.trim(it).is_empty(), "can't be blank"

// What a warning says, and where. An officer has to acknowledge a change to either.
pub data Wording { text: Words, area: Area }
pub Wording is Json

// The announcement is revision 0, and each amendment has a higher one than the last.
pub type Revision = Int where it >= 0

pub data Bulletin { number: Number, action: Action }
pub type Action = word(revision: Revision, wording: Wording) | cancel

type Line = announce(Announcement) | amend(Amendment) | cancel(Cancellation)
Line is Json { tag = :member("action") }

data Announcement { number: Number, text: Words, area: Area }
data Amendment { number: Number, revision: LaterRevision, text: Words, area: Area }
data Cancellation { number: Number }
type LaterRevision = Int where it >= 1

pub data Refusal { reason: Text }

// An unknown field is an error, since ignoring one such as a radius would shrink the warning.
pub fn parse(line: [u8]) -> Bulletin {
  decoded = json.decode_strict<Line>(line) catch e {
    // The caller knows which line of the file this is.
    fail Refusal { reason: "{e}".trim_prefix("line 1: ") }
  }

  match decoded {
    :announce(Announcement { number, text, area }) => Bulletin {
      number,
      action: :word(0, Wording { text, area }),
    }
    :amend(Amendment { number, revision, text, area }) => Bulletin {
      number,
      action: :word(revision, Wording { text, area }),
    }
    :cancel(Cancellation { number }) => Bulletin { number, action: :cancel }
  }
}
