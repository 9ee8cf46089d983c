// Bulletins as they arrive, each one a line of JSON.
import json { Json }
import system
import unicode
import ./geometry { Area }
import ./numbers { Number }
import ./times { Time }

pub type Words = Text where not unicode.trim(it).is_empty(), "can't be blank"

// What a warning says, where and when. An officer has to acknowledge a change to any of those.
pub data Wording { text: Words, area: Area, from: Time? = none, until: Time? = none }
pub Wording is Json

pub fn Wording.has_ended(self, now: Moment) -> Bool {
  @until is some(until) and until.moment <= now
}

// The announcement is revision 0, and each amendment has a higher one than the last.
pub type Revision = Int where it >= 0

pub data Bulletin { number: Number, action: Action }
pub type Action = word(revision: Revision, wording: Wording) | cancel

type Line = announce(Announcement) | amend(Amendment) | cancel(Cancellation)
Line is Json { tag = :member("action") }

data Announcement { number: Number, text: Words, area: SentArea, from: Time?, until: Time? }
Announcement is Json { null_is_none = false }

data Amendment {
  number: Number,
  revision: LaterRevision,
  text: Words,
  area: SentArea,
  from: Time?,
  until: Time?,
}

Amendment is Json { null_is_none = false }

data Cancellation { number: Number }
type LaterRevision = Int where it >= 1

// This isn't a rule of Area, since a state that was saved earlier may have such a warning.
type SentArea = Area
  where not it.joins_180w_to_180e(),
    "can't have an edge between 180-00W and 180-00E, which are the same meridian"

pub data Refusal { reason: Text }

// An unknown field is an error, since ignoring one such as a radius would shrink the warning.
pub fn parse(line: [u8]) -> Bulletin {
  decoded = json.decode_strict<Line>(line) catch e {
    // The caller knows which line of the file this is.
    fail Refusal { reason: "{e}".trim_prefix("line 1: ") }
  }

  match decoded {
    :announce(Announcement { number, text, area, from, until }) =>
      worded(number, 0, Wording { text, area, from, until })
    :amend(Amendment { number, revision, text, area, from, until }) =>
      worded(number, revision, Wording { text, area, from, until })
    :cancel(Cancellation { number }) => Bulletin { number, action: :cancel }
  }
}

fn worded(take number: Number, revision: Revision, take wording: Wording) -> Bulletin {
  if wording.from is some(from) and wording.until is some(until) and until.moment <= from.moment {
    fail Refusal { reason: `"until": must be after the warning's start` }
  }

  Bulletin { number, action: :word(revision, wording) }
}

pub data BadLine { line_number: Int, text: Text, reason: Text }
pub data Batch { bulletins: List<Bulletin> = [], bad_lines: List<BadLine> = [] }

// The line without the space around it. Bytes that aren't UTF-8 are escaped as they are in a file's
// name, and not replaced, so that a line can't be taken for a repeat of a different one.
fn line_text(line: [u8]) -> Text {
  claim system.encode_file_name(result) is some(bytes) and bytes == line.trim()

  system.decode_file_name(line.trim())
}

// Reads a file of bulletins. A bad line mustn't hold up the warnings around it.
pub fn parse_all(contents: [u8]) -> Batch {
  spec all = contents.line_list()
  claim every line in all {
    if not line.trim().is_empty() and parse(line) returns bulletin {
      result.bulletins.has(bulletin)
    }
  }

  claim every bulletin in result.bulletins {
    any line in all { parse(line) returns found and found == bulletin }
  }

  // No line goes without a word.
  claim every line in all {
    line.trim().is_empty()
      or parse(line) returns _
      or any bad in result.bad_lines { bad.text == line_text(line) }
  }

  claim result.bulletins.size + result.bad_lines.size
    == all.count(line => not line.trim().is_empty())

  var batch = Batch {}
  for at, line in contents.lines() {
    if line.trim().is_empty() { continue }
    batch.bulletins.push(parse(line) catch refusal {
      batch.bad_lines.push(BadLine {
        line_number: at + 1,
        text: line_text(line),
        reason: refusal.reason,
      })

      continue
    })
  }

  batch
}
