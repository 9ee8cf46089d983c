// Bulletins as they arrive, in lines of JSON.
import format
import json { Json }
import system
import unicode
import ./geometry { Area }
import ./numbers { Number }
import ./times { Time }

pub type Words = Text where not unicode.trim(it).is_empty(), "can't be blank"

// What a warning says, where and when. An officer has to acknowledge a change to any of those.
pub data Wording { text: Words, area: Area, from: Time? = none, until: Time? = none }
pub Wording is Json

pub fn Wording.has_ended(self, now: Moment) -> Bool {
  @until is some(until) and until.moment <= now
}

// The announcement is revision 0, and each amendment has a higher one than the last.
pub type Revision = Int where it >= 0

pub data Bulletin { number: Number, action: Action }
pub type Action = word(revision: Revision, wording: Wording) | cancel(replaced_by: Number?)

pub spec fn Bulletin.cancels(self, number: Number) -> Bool {
  @number == number and @action is :cancel(_)
}

spec fn Bulletin.is_from_replaces(self) -> Bool { @action is :cancel(some(_)) }

pub spec fn Bulletin.cancels_later_number(self) -> Bool {
  @action is :cancel(some(newer)) and @number.is_issued_after(newer)
}

type Line = announce(Announcement) | amend(Amendment) | cancel(Cancellation)
Line is Json { tag = :member("action") }

data Announcement {
  number: Number,
  text: Words,
  area: SentArea,
  from: Time?,
  until: Time?,
  replaces: Number?,
}

Announcement is Json { null_is_none = false }

// Only an announcement may have `replaces`. An amendment and a cancellation read it just to refuse
// it, with a reason that says where it's allowed.
data Amendment {
  number: Number,
  revision: LaterRevision,
  text: Words,
  area: SentArea,
  from: Time?,
  until: Time?,
  replaces: Number?,
}

Amendment is Json { null_is_none = false }

data Cancellation { number: Number, replaces: Number? }
Cancellation is Json { null_is_none = false }

// The fields that each kind of line has besides its action, as its record declares them.
const fields_by_action: Map<Text, List<Str>> = Map.of_pairs([
  ("announce", format.names_of<Announcement, json.Format>()),
  ("amend", format.names_of<Amendment, json.Format>()),
  ("cancel", format.names_of<Cancellation, json.Format>()),
])

type LaterRevision = Int where it >= 1

// These aren't rules of Area, since a state that was saved earlier may have such a warning.
type SentArea = Area
  where not it.joins_180w_to_180e(),
    "can't have an edge between 180-00W and 180-00E, which are the same meridian",
    not it.crosses_itself(), "crosses itself: list its corners in order around it"

pub data Refusal { reason: Text }

// A line is one bulletin, or two if it announces a warning and cancels the one that it replaces.
pub fn parse(line: [u8]) -> List<Bulletin> {
  // `replaces` adds that warning's cancellation, and leaves the announcement as it would have been.
  claim if succeeds and json.decode_strict<Line>(line) returns sent {
    if sent is :announce(Announcement { number, text, area, from, until, replaces }) {
      result.first() == Bulletin { number, action: :word(0, Wording { text, area, from, until }) }
        and match replaces {
          some(older) => result.size == 2
            and result[1] == Bulletin { number: older, action: :cancel(number) }
          none => result.size == 1
        }
    } else {
      // Nothing else says that one warning replaces another.
      every bulletin in result { not bulletin.is_from_replaces() }
    }
  }

  // No announcement cancels a later number of its own series, which may be yet to be issued.
  claim if succeeds {
    every bulletin in result { not bulletin.cancels_later_number() }
  }

  // No boundary that crosses itself is taken in, since it may miss water that was meant.
  claim if succeeds {
    every bulletin in result {
      if bulletin.action is :word(_, wording) { not wording.area.crosses_itself() }
    }
  }

  claim if succeeds {
    result.count(bulletin => not bulletin.is_from_replaces()) == 1
  }

  decoded = decode(line)
  if decoded.fault() is some(reason) { fail Refusal { reason } }
  decoded.into_bulletins()
}

// An unknown field is an error, since ignoring one such as a radius would shrink the warning.
fn decode(line: [u8]) -> Line {
  json.decode_strict<Line>(line) catch e {
    // The caller knows which line of the file this is.
    fail Refusal { reason: extra_field_fault(line) else "{e}".trim_prefix("line 1: ") }
  }
}

// Why the line is refused, if it or its area has a field too many. The decoder would give just that
// field's column, or blame the one before it.
fn extra_field_fault(line: [u8]) -> Text? {
  lenient = json.Options { allow_duplicates: true, keep_deeper_raw: true }
  sent = json.parse_with(line, lenient) catch _ { return none }
  fields = (try sent.root().as_object()).list()
  [action] = fields.filter(field => field.name == "action") else return none
  allowed = try fields_by_action.get(try action.value.as_text())
  for field in fields {
    if field.name == "action" { continue }
    if not allowed.has(field.name) { return "{json.quote(field.name)}: isn't allowed here" }
    if field.name == "area" and field.value.as_object() is some(parts) and parts.count() > 1 {
      return `"area": must have just a point or just a polygon`
    }
  }

  none
}

// Why the line is refused, if its fields are each well formed but don't go together.
fn Line.fault(self) -> Text? {
  match self {
    :announce(Announcement { number, from, until, replaces, .. }) =>
      times_fault(from, until) else replaces_fault(number, replaces)
    :amend(Amendment { replaces: some(_), .. }) | :cancel(Cancellation { replaces: some(_), .. }) =>
      `"replaces": is only allowed in an announcement`
    :amend(Amendment { from, until, .. }) => times_fault(from, until)
    :cancel(_) => none
  }
}

fn times_fault(from: Time?, until: Time?) -> Text? {
  if from is some(start) and until is some(end) and end.moment <= start.moment {
    return `"until": must be after the warning's start`
  }

  none
}

fn replaces_fault(number: Number, replaces: Number?) -> Text? {
  older = try replaces
  if older == number { return `"replaces": can't be the warning's own number` }
  if older.sequence.series == number.sequence.series and older > number {
    return `"replaces": can't be a later number in the same series`
  }

  none
}

fn Line.into_bulletins(take self) -> List<Bulletin> {
  match take self {
    :announce(Announcement { number, text, area, from, until, replaces }) => {
      announcement = Bulletin { number, action: :word(0, Wording { text, area, from, until }) }
      older = replaces else return [announcement]
      [announcement, Bulletin { number: older, action: :cancel(number) }]
    }
    :amend(Amendment { number, revision, text, area, from, until, .. }) => [
      Bulletin { number, action: :word(revision, Wording { text, area, from, until }) },
    ]
    :cancel(Cancellation { number, .. }) => [Bulletin { number, action: :cancel(none) }]
  }
}

pub data BadLine { line_number: Int, text: Text, reason: Text }
pub data Batch { bulletins: List<Bulletin> = [], bad_lines: List<BadLine> = [] }

// The line without the space around it. Bytes that aren't UTF-8 are escaped as they are in a file's
// name, and not replaced, so that a line can't be taken for a repeat of a different one.
fn line_text(line: [u8]) -> Text {
  claim system.encode_file_name(result) is some(bytes) and bytes == line.trim()

  system.decode_file_name(line.trim())
}

// Reads a file of bulletins. A bad line mustn't hold up the warnings around it.
pub fn parse_all(contents: [u8]) -> Batch {
  spec all = contents.line_list()
  claim every line in all {
    if not line.trim().is_empty() and parse(line) returns found {
      every bulletin in found { result.bulletins.has(bulletin) }
    }
  }

  claim every bulletin in result.bulletins {
    any line in all { parse(line) returns found and found.has(bulletin) }
  }

  // No line goes without a word.
  claim every line in all {
    line.trim().is_empty()
      or parse(line) returns _
      or any bad in result.bad_lines { bad.text == line_text(line) }
  }

  claim result.bulletins.count(bulletin => not bulletin.is_from_replaces()) + result.bad_lines.size
    == all.count(line => not line.trim().is_empty())

  var batch = Batch {}
  for at, line in contents.lines() {
    if line.trim().is_empty() { continue }
    batch.bulletins.append(parse(line) catch refusal {
      batch.bad_lines.push(BadLine {
        line_number: at + 1,
        text: line_text(line),
        reason: refusal.reason,
      })

      continue
    })
  }

  batch
}
