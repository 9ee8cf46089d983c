// Values that several modules' tests share.
import ./bulletins { Bulletin, Wording }
import ./geometry { Area }
import ./numbers { Number }
import ./positions { Position }

pub fn number(text: Str) -> Number { Number.read(text) else panic("not a number") }

pub fn point(text: Str) -> Area { :point(Position.read(text) else panic("not a position")) }

pub fn wording(text: Str, at: Str = "01-10N 103-45E") -> Wording {
  Wording { text, area: point(at) }
}

pub fn word(name: Str, revision: Int, text: Str, at: Str = "01-10N 103-45E") -> Bulletin {
  Bulletin { number: number(name), action: :word(revision, wording(text, at)) }
}

pub fn cancel(name: Str) -> Bulletin { Bulletin { number: number(name), action: :cancel } }
