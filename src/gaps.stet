// Finds the serial numbers that have been skipped.
import ./numbers { Number, Sequence, Serial }

// Consecutive numbers, such as SG-3..7/27. A gap is kept this way because one mistyped serial can
// make it any size.
pub data Span { sequence: Sequence, first: Serial, last: Serial } where first <= last

pub Span is Shown {
  fn text(self) -> Text {
    serials = if @first == @last { "{@first}" } else { "{@first}..{@last}" }
    "{@sequence.series}-{serials}/{@sequence.year.zero_pad(2)}"
  }
}

pub Span is FromText {
  misfit = "must be a warning number or a range of them, such as SG-12/27 or SG-3..7/27"

  fn read(text: Str) -> Span? {
    (front, some(back)) = text.cut_text("..") else {
      only = try Number.read(text)
      return Span { sequence: only.sequence, first: only.serial, last: only.serial }
    }

    (last_digits, some(year)) = back.cut('/') else return none
    start = try Number.read("{front}/{year}")
    last = try last_digits.parse_digits(10)
    if last < start.serial { return none }
    Span { sequence: start.sequence, first: start.serial, last }
  }
}

pub fn Span.has(self, number: Number) -> Bool {
  number.sequence == @sequence and @first <= number.serial <= @last
}

pub spec fn is_listed(spans: [Span], number: Number) -> Bool {
  any span in spans { span.has(number) }
}

// A number is skipped if it hasn't been heard of, and a higher one of its series and year has.
pub spec fn is_skipped(known: [Number], number: Number) -> Bool {
  not known.has(number) and any later in known {
    later.sequence == number.sequence and later.serial > number.serial
  }
}

// Returns the skipped numbers, in order.
pub fn find(known: [Number]) -> List<Span> {
  claim every number: Number { is_listed(result, number) == is_skipped(known, number) }

  ordered = known.sorted()
  var spans = List<Span>()
  for at, number in ordered {
    invariant every other: Number { is_listed(spans, other) == is_skipped(ordered[..at], other) }

    follows_another = at > 0 and ordered[at - 1].sequence == number.sequence
    previous = if follows_another { ordered[at - 1].serial } else { 0 }
    if number.serial - previous > 1 {
      spans.push(Span { sequence: number.sequence, first: previous + 1, last: number.serial - 1 })
    }
  }

  spans
}

// The numbers of `spans` that are also in `other`.
pub fn within(spans: [Span], other: Span) -> List<Span> {
  claim every number: Number {
    is_listed(result, number) == (is_listed(spans, number) and other.has(number))
  }

  var shared = List<Span>()
  for span in spans {
    if span.overlaps(other) {
      shared.push(Span {
        ..span,
        first: max(span.first, other.first),
        last: min(span.last, other.last),
      })
    }
  }

  shared
}

// The numbers of `spans` that aren't in `other`.
pub fn without(spans: [Span], other: Span) -> List<Span> {
  claim every number: Number {
    is_listed(result, number) == (is_listed(spans, number) and not other.has(number))
  }

  var rest = List<Span>()
  for span in spans {
    if not span.overlaps(other) {
      rest.push(span)
      continue
    }

    if span.first < other.first { rest.push(Span { ..span, last: other.first - 1 }) }
    if span.last > other.last { rest.push(Span { ..span, first: other.last + 1 }) }
  }

  rest
}

fn Span.overlaps(self, other: Span) -> Bool {
  @sequence == other.sequence and @first <= other.last and other.first <= @last
}
