// Finds the serial numbers that have been skipped.
import ./numbers { Number, Sequence, Serial }

// Consecutive numbers, such as SG-3..7/27. A gap is kept this way because one mistyped serial can
// make it any size.
pub data Span { sequence: Sequence, first: Serial, last: Serial } where first <= last

pub Span is Shown {
  fn text(self) -> Text {
    serials = if @first == @last { "{@first}" } else { "{@first}..{@last}" }
    "{@sequence.series}-{serials}/{@sequence.year.zero_pad(2)}"
  }
}

pub fn Span.has(self, number: Number) -> Bool {
  number.sequence == @sequence and @first <= number.serial <= @last
}

pub spec fn is_listed(spans: [Span], number: Number) -> Bool {
  any span in spans { span.has(number) }
}

// A number is skipped if it hasn't been heard of, and a higher one of its series and year has.
pub spec fn is_skipped(known: [Number], number: Number) -> Bool {
  not known.has(number) and any later in known {
    later.sequence == number.sequence and later.serial > number.serial
  }
}

// Returns the skipped numbers, in order.
pub fn find(known: [Number]) -> List<Span> {
  claim every number: Number { is_listed(result, number) == is_skipped(known, number) }

  ordered = known.sorted()
  var spans = List<Span>()
  for at, number in ordered {
    invariant every other: Number { is_listed(spans, other) == is_skipped(ordered[..at], other) }

    follows_another = at > 0 and ordered[at - 1].sequence == number.sequence
    previous = if follows_another { ordered[at - 1].serial } else { 0 }
    if number.serial - previous > 1 {
      spans.push(Span { sequence: number.sequence, first: previous + 1, last: number.serial - 1 })
    }
  }

  spans
}
