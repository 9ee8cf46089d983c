// Warning numbers, such as SG-12/27: warning 12 of 2027 in the series SG.

pub type Serial = Int where it >= 1
pub type Year = Int where 0 <= it <= 99

// Each series counts from 1 again every year.
pub data Sequence { series: Text, year: Year }
pub Sequence is Ordered

pub data Number { sequence: Sequence, serial: Serial }
pub Number is Ordered

// Numbers of different series say nothing of which was issued first.
pub spec fn Number.is_issued_after(self, other: Number) -> Bool {
  @sequence.series == other.sequence.series
    and (@sequence.year > other.sequence.year
      or (@sequence.year == other.sequence.year and @serial > other.serial))
}

pub Number is Shown {
  fn text(self) -> Text { "{@sequence.series}-{@serial}/{@sequence.year.zero_pad(2)}" }
}

pub Number is FromText {
  misfit = "must be a warning number, such as SG-12/27"

  // Case and leading zeros are ignored, so that two spellings can't make two warnings.
  fn read(text: Str) -> Number? {
    (front, some(year_digits)) = text.cut('/') else return none
    (series, some(serial_digits)) = front.cut_last('-') else return none
    if not is_series(series) or year_digits.size != 2 { return none }
    year = try Year.of(try year_digits.parse_digits(10))
    serial = try Serial.of(try serial_digits.parse_digits(10))
    Number { sequence: Sequence { series: series.upper_ascii(), year }, serial }
  }
}

fn is_series(name: Str) -> Bool {
  first = name.bytes.first() else return false
  first.is_letter() and name.split('-').all(word => is_word(word))
}

fn is_word(word: Str) -> Bool {
  not word.is_empty() and word.bytes.all(byte => byte.is_letter() or byte.is_digit())
}
