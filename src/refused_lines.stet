// The lines that `ingest` has refused. Any of them may have been a warning, for any sector.
import json { Json }
import ./bulletins { BadLine }

pub data RefusedLine { text: Text, reason: Text, is_dismissed: Bool = false }
pub RefusedLine is Json

// In order of arrival. A line's number is its place, counting from 1, so none is ever removed.
pub type RefusedLines { pub readonly lines: List<RefusedLine> = [] }
pub RefusedLines is Json

pub fn RefusedLines.new() -> RefusedLines { RefusedLines {} }

// Adds those that haven't been seen before, whether or not they were dismissed.
pub fn RefusedLines.add_all(edit self, bad_lines: [BadLine]) {
  var seen = Set.of(@lines.map(line => line.text))
  for bad in bad_lines {
    if seen.add(bad.text) {
      @lines.push(RefusedLine { text: bad.text, reason: bad.reason })
    }
  }
}

// Dismisses the lines in the range that are waiting, and returns how many there were.
pub fn RefusedLines.dismiss(edit self, range: LineRange) -> Int {
  var count = 0
  for at, edit line in @lines {
    if range.has(at + 1) and not line.is_dismissed {
      line.is_dismissed = true
      count += 1
    }
  }

  count
}

// Consecutive lines, by their numbers, such as 1..9.
pub data LineRange { first: Int, last: Int } where 1 <= first <= last

pub LineRange is Shown {
  fn text(self) -> Text {
    if @first == @last { "{@first}" } else { "{@first}..{@last}" }
  }
}

pub LineRange is FromText {
  misfit = "must be the number of a refused line or a range of them, such as 1 or 1..9"

  fn read(text: Str) -> LineRange? {
    (front, back) = text.cut_text("..")
    first = try front.parse_digits(10)
    last = try (back else front).parse_digits(10)
    if not (1 <= first <= last) { return none }
    LineRange { first, last }
  }
}

pub fn LineRange.has(self, number: Int) -> Bool { @first <= number <= @last }
