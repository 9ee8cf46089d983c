// The lines that `ingest` has refused. Any of them may have been a warning, for any sector.
import json { Json }
import ./bulletins { BadLine }

pub data RefusedLine { text: Text, reason: Text, is_dismissed: Bool = false }
pub RefusedLine is Json

// In order of arrival. A line's number is its place, counting from 1, so none is ever removed.
pub type RefusedLines { pub readonly lines: List<RefusedLine> = [] }
  claim every method { @keeps_all_of(old self) }

// Each line keeps its number, its text and its reason, and one that's dismissed stays so.
pub spec fn RefusedLines.keeps_all_of(self, was: RefusedLines) -> Bool {
  was.lines.size <= @lines.size and every at, line in was.lines {
    @lines[at].text == line.text
      and @lines[at].reason == line.reason
      and (@lines[at].is_dismissed or not line.is_dismissed)
  }
}

pub spec fn RefusedLines.has(self, text: Str) -> Bool {
  any line in @lines { line.text == text }
}

pub spec fn RefusedLines.is_waiting(self, number: Int) -> Bool {
  1 <= number <= @lines.size and not @lines[number - 1].is_dismissed
}

pub spec fn RefusedLines.is_dismissed(self, number: Int) -> Bool {
  1 <= number <= @lines.size and @lines[number - 1].is_dismissed
}

pub RefusedLines is Json

pub fn RefusedLines.new() -> RefusedLines { RefusedLines {} }

// Adds those that haven't been seen before, whether or not they were dismissed.
pub fn RefusedLines.add_all(edit self, bad_lines: [BadLine]) {
  claim every bad in bad_lines { @has(bad.text) }
  claim (old @lines).is_prefix_of(@lines)
  claim every number: Int { @is_dismissed(number) == (old self).is_dismissed(number) }

  var seen = Set.of(@lines.map(line => line.text))
  for bad in bad_lines {
    if seen.add(bad.text) {
      @lines.push(RefusedLine { text: bad.text, reason: bad.reason })
    }
  }
}

// Dismisses the lines in the range that are waiting, and returns how many there were.
pub fn RefusedLines.dismiss(edit self, range: LineRange) -> Int {
  claim @lines.size == old @lines.size
  claim every number: Int {
    @is_waiting(number) == ((old self).is_waiting(number) and not range.has(number))
  }

  var count = 0
  for at, edit line in @lines {
    if range.has(at + 1) and not line.is_dismissed {
      line.is_dismissed = true
      count += 1
    }
  }

  count
}

// Consecutive lines, by their numbers, such as 1..9.
pub data LineRange { first: Int, last: Int } where 1 <= first <= last

pub LineRange is Shown {
  fn text(self) -> Text {
    if @first == @last { "{@first}" } else { "{@first}..{@last}" }
  }
}

pub LineRange is FromText {
  misfit = "must be the number of a refused line or a range of them, such as 1 or 1..9"

  fn read(text: Str) -> LineRange? {
    (front, back) = text.cut_text("..")
    first = try front.parse_digits(10)
    last = try (back else front).parse_digits(10)
    if not (1 <= first <= last) { return none }
    LineRange { first, last }
  }
}

pub fn LineRange.has(self, number: Int) -> Bool { @first <= number <= @last }
