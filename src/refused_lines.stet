// The lines that `ingest` has refused. Any of them may have been a warning, for any sector.
import json { Json }
import ./bulletins { BadLine }

pub data RefusedLine { text: Text, reason: Text }
pub RefusedLine is Json

// In order of arrival. A line's number is its place, counting from 1, so none is ever removed.
pub type RefusedLines { pub readonly lines: List<RefusedLine> = [] }
pub RefusedLines is Json

pub fn RefusedLines.new() -> RefusedLines { RefusedLines {} }

// Adds those that haven't been seen before.
pub fn RefusedLines.add_all(edit self, bad_lines: [BadLine]) {
  var seen = Set.of(@lines.map(line => line.text))
  for bad in bad_lines {
    if seen.add(bad.text) {
      @lines.push(RefusedLine { text: bad.text, reason: bad.reason })
    }
  }
}
