// The text that officers read.
import ./register { Register }

pub fn missing(register: Register) -> Text {
  spans = register.missing()
  if spans.is_empty() { return "No numbers are missing.\n" }
  "Missing numbers, which may be warnings for any sector:\n"
    + spans.map(span => "  {span}\n").join("")
}
