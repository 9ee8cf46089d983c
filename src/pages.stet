// The text that officers read.
import printf
import ./geometry { Area }
import ./numbers { Number }
import ./register { Register, Version }
import ./roster { Sector }

pub fn missing(register: Register) -> Text {
  spans = register.missing()
  if spans.is_empty() { return "No numbers are missing.\n" }
  "Missing numbers, which may be warnings for any sector:\n"
    + spans.map(span => "  {span}\n").join("")
}

// Lists the warnings in force. With `only_touching`, it leaves out those outside these sectors.
pub fn in_force(register: Register, sectors: [Sector], only_touching: Bool) -> Text {
  var entries = "", count = 0
  for number in register.warnings.keys().sorted() {
    version = register.in_force(number) else continue
    if only_touching and not version.touches_any(sectors) { continue }
    entries.add("\n" + entry(number, version, sectors))
    count += 1
  }

  place = if only_touching { " in {names(sectors)}" } else { "" }
  "{count.with_noun("warning", "warnings")} in force{place}.\n{entries}"
}

fn names(sectors: [Sector]) -> Text { sectors.map(sector => sector.name).join(", ") }

fn entry(number: Number, version: Version, sectors: [Sector]) -> Text {
  touched = sectors.filter(sector => version.touches(sector.area))
  place = if touched.is_empty() { "outside the sectors" } else { "in {names(touched)}" }
  revision = if version.revision == 0 { "" } else { ", revision {version.revision}" }
  "{number}{revision}, {place}\n{wordings(version)}"
}

fn wordings(version: Version) -> Text {
  count = version.wordings.size
  var text = ""
  for at, wording in version.wordings {
    if count > 1 { text.add("  CONFLICTING WORDING {at + 1} of {count}:\n") }
    text.add(quoted(wording.text) + location(wording.area))
  }

  text
}

// Each line has a bar and no control characters, so that a bulletin can't pass for part of the
// page, or erase any of it.
fn quoted(words: Str) -> Text {
  words.lines()
    .map(line => "  | {printf.replace_control_chars(line.replace("\t", " "))}\n")
    .join("")
}

fn location(area: Area) -> Text {
  match area {
    :point(position) => "  Point: {position}\n"
    :polygon(corners) => {
      rows = corners.chunks(3).map(row => row.map(corner => "{corner}").join(", "))
      "  Area:  {rows.join(",\n         ")}\n"
    }
  }
}
