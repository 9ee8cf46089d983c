// How a warning is printed, and the other pieces that pages share.
part of pages

fn entry(number: Number, version: Version, sectors: [Sector], is_early: Bool) -> Text {
  claim result.starts_with("{number}") and result.ends_with(wordings(version))

  touched = sectors.filter(sector => version.touches(sector.area))
  place = if touched.is_empty() { "outside the sectors" } else { "in {names(touched)}" }
  revision = if version.revision == 0 { "" } else { ", revision {version.revision}" }
  mark = if is_early { ", not yet started" } else { "" }
  "{number}{revision}, {place}{mark}\n{wordings(version)}"
}

fn wordings(version: Version) -> Text {
  claim every wording in version.wordings { result.contains(described(wording)) }

  count = version.wordings.size
  var text = ""
  for at, wording in version.wordings {
    if count > 1 { text.add("  CONFLICTING WORDING {at + 1} of {count}:\n") }
    text.add(described(wording))
  }

  text
}

fn described(wording: Wording) -> Text {
  var text = quoted(wording.text) + location(wording.area)
  if wording.from is some(from) { text.add("  From:  {times.printed(from.moment)}\n") }
  if wording.until is some(until) { text.add("  Until: {times.printed(until.moment)}\n") }
  text
}

fn location(area: Area) -> Text {
  match area {
    :point(position) => "  Point: {position}\n"
    :polygon(corners) => {
      rows = corners.chunks(3).map(row => row.map(corner => "{corner}").join(", "))
      "  Area:  {rows.join(",\n         ")}\n"
    }
  }
}

// Each line has a bar and no control characters, so that a bulletin can't pass for part of the
// page, or erase any of it.
fn quoted(words: Str) -> Text {
  words.lines()
    .map(line => "  | {printf.replace_control_chars(line.replace("\t", " "))}\n")
    .join("")
}

fn indented(text: Str) -> Text { text.lines().map(line => "  {line}\n").join("") }

fn listed(numbers: [Number]) -> Text { numbers.sorted().map(number => "{number}").join(", ") }

fn names(sectors: [Sector]) -> Text { sectors.map(sector => sector.name).join(", ") }
