import ./samples { number }

fn skipped(known: Str) -> Text {
  find(known.words().map(name => number(name))).map(span => "{span}").join(" ")
}

expect skipped("") == ""
expect skipped("SG-2/27 SG-1/27 SG-2/27") == ""
expect skipped("SG-10/27 SG-2/27 SG-4/27") == "SG-1/27 SG-3/27 SG-5..9/27"

test "each series and year is counted by itself" {
  expect skipped("SG-3/27 SG-1/26 SG-2/26 MY-2/27") == "MY-1/27 SG-1..2/27"
}

test "the largest serial makes one span" {
  expect skipped("SG-9223372036854775807/27") == "SG-1..9223372036854775806/27"
}

test "a span reads back, and a malformed one is refused" {
  for text in ["SG-3/27", "NAVAREA-XI-3..17/05"] { expect Span.read(text)?.text() == text }
  expect Span.read(each("SG-7..3/27", "SG-0..3/27", "SG-3../27", "SG-3..7", "SG-3/27..7/27"))
    is none
}
