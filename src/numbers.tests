import ./samples { number }

test "a number has one spelling" {
  expect "{number(each("SG-12/07", "sg-12/07", "SG-0012/07"))}" == "SG-12/07"
  expect number("NAVAREA-XI-3/27").sequence == Sequence { series: "NAVAREA-XI", year: 27 }
}

test "a malformed number is refused" {
  text = each(
    "",
    "12/27",
    "-12/27",
    "SG-12",
    "SG-/27",
    "SG-0/27",
    "SG--1/27",
    "SG-+1/27",
    "SG-12/7",
    "SG-12/2027",
    "SG-12/27/1",
    "S G-12/27",
    "1-2/27",
    "SG-99999999999999999999/27",
  )
  expect Number.read(text) is none
}

test "a printed number reads back" (year: Year, serial: Serial) {
  original = Number { sequence: Sequence { series: "AREA-11", year }, serial }
  expect Number.read("{original}") == original
}

test "numbers sort by series, year and serial" {
  expect number("SG-9/27") < number("SG-10/27")
  expect number("SG-10/26") < number("SG-9/27")
  expect number("MY-10/27") < number("SG-9/26")
}
