test "a position is read exactly" {
  expect Position.read("01-12.34N 103-45.6E") == Position { north: 723_400, east: 62_256_000 }
  expect Position.read("0-00.0001S 0-30W") == Position { north: -1, east: -300_000 }
  expect Position.read("90-00S 180-00E") == Position { north: -90 * degree, east: 180 * degree }
}

test "a position prints with at least two decimal places" {
  expect "{Position { north: 720_000, east: -1 }}" == "01-12.00N 000-00.0001W"
}

test "a printed position reads back" (position: Position) {
  expect Position.read("{position}") == position
}

test "a malformed or impossible position is refused" {
  text = each(
    "",
    "1.2 103.8",
    "103-45E 01-12N",
    "01-12N",
    "01-12 103-45",
    "01-60N 103-45E",
    "01-2N 103-45E",
    "01-12.N 103-45E",
    "01-12.00001N 103-45E",
    "-01-12N 103-45E",
    "90-00.01N 103-45E",
    "01-12N 180-00.01E",
    "999999999999999-00N 103-45E",
  )
  expect Position.read(text) is none
}
