import ./samples { cancel, word }

const buoy = `"number":"SG-1/27","text":"Buoy unlit","area":{"point":"01-10N 103-45E"}`

fn refusal(line: Str) -> Text {
  _ = parse(line) catch e { return e.reason }
  "accepted"
}

test "each kind of bulletin is read" {
  expect parse("\{\"action\":\"announce\",{buoy}}") == word("SG-1/27", 0, "Buoy unlit")
  expect parse("\{{buoy},\"action\":\"amend\",\"revision\":2}") == word("SG-1/27", 2, "Buoy unlit")
  expect parse(`{"action":"cancel","number":"sg-01/27"}`) == cancel("SG-1/27")
}

test "a refusal says what's wrong" {
  expect refusal("\{\"action\":\"amend\",\"revision\":0,{buoy}}")
    == `"revision": must be at least 1`
  expect refusal("\{\"action\":\"announce\",\"radius\":2,{buoy}}")
    == "the name at column 22 isn't allowed here"
  expect refusal(`{"action":"cancel","number":"12"}`)
    == `"number": must be a warning number, such as SG-12/27`

  announce = `{"action":"announce","number":"SG-1/27",`
  expect refusal(announce + `"text":" ","area":{"point":"0-00N 0-00E"}}`)
    == `"text": can't be blank`
  expect refusal(announce + `"text":"Wreck","area":{"polygon":[]}}`)
    == `"area.polygon": must have at least 3 corners`
}

test "an amendment has to give its revision" {
  expect parse("\{\"action\":\"amend\",{buoy}}") fails Refusal { .. }
}

test "a bulletin that's cut short is refused" {
  line = "\{\"action\":\"announce\",{buoy}}"
  expect parse(line[..each(0..line.size)]) fails Refusal { .. }
}
