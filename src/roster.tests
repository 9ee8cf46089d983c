import ./samples { roster_json }

// Returns why the sample roster is refused after this edit.
fn refusal(from: Str, to: Str) -> Text {
  _ = parse(roster_json.replace(from, to)) catch e { return e.reason }
  "accepted"
}

test "each officer has their own sectors" {
  roster = parse(roster_json)
  expect roster.sectors_of("lim")?.map(sector => sector.name) == ["east"]
  expect roster.sectors_of("nair") == roster.all_sectors()
  expect roster.sectors_of("Lim") is none
}

test "a roster that would hide warnings is refused" {
  expect refusal(`["west"]`, "[]") == "officer tan has no sector"
  expect refusal(`["west"]`, `["wset"]`) == "officer tan has the unknown sector wset"
  expect refusal(`"01-00N 103-40E", "01-00N 103-50E"`, `"01-00N 103-50E", "01-00N 103-40E"`)
    == "sector west crosses itself: list its corners in order around it"
}

test "a name that's repeated, blank or broken over lines is refused" {
  expect refusal(`"lim"`, each(`"tan"`, `""`, `"lim "`, `"l\nim"`)) != "accepted"
}
