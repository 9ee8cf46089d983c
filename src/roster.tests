import ./positions { Position, degree }
import ./samples { roster_json }

// Returns why the sample roster is refused after this edit.
fn refusal(from: Str, to: Str) -> Text {
  _ = parse(roster_json.replace(from, to)) catch e { return e.reason }
  "accepted"
}

test "each officer has their own sectors" {
  roster = parse(roster_json)
  expect roster.sectors_of("lim")?.map(sector => sector.name) == ["east"]
  expect roster.sectors_of("nair") == roster.all_sectors()
  expect roster.sectors_of("Lim") is none
}

test "a roster that would hide warnings is refused" {
  expect refusal(`["west"]`, "[]") == "officer tan has no sector"
  expect refusal(`["west"]`, `["wset"]`) == "officer tan has the unknown sector wset"
  expect refusal(`"01-00N 103-40E", "01-00N 103-50E"`, `"01-00N 103-50E", "01-00N 103-40E"`)
    == "sector west crosses itself: list its corners in order around it"
}

test "a name that's repeated, blank or broken over lines is refused" {
  expect refusal(`"lim"`, each(`"tan"`, `""`, `"lim "`, `"l\nim"`)) != "accepted"
}

type GridLine = Int where -2 <= it <= 2
type Drawing = List<(GridLine, GridLine)> where 3 <= it.size <= 8

// Whether a ship that followed the boundary would never move, or would have to reverse its course.
fn has_no_width_somewhere(drawing: Drawing) -> Bool {
  var courses = List<(Int, Int)>()
  for at, (x, y) in drawing {
    next = drawing[(at + 1) % drawing.size]
    (east, north) = (next.0 - x, next.1 - y)
    steps = east.gcd(north)
    if steps > 0 { courses.push((east / steps, north / steps)) }
  }

  for at, (east, north) in courses {
    if courses[(at + 1) % courses.size] == (-east, -north) { return true }
  }

  courses.is_empty()
}

// Lays the drawing out around this longitude. The 180th meridian is east and west by turns.
fn lay_out(drawing: Drawing, middle: Int) -> Corners {
  List.filled_by(drawing.size, at => {
    (x, y) = drawing[at]
    east = if middle + x > 180 - at % 2 { middle + x - 360 } else { middle + x }
    Position { north: y * degree, east: east * degree }
  })
}

fn expect_judged_rightly(drawing: Drawing) {
  for middle in [0, 104, 180] {
    corners = lay_out(drawing, middle)
    verdict = refusal(`"sectors": {`, `"sectors": {"drawn": ` + json.encode(corners) + ",")
    if has_no_width_somewhere(drawing) or Area.polygon(corners).crosses_itself() {
      expect verdict.starts_with("sector drawn ")
    } else {
      expect verdict == "accepted"
    }
  }
}

test "a sector is refused just if it crosses itself or has no width somewhere" (drawing: Drawing) {
  expect_judged_rightly(drawing)
}

test "every sector of four corners on a small grid is judged rightly" {
  for choice in 0..9.pow(4) {
    expect_judged_rightly(List.filled_by(4, at => {
      spot = choice / 9.pow(at) % 9
      (spot % 3 - 1, spot / 3 - 1)
    }))
  }
}
