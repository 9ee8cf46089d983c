import ./bulletin_lines { Field, cancel_line, object, polygon_of, warning_line }
import ./geometry { Corners }
import ./positions { Position, degree }
import ./samples { cancel, number, position, word }

const buoy = `"number":"SG-1/27","text":"Buoy unlit","area":{"point":"01-10N 103-45E"}`

fn refusal(line: Str) -> Text {
  _ = parse(line) catch e { return e.reason }
  "accepted"
}

test "each kind of bulletin is read" {
  expect parse("\{\"action\":\"announce\",{buoy}}") == [word("SG-1/27", 0, "Buoy unlit")]
  expect parse("\{{buoy},\"action\":\"amend\",\"revision\":2}")
    == [word("SG-1/27", 2, "Buoy unlit")]
  expect parse(`{"action":"cancel","number":"sg-01/27"}`) == [cancel("SG-1/27")]
}

test "a refusal says what's wrong" {
  expect refusal("\{\"action\":\"amend\",\"revision\":0,{buoy}}")
    == `"revision": must be at least 1`
  expect refusal("\{\"action\":\"announce\",\"radius\":2,{buoy}}") == `"radius": isn't allowed here`
  expect refusal(cancel_line("12")) == `"number": must be a warning number, such as SG-12/27`
  expect refusal(warning_line("SG-1/27", 0, " ")) == `"text": can't be blank`
  expect refusal(warning_line("SG-1/27", 0, "Wreck", `{"polygon":[]}`))
    == `"area.polygon": must have at least 3 corners`
}

// The fields of a good line of each kind, with all that it may have.
fn good_fields() -> List<Field> {
  wording: List<Field> = [
    ("number", `"SG-2/27"`),
    ("text", `"Wreck"`),
    ("area", `{"point":"01-10N 103-45E"}`),
    ("from", `"2027-01-20T16:00Z"`),
    ("until", `"2027-01-21T16:00Z"`),
  ]
  match each(0..3) {
    0 => wording + [("replaces", `"SG-1/27"`), ("action", `"announce"`)]
    1 => [("action", `"amend"`), ("revision", "1")] + wording
    else => [("action", `"cancel"`), ("number", `"SG-2/27"`)]
  }
}

// The name goes in each place of each kind of line, which may have other faults too.
fn expect_named(name: Str, value: Str) {
  var fields = good_fields()
  if name == "replaces" or fields.any(((known, _)) => known == name) { return }
  number_at = fields.find_where(((known, _)) => known == "number") else panic("it has one")
  fault = each(0..4)
  if fault == 1 { fields[number_at].1 = `"SG-2"` }
  if fault == 2 { _ = fields.remove(number_at) }
  fields.insert(each(0..=fields.size), (name, value))
  if fault == 3 { fields.append([("depth", "9"), (name, value)]) }
  expect refusal(object(fields)) == "{json.quote(name)}: isn't allowed here"
}

test "the first unknown field is named, whatever it's called" (name: Text) {
  expect_named(name, "2")
}

test "a field of another kind of line, or a near miss, is named too" {
  name = each("revision", "text", "area", "from", "until", "txt", "Number", "point", "", "a.b\n\"")
  expect_named(name, each("null", `{"a":1,"b":2}`, `"\ud800"`, "[".repeat(200) + "]".repeat(200)))
}

table AreaField | value: Str {
  point         | `"01-10N 103-45E"`
  polygon       | `["01-10N 103-45E","01-11N 103-45E","01-11N 103-46E"]`
  radius        | "2"
}

type CrowdedArea = List<AreaField> where 2 <= it.size <= 4

test "an area with several fields is refused for that" (crowded: CrowdedArea) {
  var fields = good_fields()
  at = fields.find_where(((name, _)) => name == "area") else return
  fields[at].1 = object(crowded.map(field => (Text(field.name), Text(field.value))))
  expect refusal(object(fields)) == `"area": must have just a point or just a polygon`
}

test "a field that a line may have is never called unknown" {
  var fields = good_fields()
  expect refusal(object(fields)) == "accepted"
  at = each(0..fields.size)
  fields[at].1 = "true"
  reason = refusal(object(fields))
  expect reason.starts_with("\"{fields[at].0}\": ") and not reason.contains("allowed")
}

test "a line with two actions isn't judged by either one's fields" {
  expect refusal("\{\"action\":\"announce\",{buoy},\"action\":\"cancel\"}")
    .ends_with("appears twice")
}

test "an amendment has to give its revision" {
  expect parse("\{\"action\":\"amend\",{buoy}}") fails Refusal { .. }
}

test "a bulletin that's cut short is refused" {
  line = "\{\"action\":\"announce\",{buoy}}"
  expect parse(line[..each(0..line.size)]) fails Refusal { .. }
}

fn times_of(line: Str) -> (Text?, Text?) {
  :word(_, wording) = parse(line)[0].action else panic("it has words")
  (wording.from.map(from => "{from}"), wording.until.map(until => "{until}"))
}

test "a wording may have a start, an end or both" {
  (from, until) = ("2027-01-20T16:00Z", "2027-01-20T16:01Z")
  revision = each(0, 1)
  expect times_of(warning_line("SG-1/27", revision, "Works", from: from)) == (from, none)
  expect times_of(warning_line("SG-1/27", revision, "Works", until: until)) == (none, until)
  end_first: List<Field> = [("until", json.quote(until)), ("from", json.quote(from))]
  expect times_of(warning_line("SG-1/27", revision, "Works", extra: end_first)) == (from, until)
}

test "a time that can't be read is refused by its field's name" {
  (revision, name) = (each(0, 1), each("from", "until"))
  value = each(`"2027-01-20T16:00"`, `"2027-02-30T16:00Z"`, `""`, "2027", "true", "[]")
  expect refusal(warning_line("SG-1/27", revision, "Works", extra: [(name, value)]))
    .starts_with("\"{name}\": must be ")
  expect refusal(warning_line("SG-1/27", revision, "Works", extra: [(name, "null")]))
    == "\"{name}\": is null"
}

test "an end that isn't after the start is refused" {
  until = each("2027-01-20T16:00Z", "2027-01-20T15:59Z", "2026-12-31T23:00Z")
  line = warning_line("SG-1/27", each(0, 1), "Works", from: "2027-01-20T16:00Z", until: until)
  expect refusal(line) == `"until": must be after the warning's start`
}

test "a cancellation can't be put off to a later time" {
  expect parse(`{"action":"cancel","number":"SG-1/27","from":"2027-01-20T16:00Z"}`) fails Refusal {
    ..,
  }
}

test "an announcement that replaces a warning is followed by its cancellation" {
  expect parse(warning_line("SG-1/27", 0, "Buoy unlit", replaces: "my-07/26")) == [
    word("SG-1/27", 0, "Buoy unlit"),
    Bulletin { number: number("MY-7/26"), action: :cancel(number("SG-1/27")) },
  ]
}

test "a replaced number that's malformed, or the warning's own, is refused by its field's name" {
  malformed = each(`"SG-2"`, `"SG-2..3/27"`, `"SG-0/27"`, `""`, "2", `["SG-2/27"]`)
  expect refusal(warning_line("SG-1/27", 0, "Wreck", extra: [("replaces", malformed)]))
    .starts_with(`"replaces": must be `)
  expect refusal(warning_line("SG-1/27", 0, "Wreck", extra: [("replaces", "null")]))
    == `"replaces": is null`
  expect refusal(warning_line("SG-1/27", 0, "Wreck", replaces: each("SG-1/27", "sg-01/27")))
    == `"replaces": can't be the warning's own number`
}

// In the order of their issue.
const serials_and_years: List<Text> = ["9/00", "2/26", "10/26", "1/27", "9/27", "10/27", "1/99"]

test "an announcement may replace any other number but a later one of its own series" {
  (own, named) = (each(0..serials_and_years.size), each(0..serials_and_years.size))
  (series, is_own_series) =
    each(("SG", true), ("sg", true), ("MY", false), ("SG-X", false), ("TH", false))
  replaces = "{series}-{serials_and_years[named]}"
  line = warning_line("SG-{serials_and_years[own]}", 0, "Wreck", replaces: replaces)
  expect refusal(line)
    == if not is_own_series or named < own {
      "accepted"
    } else if named == own {
      `"replaces": can't be the warning's own number`
    } else {
      `"replaces": can't be a later number in the same series`
    }
}

test "only an announcement can replace a warning" {
  fields = each(`"amend","revision":1,` + buoy, `"cancel","number":"SG-1/27"`)
  expect refusal("\{\"replaces\":\"SG-2/27\",\"action\":{fields}}")
    == `"replaces": is only allowed in an announcement`
  expect refusal("\{\"replaces\":null,\"action\":{fields}}") == `"replaces": is null`
}

test "a line with bad times and a bad replaces is refused for one of them, by its kind" {
  (revision, reason) = each(
    (0, `"until": must be after the warning's start`),
    (1, `"replaces": is only allowed in an announcement`),
  )
  time = "2027-01-20T16:00Z"
  line = warning_line("SG-1/27", revision, "Works", from: time, until: time, replaces: "SG-1/27")
  expect refusal(line) == reason
}

// The two spellings of the 180th meridian, its neighbors, and some others.
table Meridian | east: Int {
  west_180     | -180
  west_179     | -179
  west_90      | -90
  prime        | 0
  east_104     | 104
  east_179     | 179
  east_180     | 180
}

type Parallel = Int where -90 <= it <= 90
type Drawing = List<(Meridian, Parallel)> where 3 <= it.size <= 6

test "a box that's taken in covers some water between its sides" {
  (west, east) = (each(Meridian.all).east, each(Meridian.all).east)
  if west == east { return }
  corners = [position(west, -60), position(east, -60), position(east, 60), position(west, 60)]
  start = each(0..4)
  area = polygon_of(corners[start..] + corners[..start])
  found = parse(warning_line("SG-1/27", each(0, 1), "Works", area)) catch _ { return }
  :word(_, wording) = found[0].action else panic("it has words")
  spots = List.filled_by(360, at => Position { north: 0, east: (at - 180) * degree + degree / 2 })
  expect spots.any(spot => wording.area.touches(:point(spot)))
}

test "a polygon is refused just if its way round the world is unclear, or it crosses itself" (
  drawing: Drawing,
) {
  corners = drawing.map(((meridian, north)) => position(meridian.east, north))
  var is_unclear = Corners.of(corners) is none
  for at, (meridian, _) in drawing {
    ends = (meridian, drawing[(at + 1) % drawing.size].0)
    if ends is (:west_180, :east_180) | (:east_180, :west_180) { is_unclear = true }
  }

  verdict = refusal(warning_line("SG-1/27", each(0, 1), "Works", polygon_of(corners)))
  if is_unclear {
    expect verdict.contains("180")
  } else if Area.polygon(corners).crosses_itself() {
    expect verdict == `"area": crosses itself: list its corners in order around it`
  } else {
    expect verdict == "accepted"
  }
}
