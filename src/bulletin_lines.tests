// Builds the lines that tests send. It uses none of the program's code, and doesn't judge what it's
// given, so that a test can send a line that has to be refused.
import json

// A field's name, and its value in JSON.
pub type Field = (Text, Text)

pub fn object(fields: [Field]) -> Text {
  "\{{fields.map(((name, value)) => "{json.quote(name)}:{value}").join(",")}}"
}

pub fn point_at(position: Str) -> Text { object([("point", json.quote(position))]) }

pub fn polygon_of<Corner: json.Json>(corners: List<Corner>) -> Text {
  object([("polygon", json.encode(corners))])
}

// Areas by where they are among the sectors of `samples.roster_json`.
pub const in_west = point_at("01-10N 103-45E")
pub const in_east = point_at("01-10N 103-55E")
pub const far_away = point_at("05-00N 110-00E")

// A time in January 2027, from a day such as 20T16:00.
pub fn january(day: Str) -> Text { "2027-01-{day}Z" }

// A line that announces a warning, or amends it if the revision is above 0.
pub fn warning_line(
  number: Str,
  revision: Int,
  text: Str,
  area: Str = in_west,
  from: Str? = none,
  until: Str? = none,
  replaces: Str? = none,
  extra: [Field] = [],
) -> Text {
  var fields: List<Field> = if revision == 0 {
    [("action", `"announce"`)]
  } else {
    [("action", `"amend"`), ("revision", "{revision}")]
  }

  fields.append([("number", json.quote(number)), ("text", json.quote(text)), ("area", area)])
  if from is some(time) { fields.push(("from", json.quote(time))) }
  if until is some(time) { fields.push(("until", json.quote(time))) }
  if replaces is some(older) { fields.push(("replaces", json.quote(older))) }
  fields.extend(extra)
  object(fields) + "\n"
}

pub fn cancel_line(number: Str) -> Text {
  object([("action", `"cancel"`), ("number", json.quote(number))]) + "\n"
}
