// Positions as warnings write them, in degrees and minutes: 01-12.34N 103-45.60E.

// Angles are whole ten-thousandths of a minute (about 19 cm), so that geometry on them is exact.
const minute_places = 4
const minute = 10_000
pub const degree = 60 * minute

pub type Latitude = Int where -90 * degree <= it <= 90 * degree
pub type Longitude = Int where -180 * degree <= it <= 180 * degree

pub data Position { north: Latitude, east: Longitude }

pub Position is Shown {
  fn text(self) -> Text {
    north_or_south = if @north < 0 { "S" } else { "N" }
    east_or_west = if @east < 0 { "W" } else { "E" }
    "{angle_text(@north.abs(), 2)}{north_or_south} {angle_text(@east.abs(), 3)}{east_or_west}"
  }
}

pub Position is FromText {
  misfit = "must be a position such as 01-12.34N 103-45.6E, with up to 4 decimal places"

  fn read(text: Str) -> Position? {
    (latitude, some(longitude)) = text.cut(' ') else return none
    Position {
      north: try Latitude.of(try read_signed_angle(latitude, "N", "S")),
      east: try Longitude.of(try read_signed_angle(longitude, "E", "W")),
    }
  }
}

fn angle_text(angle: Int, degree_digits: Size) -> Text {
  var decimals = (angle % minute).zero_pad(minute_places)
  while decimals.size > 2 and decimals.ends_with("0") { _ = decimals.pop() }
  "{(angle / degree).zero_pad(degree_digits)}-{(angle % degree / minute).zero_pad(2)}.{decimals}"
}

fn read_signed_angle(text: Str, positive: Str, negative: Str) -> Int? {
  if text.strip_suffix(positive) is some(angle) { return read_angle(angle) }
  angle = try read_angle(try text.strip_suffix(negative))
  -angle
}

fn read_angle(text: Str) -> Int? {
  (degree_digits, some(rest)) = text.cut('-') else return none
  (minute_digits, fraction) = rest.cut('.')
  decimals = fraction else "0"
  if minute_digits.size != 2 or not (1 <= decimals.size <= minute_places) { return none }

  degrees = try degree_digits.parse_digits(10)
  minutes = try minute_digits.parse_digits(10)
  if degrees > 180 or minutes >= 60 { return none }
  degrees * degree + minutes * minute + try decimals.pad_end(minute_places, '0').parse_digits(10)
}
