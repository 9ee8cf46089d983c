test "a time is read as UTC, and printed to the minute" {
  read = Time.read("2027-01-20T16:05Z") else panic("it's well formed")
  expect read.moment == Moment.from_seconds(1_800_461_100)
  expect printed(read.moment + each(0s, 59s)) == "2027-01-20 16:05 UTC"
}

test "the first and last times, and leap days, are written as they were read" {
  text = each("2000-01-01T00:00Z", "2099-12-31T23:59Z", "2000-02-29T12:00Z", "2028-02-29T09:07Z")
  expect Time.read(text) is some(read) and "{read}" == text
}

test "a time that's impossible or out of range is refused" {
  text = each(
    "1999-12-31T23:59Z",
    "2100-01-01T00:00Z",
    "2027-02-29T00:00Z",
    "2027-04-31T00:00Z",
    "2027-13-01T00:00Z",
    "2027-00-01T00:00Z",
    "2027-01-00T00:00Z",
    "2027-01-20T24:00Z",
    "2027-01-20T16:60Z",
  )
  expect Time.read(text) is none
}

test "a time in any other form is refused" {
  text = each(
    "",
    "2027-01-20",
    "2027-01-20T16:00",
    "2027-01-20T16:00:00Z",
    "2027-01-20T16:00+00:00",
    "2027-01-20 16:00 UTC",
    "2027-1-20T16:00Z",
    "2027-01-20T6:00Z",
    "2027-01-20T16:0Z",
    " 2027-01-20T16:00Z",
    "2027-01-20T16:00Z\n",
    "2027-01-20T1600Z",
  )
  expect Time.read(text) is none
}

test "only a digit can stand for a digit, and nothing for the other characters" {
  good = "2027-01-20T16:00Z"
  at = each(0..good.size)
  for byte in 0..128 {
    text = "{good[..at]}{Char(u8(byte))}{good[at + 1..]}"
    if text != good and Time.read(text) is some(read) {
      expect good[at].is_digit() and text[at].is_digit() and "{read}" == text
    }
  }
}
