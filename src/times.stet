// Times as bulletins and --now write them, to the minute and in UTC: 2027-01-20T16:00Z.
import time

pub type Time { pub readonly moment: Moment }

pub Time is Shown {
  fn text(self) -> Text { "{time.date(@moment)}T{hour_and_minute(@moment)}Z" }
}

pub Time is FromText {
  misfit = "must be a real time in the years 2000 to 2099, written as 2027-01-20T16:00Z"

  fn read(text: Str) -> Time? {
    (day, some(clock)) = text.cut('T') else return none
    (hour, some(minute)) = (try clock.strip_suffix("Z")).cut(':') else return none
    date = try time.Date.parse(day)
    if not (2000 <= date.year <= 2099) or hour.size != 2 or minute.size != 2 { return none }
    time_of_day = try time.TimeOfDay.of(try hour.parse_digits(10), try minute.parse_digits(10), 0)
    Time { moment: date.at(time_of_day) }
  }
}

// As a page has it: 2027-01-20 16:00 UTC.
pub fn printed(moment: Moment) -> Text { "{time.date(moment)} {hour_and_minute(moment)} UTC" }

fn hour_and_minute(moment: Moment) -> Text {
  clock = time.time_of_day(moment)
  "{clock.hour.zero_pad(2)}:{clock.minute.zero_pad(2)}"
}
