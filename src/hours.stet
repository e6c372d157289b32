// The hours of the UTC clock, each of which has one log on each host.
import time

// It's written as 2027-03-01T09.
pub data Hour { date: time.Date, of_day: time.Hour }

pub Hour is Ordered

pub Hour is Shown {
  fn text(self) -> Text { "{@date}T{@of_day.zero_pad(2)}" }
}

pub Hour is FromText {
  misfit = "must be an hour such as 2027-03-01T09"

  fn read(text: Str) -> Hour? {
    (date, some(digits)) = text.cut('T') else return none
    if digits.size != 2 { return none }
    Hour { date: try time.Date.parse(date), of_day: try time.Hour.of(try digits.parse_digits(10)) }
  }
}

pub fn Hour.start(self) -> Moment { @date.start_of_day() + 1h * @of_day }

pub fn Hour.end(self) -> Moment { @start() + 1h }

// Windows are laid end to end from Monday, 1970-01-05, so that one of a week begins on a Monday.
const first_monday = 4

// Returns how many hours of its counting window come before this one.
pub fn Hour.place_in_window(self, window_hours: Int) -> Int {
  require window_hours > 0

  ((@date.day_number() - first_monday) * 24 + @of_day).floor_mod(window_hours)
}

test "an hour has just one spelling" {
  expect Hour.read("2027-03-01T09").map(hour => "{hour}") == "2027-03-01T09"
  expect Hour.read(each("2027-03-01T9", "2027-03-01T24", "2027-02-30T00", "2027-03-01", "")) is none
}
