// The hours of the UTC clock, each of which has one log on each host.
import time

// It's written as 2027-03-01T09.
pub data Hour { date: time.Date, of_day: time.Hour }

pub Hour is Ordered

pub Hour is Shown {
  fn text(self) -> Text { "{@date}T{@of_day.zero_pad(2)}" }
}

pub Hour is FromText {
  misfit = "must be an hour such as 2027-03-01T09"

  fn read(text: Str) -> Hour? {
    (date, some(digits)) = text.cut('T') else return none
    if digits.size != 2 { return none }
    Hour { date: try time.Date.parse(date), of_day: try time.Hour.of(try digits.parse_digits(10)) }
  }
}

// Returns the UTC hour of a time that's written as in RFC 3339.
pub fn Hour.of_time(text: Str) -> Hour? {
  // The library also takes offsets such as -05 and -0500, and reads a leap second as the next one.
  has_full_offset = text.upper_ascii().ends_with("Z") or text.get(text.size - 3) == ':'
  if not has_full_offset { return none }
  parsed = try time.parse(text)
  moment = if text.contains(":60") { parsed - 1s } else { parsed }
  Hour { date: time.date(moment), of_day: time.time_of_day(moment).hour }
}

// Claims and periods give a time as the number of hours since 1970 began.
pub spec fn midnight(date: time.Date) -> Int { time.epoch_day(date) * 24 }

pub fn Hour.number(self) -> Int {
  claim result == midnight(@date) + @of_day

  @date.day_number() * 24 + @of_day
}

pub const earliest = Hour { date: time.Date { year: 0, month: 1, day: 1 }, of_day: 0 }

pub fn Hour.from_number(number: Int) -> Hour {
  claim result.number() == number

  Hour { date: time.Date.from_day_number(number.floor_div(24)), of_day: number.floor_mod(24) }
}

pub fn Hour.start(self) -> Moment {
  claim result.micros() == @number() * 3_600_000_000

  @date.start_of_day() + 1h * @of_day
}

pub fn Hour.end(self) -> Moment {
  claim result.micros() == (@number() + 1) * 3_600_000_000

  @start() + 1h
}

// Windows are laid end to end from Monday, 1970-01-05, so that one of a week begins on a Monday.
const first_monday = 4

// The first hour of the counting window that `hour` is in.
pub spec fn window_start(hour: Int, window_hours: Int) -> Int {
  opaque

  require window_hours > 0
  claim result <= hour < result + window_hours

  monday = midnight(time.Date { year: 1970, month: 1, day: 5 })
  monday + (hour - monday).floor_div(window_hours) * window_hours
}

// Windows don't overlap.
pub proof fn windows_are_apart(earlier: Int, later: Int, window_hours: Int) {
  require window_hours > 0, earlier <= later

  about window_start(earlier, window_hours), window_start(later, window_hours)

  spec start = window_start(earlier, window_hours)
  claim if later < start + window_hours {
    window_start(later, window_hours) == start
  } else {
    window_start(later, window_hours) >= start + window_hours
  }
}

// Returns how many hours of its counting window come before this one.
pub fn Hour.place_in_window(self, window_hours: Int) -> Int {
  require window_hours > 0
  claim result == @number() - window_start(@number(), window_hours)

  (@number() - first_monday * 24).floor_mod(window_hours)
}

test "an hour has just one spelling" {
  expect Hour.read("2027-03-01T09").map(hour => "{hour}") == "2027-03-01T09"
  expect Hour.read(each("2027-03-01T9", "2027-03-01T24", "2027-02-30T00", "2027-03-01", "")) is none
}

test "a time is in its hour of the UTC clock" {
  for (written, hour) in [
    ("2026-12-01T05:30:00-05:00", "2026-12-01T10"),
    ("2026-12-01T05:29:59+05:30", "2026-11-30T23"),
    ("2026-12-01 12:59:59.9999999999z", "2026-12-01T12"),
    ("2016-12-31T23:59:60Z", "2016-12-31T23"),
    ("1969-12-31T23:59:59.9999Z", "1969-12-31T23"),
  ] {
    expect Hour.of_time(written).map(found => "{found}") == hour
  }
}
