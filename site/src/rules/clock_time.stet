// What a clock on the wall shows, to the minute. It has no zone, and no daylight saving.
import time { Date, TimeOfDay }

const minutes_per_day = 24 * 60
const weekdays = ["Monday", "Tuesday", "Wednesday", "Thursday", "Friday", "Saturday", "Sunday"]

// Minutes since the start of 1970, within the years that a Date can have.
pub type ClockTime = Int where -719_528 * minutes_per_day <= it < 2_932_897 * minutes_per_day

// Reads what a date field and a time field hold, such as "2027-03-02" and "10:00".
pub fn read_clock_time(date: Str, time_of_day: Str) -> ClockTime? {
  day = try Date.parse(date)
  clock = try TimeOfDay.parse(time_of_day)
  day.day_number() * minutes_per_day + clock.hour * 60 + clock.minute
}

pub fn date_of(at: ClockTime) -> Date { Date.from_day_number(at.floor_div(minutes_per_day)) }

pub fn date_text(at: ClockTime) -> Text {
  date = date_of(at)
  "{weekdays[date.weekday() - 1]} {date.day} {time.month_names[date.month - 1]} {date.year}"
}

// This takes any Int, since a booking on the last day that there is can end after it.
pub fn time_text(at: Int) -> Text {
  minute = at.floor_mod(minutes_per_day)
  "{(minute / 60).zero_pad(2)}:{(minute % 60).zero_pad(2)}"
}

expect read_clock_time("1970-01-02", "01:05") == 1505
expect date_text(-1) == "Wednesday 31 December 1969" and time_text(-1) == "23:59"
expect read_clock_time("2027-02-29", "10:00") is none and read_clock_time("2027-03-02", "") is none

test "a time reads back from its fields" (at: ClockTime) {
  expect read_clock_time("{date_of(at)}", time_text(at)) == at
}
