// Times on the hotel's wall clock.
import time

const per_day = 24 * 60

// Minutes since the midnight that begins the plan's day. Other days fall outside 0 to 1,439.
pub type Minute = Int

// The minutes from `start` up to `end`, which isn't one of them.
pub data Span { start: Minute, end: Minute } where start <= end

pub fn Span.has(self, minute: Minute) -> Bool { @start <= minute < @end }

pub fn Span.overlaps(self, other: Span) -> Bool { @start < other.end and other.start < @end }

pub fn Span.describe(self) -> Text { "{show(@start)} to {show(@end)}" }

// Reads a time such as 9:05 or 13:30. One after midnight is written as 00:30+1.
pub fn parse(text: Str) -> Minute? {
  if text.strip_suffix("+1") is some(tomorrow) { return per_day + try parse_time_of_day(tomorrow) }
  parse_time_of_day(text)
}

pub fn parse_time_of_day(text: Str) -> Int? {
  (hours, some(minutes)) = text.cut(':') else return none
  if hours.size > 2 or minutes.size != 2 { return none }
  hour = try time.Hour.of(try hours.parse_digits(10))
  minute = try time.MinuteOrSecond.of(try minutes.parse_digits(10))
  hour * 60 + minute
}

pub fn show(minute: Minute) -> Text {
  days = days_after_plan(minute)
  if days == 0 { return time_of_day(minute) }
  "{time_of_day(minute)}{if days > 0 { "+" } else { "" }}{days}"
}

pub fn days_after_plan(minute: Minute) -> Int { minute.floor_div(per_day) }

// Converts a time on `date` to one that counts from `plan_day`.
pub fn on_date(plan_day: time.Date, date: time.Date, minute: Int) -> Minute {
  time.days_between(plan_day, date) * per_day + minute
}

// Returns the date and the time, as a line of the log begins.
pub fn stamp(plan_day: time.Date, minute: Minute) -> Text {
  date = plan_day.plus_days(days_after_plan(minute)) else panic("the clock shows a real date")
  "{date} {time_of_day(minute)}"
}

fn time_of_day(minute: Minute) -> Text {
  since_midnight = minute.floor_mod(per_day)
  "{(since_midnight / 60).zero_pad(2)}:{(since_midnight % 60).zero_pad(2)}"
}

test "every time today and tomorrow reads back" {
  for minute in 0..2 * per_day { expect parse(show(minute)) == minute }
}

test "what isn't a time is refused" {
  expect parse(each("", "12", "24:00", "12:60", "12:5", "-1:00", ":30", "012:00", "1:00+2")) is none
}

expect parse("9:05") == 545
expect show(1470) == "00:30+1" and show(-1) == "23:59-1"
expect stamp(time.Date { year: 2026, month: 12, day: 31 }, 1470) == "2027-01-01 00:30"
