// What the tests of several modules share.
import time
import ./advice { Inquiry, Suggestion }
import ./board { Board }
import ./demand { Turn }
import ./forecast { Forecast }
import ./log_file
import ./minutes { Minute }
import ./plan { Plan }
import ./plan_file

pub fn at(clock: Str) -> Minute { minutes.parse(clock) else panic("not a time") }

// Tests put a semicolon between lines, and leave out the date. It has to be later than the one that
// the simulated clock starts on.
pub fn plan_text(lines: Str) -> Text { "day 2027-06-01\n{lines.replace(";", "\n")}\n" }

pub fn log_text(lines: Str) -> Text {
  lines.split(';')
    .filter(line => not line.is_blank())
    .map(line => "2027-06-01 {line.trim()}\n")
    .join("")
}

// How far the simulated clock has to move to reach noon on that date.
pub fn time_until_noon() -> Duration {
  (time.parse("2027-06-01T12:00:00Z") else panic("a time")) - Clock.now()
}

pub fn hotel(lines: Str) -> Plan { plan_file.parse(plan_text(lines)) }

pub fn at_noon(plan: Plan, log: Str) -> Forecast {
  journal = log_file.parse(plan, log_text(log))
  noon = Forecast(plan, journal.records.map(record => record.entry), at("12:00"))
  expect journal.skipped.is_empty() and noon.refusals.all(refusal => refusal is none)
  noon
}

pub fn board_at_noon(lines: Str, log: Str) -> Board {
  plan = hotel(lines)
  Board(plan, log_file.parse(plan, log_text(log)), at("12:00"))
}

// Runs an inquiry to its end.
pub fn suggest(forecast: Forecast, turn: Turn) -> Suggestion? {
  var inquiry = Inquiry(turn)
  while not inquiry.is_over() { inquiry.step(forecast) }
  inquiry.best
}
