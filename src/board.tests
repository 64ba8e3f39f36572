import ./helpers { at, board_at_noon, hotel, log_text }
import ./plain_days { Day }

test "a late checkout counts at once, even with its two times swapped" {
  board = board_at_noon("room 11:; room A-2:", "10:00 inspected A-2; 14:00 leaving A-2 at 11:30")
  expect board.house().rooms[1] == :occupied(at("11:30")) and board.skipped.is_empty()
}

test "a failure with tomorrow's date isn't taken for a day-long cleaning" {
  plan = hotel("room 1:; attendant Ana: 1; guest 12:00 Lee: any")
  log = log_text("11:30 started 1") + "2027-06-02 11:55 failed 1\n"
  expect Board(plan, log_file.parse(plan, log), at("12:00")).forecast.waits == [25]
}

test "no line that's dated later than now changes the pace" (seed: Int) {
  (plan, log) = (hotel(plain_days.plan), Day(seed).log)
  before = Board(plan, log_file.parse(plan, log), at("12:00"))
  for event in [
    "departed", "vacated", "started", "inspected", "failed", "checked-in", "leaving", "unreadable",
  ] {
    rest = if event == "leaving" { " at 20:00" } else { "" }
    later = List.filled_by(6, room => log_text("19:00 {event} {room + 1}{rest}")).join("")
    after = Board(plan, log_file.parse(plan, log + later), at("12:00"))
    expect after.forecast.situation.pace == before.forecast.situation.pace
  }
}

test "a break is skipped during a logged one, and only then" {
  noon = board_at_noon(
    "attendant Ana:; break Ana: 11:00 to 11:30",
    "11:10 break Ana; 11:39 break Ana; 11:40 break Ana; 11:45 back Ana; 11:45 back Ana",
  )
  expect noon.skipped.map(line => "{line.line_number}: {line.reason}")
    == ["2: that attendant is already on a logged break"]
}
