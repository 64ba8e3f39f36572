import ./log_wording { line, undo_line }
import ./plan_file

fn two_rooms() -> Plan {
  plan_file.parse("day 2027-01-08\nroom 10:\nroom 101:\nattendant Ana B:\nguest 13:00 Ms Lee: any")
}

fn events(text: Str) -> List<Event> {
  parse(two_rooms(), text).records.map(record => record.entry.event)
}

test "each kind of line is written as it was read" {
  text = each("2027-01-08 09:05 ", "2027-01-09 00:30 ", "9999-12-31 23:59 ") + each(
    "departed 10",
    "vacated 10",
    "leaving 10 at 14:00",
    "leaving 101 at 00:30+1",
    "started 10",
    "started 101 Ana B",
    "inspected 101",
    "failed 10",
    "arrived Ms Lee",
    "checked-in 10+101 Ms Lee",
    "checked-in 10 A walk-in",
    "checked-in 10+999 Ms Lee",
    "checked-in 10",
    "moved 10 before 101 + 101 to Ana B",
    "break Ana B",
    "back Ana B",
    "off Ana B",
    "off Ana B at 17:30",
    "off Ana B at 00:30+1",
  )
  expect parse(two_rooms(), text + "\n").records.map(record => line(two_rooms(), record.entry))
    == [text]
}

test "lines are put in order of time, and those of one minute keep their order" {
  log = "2027-01-08 12:00 inspected 10\n2027-01-08 12:00 failed 10\n2027-01-08 9:00 departed 10\n"
  expect events(log) == [:departed(0), :inspected(0), :failed(0)]
}

test "an undo strikes out one line" {
  passed = "2027-01-08 12:00 inspected 10\n"
  expect events(passed + "2027-01-08 12:00 failed 10\n" + passed + undo_line(passed))
    == [:inspected(0), :failed(0)]
}

test "half a line doesn't pass the wrong room" {
  expect events("2027-01-08 12:00 inspected 10" + each("", " [cut off]\n")) == [:hold([0])]
}

test "a bad line is set aside with its reason, and the rest are read" {
  (text, reason) = each(
    ("12:00 departed 10", "it doesn't begin with a date and a time"),
    ("2027-01-07 12:00 inspected 10", "it's from before the plan's day"),
    ("2027-01-08 12:00 departed 11", "the plan has no room 11"),
    ("2027-01-08 12:00 started 10 Bo", "the plan has no attendant Bo"),
    ("2027-01-08 12:00 break Bo", "the plan has no attendant Bo"),
    ("2027-01-08 12:00 off Bo at 17:30", "the plan has no attendant Bo"),
    ("2027-01-08 12:00 off Ana B at five", "`five` isn't a time such as 17:30"),
    ("2027-01-08 12:00 arrived Bo", "Bo isn't expected"),
    ("2027-01-08 12:00", "it isn't an event that the board knows"),
    ("2027-01-08 12:00 moved +", "expected `moved 204 before 201` or `moved 204 to Maria`"),
    ("undo 2027-01-08 12:00 departed 10", "there's no such line to undo"),
  )
  journal = parse(two_rooms(), "# a comment\n{text}\n2027-01-08 12:00 departed 10\r\n")
  expect journal.skipped == [Warning { line_number: 2, text, reason }]
  expect journal.records.map(record => (record.line_number, record.entry.event))
    == if text.ends_with("started 10 Bo") {
      [(2, Event.hold([0])), (3, Event.departed(0))]
    } else {
      [(3, Event.departed(0))]
    }
}

test "a guest's name may begin with a +" {
  plan = plan_file.parse("day 2027-01-08\nroom 1:\nguest 13:00 +1 for Lee: any")
  expect parse_entry(plan, "2027-01-08 12:00 checked-in 1 +1 for Lee").event
    == :checked_in(CheckIn { rooms: [0], name: "+1 for Lee", party: 0 })
}

test "an attendant's name may have the word at in it" {
  plan = plan_file.parse("day 2027-01-08\nattendant Pat:\nattendant Pat at Annex:")
  expect parse_entry(plan, "2027-01-08 12:00 off Pat at Annex").event == :off(1, none)
  expect parse_entry(plan, "2027-01-08 12:00 off Pat at Annex at 13:00").event == :off(1, 780)
}

test "only an undo of the same rooms strikes out a check-in" {
  taken = "2027-01-08 12:00 checked-in 10+999 Bo\n"
  expect events(taken + undo_line(taken)).is_empty()
  expect events(taken + undo_line(taken.replace("+999", each("", "+998")))).size == 1
}

test "no line makes the reader panic" (text: Text) {
  keyword = each("", "moved ", "checked-in ", "off ", "leaving ", "leaving 10 at ")
  _ = events("{each("", "2027-01-08 12:00 ")}{keyword}{text}\n")
}
