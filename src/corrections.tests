import ./helpers { hotel, log_text }
import ./log_file

// Returns the rooms that a check-in takes, whether it's for Ms Lee, and any slip in it.
fn check_in(details: Str) -> (List<RoomId>, Bool, Text?) {
  plan = hotel("room 10:; room 101:; guest 13:00 Ms Lee: any")
  [record] = log_file.parse(plan, log_text("12:00 checked-in {details}")).records
    else panic("it was skipped")
  :checked_in(found) = record.entry.event else panic("it isn't a check-in")
  (found.rooms, found.party == 0, slip_in(plan, found))
}

test "a check-in with a slip in it still takes the rooms that it names" {
  expect check_in(each("101+999 Ms Lee", "999+101 Ms Lee"))
    == ([1], true, "the plan has no room 999")
  expect check_in("999 Ms Lee") == ([], true, "the plan has no room 999")
  expect check_in("+ Ms Lee") == ([], true, "it names no room")
  expect check_in("101") == ([1], false, "it names no guest")
  expect check_in("10{each("+", " + ", "+ ", " +", "++")}101 Ms Lee") == ([0, 1], true, none)
  expect check_in("10 Bo + Cy") == ([0], false, none)
}
