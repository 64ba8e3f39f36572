import ./helpers { board_at_noon, suggest }

fn advice_for_second_guest(lines: Str) -> (Text, Text) {
  noon =
    board_at_noon("room 1: a; room 2: b; room 3: c; connect 2 3; attendant Ana: 1 2 3; {lines}", "")
  found = suggest(noon.forecast, 1) else panic("there's no suggestion")
  (suggestion(noon, 1, found), side_effects(noon, 1, found))
}

test "a suggestion says who does what, and what it costs others" {
  guests = "guest 12:40 Kim: a; guest 12:40 Lees: b + c"
  expect advice_for_second_guest(guests)
    == (
      "Ana cleans 2 and 3 before 1 → 30 min, delays 1 other",
      "With the change: Kim no wait → 60 min.",
    )
  expect advice_for_second_guest("attendant Bo:; attendant Cy:; {guests}")
    == ("Bo takes 2 next; Cy takes 3 next → no wait", "The change affects nobody else's wait.")
}

expect summary(board_at_noon("", "")) == "No waits"

expect summary(
  board_at_noon("room 1:; attendant Ana: 1; guest 12:00 A: any; guest 13:00 B: any", "")
) == "1 with no room · 1 wait, 40 min in all"

// Returns what page 3 says at noon of Ana's hours, and of where she is.
fn anas_day(lines: Str, log: Str) -> (Text, Text) {
  day = board_at_noon("attendant Ana:; {lines}", log).house().hours[0]
  (working_hours(day) else "", whereabouts(day.whereabouts(720)))
}

test "an attendant's hours are given as they now stand" {
  expect anas_day("", "11:00 break Ana; 11:00 back Ana") == ("", "")
  expect anas_day("", "11:00 off Ana at 12:01") == ("shift until 12:01", "")
  expect anas_day("", "11:50 break Ana; 12:00 off Ana")
    == ("shift until 12:00 · break 11:50 to 12:05", "gone")
  expect anas_day("break Ana: 15:00 to 15:10; break Ana: 12:30 to 13:00", "12:00 break Ana")
    == ("all day · break 12:00 to 12:30 · break 15:00 to 15:10", "on a break")

  late = "shift Ana: 12:01 to 01:00+1"
  expect anas_day(late, "") == ("shift 12:01 to 01:00+1", "not in yet")
  expect anas_day(late, "11:00 off Ana") == ("shift from 12:01 called off", "gone")
}

// Returns the suggestion for whoever is served first.
fn advice_for_first_guest(lines: Str) -> Text {
  noon = board_at_noon(lines, "")
  suggestion(noon, 0, suggest(noon.forecast, 0) else panic("there's no suggestion"))
}

test "a guest who loses their room isn't called delayed" {
  rooms = "room 1: a; room 2: b; connect 1 2; attendant Ana: 1"
  expect advice_for_first_guest("{rooms}; guest 14:00 F: a + b; guest 15:00 Kim: a")
    == "Ana takes 2 last → no wait, leaves 1 guest with no room"
}
