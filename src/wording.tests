import ./advice { Inquiry }
import ./helpers { board_at_noon }

fn advice_for_second_guest(lines: Str) -> (Text, Text) {
  noon =
    board_at_noon("room 1: a; room 2: b; room 3: c; connect 2 3; attendant Ana: 1 2 3; {lines}", "")
  var inquiry = Inquiry(1)
  while not inquiry.is_over() { inquiry.step(noon.forecast) }
  found = inquiry.best else panic("there's no suggestion")
  (suggestion(noon, 1, found), side_effects(noon, 1, found))
}

test "a suggestion says who does what, and what it costs others" {
  guests = "guest 12:40 Kim: a; guest 12:40 Lees: b + c"
  expect advice_for_second_guest(guests)
    == (
      "Ana cleans 2 and 3 before 1 → 30 min, delays 1 other",
      "With the change: Kim no wait → 60 min.",
    )
  expect advice_for_second_guest("attendant Bo:; attendant Cy:; {guests}")
    == ("Bo takes 2 next; Cy takes 3 next → no wait", "The change affects nobody else's wait.")
}

expect summary(board_at_noon("", "")) == "No waits"

expect summary(
  board_at_noon("room 1:; attendant Ana: 1; guest 12:00 A: any; guest 13:00 B: any", "")
) == "1 with no room · 1 wait, 40 min in all"
