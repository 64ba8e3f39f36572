const two_rooms = "day 2027-01-08\nroom 101 out 11:00: King, view\nroom 102:\n"

test "a plan has rooms, doors, lists and guests" {
  plan = parse(
    two_rooms + """
      # The first floor
      connect 101 102
      connect 102 101

      attendant Ana María: 102 101
      attendant Spare:
      guest 13:00 Okafor  family: king + any
      guest 00:30+1 Lee: view
      cleaning 25
      inspection 5
      """
  )
  expect plan.rooms == [
    Room { number: "101", features: ["king", "view"], due_out: 660 },
    Room { number: "102", features: [], due_out: none },
  ]
  expect plan.doors == [(0, 1)]
  expect plan.attendants
    == [Attendant { name: "Ana María", rooms: [1, 0] }, Attendant { name: "Spare", rooms: [] }]
  expect plan.parties.map(party => "{party.name}|{party.expected}|{party.need.describe()}")
    == ["Okafor family|780|king + any", "Lee|1470|view"]
  expect plan.cleaning_minutes == 25 and plan.inspection_minutes == 5
  expect plan.find_attendant("ANA MARÍA") == 0
}

test "a file from Windows is read" {
  expect parse("\u{feff}day 2027-01-08\r\nroom 1: king\r\n").rooms[0].features == ["king"]
}

fn complaint(text: Str) -> Text {
  _ = parse(text) catch mistake { return mistake.message }
  "accepted"
}

test "a mistake is reported with its line" {
  (lines, message) = each(
    ("room 101: twin", "line 4: room 101 is listed twice"),
    ("room 103 out noon: twin", "line 4: `noon` isn't a time such as 13:30"),
    ("room 103:twin", "line 4: `103:twin` can't have + or : in it"),
    ("connect 101 101", "line 4: room 101 can't connect to itself"),
    ("connect 101 103", "line 4: there's no room 103 above this line"),
    ("attendant Ana 101", "line 4: expected `attendant Maria: 101 102`"),
    ("attendant Ana: 101 101", "line 4: room 101 is listed twice"),
    ("attendant Ana: 101\nattendant Bo: 101", "line 5: room 101 is listed twice"),
    ("attendant Ana: 101\nattendant ana: 102", "line 5: ana is listed twice"),
    ("guest 13:00 Lee: any\nguest 14:00 LEE: any", "line 5: LEE is listed twice"),
    ("guest 13:00 Lee: a + b + c", "line 4: a party has one room, or two that connect"),
    ("cleaning 0", "line 4: `0` isn't a number of minutes from 1 to 1440"),
    (
      "suite 1",
      "line 4: expected room, connect, attendant, shift, break, guest, cleaning or inspection",
    ),
  )
  expect complaint(two_rooms + lines) == message
}

test "an attendant may have a shift, and breaks in any order that may touch" {
  plan = parse(
    two_rooms + """
      attendant Ana María: 101
      attendant Bo: 102
      shift ana maría: 18:00 to 02:00+1
      break Ana María: 23:45 to 00:15+1
      break Ana María: 23:30 to 23:45
      break Bo: 23:30 to 23:50
      """
  )
  expect plan.attendants.map(one => one.shift) == [some(Span { start: 1080, end: 1560 }), none]
  expect plan.attendants.map(one => one.breaks.map(span => span.describe()).join(", "))
    == ["23:45 to 00:15+1, 23:30 to 23:45", "23:30 to 23:50"]
}

test "a mistake in a shift or a break is reported with its line" {
  ana = "attendant Ana:\nshift Ana: 08:00 to 16:00\nbreak Ana: 12:30 to 13:00\nattendant Bo:\n"
  (line, message) = each(
    ("shift Cy: 08:00 to 16:00\nattendant Cy:", "there's no attendant Cy above this line"),
    ("break Cy: 12:30 to 13:00", "there's no attendant Cy above this line"),
    ("shift Ana: 17:00 to 18:00", "Ana's shift is listed twice"),
    ("shift Bo: 16:00 to 13:00", "13:00 isn't after 16:00 (a time after midnight has +1)"),
    ("break Bo: 13:00 to 13:00", "13:00 isn't after 13:00 (a time after midnight has +1)"),
    ("break Ana: 12:59 to 13:10", "Ana already has a break from 12:30 to 13:00"),
    ("break Ana: 12:00 to 14:00", "Ana already has a break from 12:30 to 13:00"),
    ("break Bo: 12:30 to one", "`one` isn't a time such as 13:30"),
    ("break Bo: 12:30-13:00", "expected two times, as in `12:30 to 13:00`"),
    ("shift Bo 08:00 to 16:00", "expected `shift Maria: 08:00 to 16:00`"),
    ("break Bo:", "expected `break Maria: 12:30 to 13:00`"),
  )
  expect complaint(two_rooms + ana + line) == "line 8: {message}"
}

expect complaint(two_rooms + "guest 13:00 Lee king").contains("say what the guest needs")
expect complaint("room 1: king").contains("begins with its date")
expect complaint("# nothing\n") == "it's empty"

test "no line makes the reader panic" (line: Text) {
  _ = complaint(two_rooms + each("", "room ", "guest 13:00 ", "attendant ", "connect ") + line)
  _ = complaint(two_rooms + "attendant Ana:\nshift Ana: 8:00 to {line}")
}
