const two_rooms = "day 2027-01-08\nroom 101 out 11:00: King, view\nroom 102:\n"

test "a plan has rooms, doors, lists and guests" {
  plan = parse(
    two_rooms + """
      # The first floor
      connect 101 102
      connect 102 101

      attendant Ana María: 102 101
      attendant Spare:
      guest 13:00 Okafor  family: king + any
      guest 00:30+1 Lee: view
      cleaning 25
      inspection 5
      """
  )
  expect plan.rooms == [
    Room { number: "101", features: ["king", "view"], due_out: 660 },
    Room { number: "102", features: [], due_out: none },
  ]
  expect plan.doors == [(0, 1)]
  expect plan.attendants
    == [Attendant { name: "Ana María", rooms: [1, 0] }, Attendant { name: "Spare", rooms: [] }]
  expect plan.parties.map(party => "{party.name}|{party.expected}|{party.need.describe()}")
    == ["Okafor family|780|king + any", "Lee|1470|view"]
  expect plan.cleaning_minutes == 25 and plan.inspection_minutes == 5
  expect plan.find_attendant("ANA MARÍA") == 0
}

test "a file from Windows is read" {
  expect parse("\u{feff}day 2027-01-08\r\nroom 1: king\r\n").rooms[0].features == ["king"]
}

fn complaint(text: Str) -> Text {
  _ = parse(text) catch mistake { return mistake.message }
  "accepted"
}

test "a mistake is reported with its line" {
  (lines, message) = each(
    ("room 101: twin", "line 4: room 101 is listed twice"),
    ("room 103 out noon: twin", "line 4: `noon` isn't a time such as 13:30"),
    ("room 103:twin", "line 4: `103:twin` can't have + or : in it"),
    ("connect 101 101", "line 4: room 101 can't connect to itself"),
    ("connect 101 103", "line 4: there's no room 103 above this line"),
    ("attendant Ana 101", "line 4: expected `attendant Maria: 101 102`"),
    ("attendant Ana: 101 101", "line 4: room 101 is listed twice"),
    ("attendant Ana: 101\nattendant Bo: 101", "line 5: room 101 is listed twice"),
    ("attendant Ana: 101\nattendant ana: 102", "line 5: ana is listed twice"),
    ("guest 13:00 Lee: any\nguest 14:00 LEE: any", "line 5: LEE is listed twice"),
    ("guest 13:00 Lee: a + b + c", "line 4: a party has one room, or two that connect"),
    ("cleaning 0", "line 4: `0` isn't a number of minutes from 1 to 1440"),
    ("suite 1", "line 4: expected room, connect, attendant, guest, cleaning or inspection"),
  )
  expect complaint(two_rooms + lines) == message
}

expect complaint(two_rooms + "guest 13:00 Lee king").contains("say what the guest needs")
expect complaint("room 1: king").contains("begins with its date")
expect complaint("# nothing\n") == "it's empty"

test "no line makes the reader panic" (line: Text) {
  _ = complaint(two_rooms + each("", "room ", "guest 13:00 ", "attendant ", "connect ") + line)
}
