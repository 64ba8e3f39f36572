import ./helpers { at_noon, hotel }

const floor = "room 1: king; room 2: twin; room 3: king; connect 1 2; attendant Ana: 1 3 2"

fn waits(guests: Str, log: Str) -> List<Text> {
  plan = hotel("{floor}; {guests}")
  noon = at_noon(plan, log)
  noon.worst_first().map(turn => {
    name = plan.parties[noon.market.requests[turn].party].name
    "{name} {noon.wait(turn).map(length => "{length}") else "-"}"
  })
}

test "a family waits for both rooms" {
  family = "guest 12:00 F: king + twin"
  expect waits(family, "11:00 inspected 1") == ["F 70"]
  expect waits(family, "11:00 inspected 2") == ["F 40"]
  expect waits(family, "11:00 inspected 1; 11:00 inspected 2") == ["F 0"]
}

test "the worst waits come first" {
  guests = "guest 12:35 A: king; guest 13:00 B: twin; guest 15:00 C: any; guest 16:00 D: suite"
  expect waits(guests, "") == ["D -", "B 40", "A 5", "C 0"]
}

test "a room that goes to a walk-in is no longer promised" {
  expect waits("guest 12:00 A: twin", "11:00 inspected 2; 11:30 checked-in 2 Somebody") == ["A -"]
}

test "of two guests who are due together, the one listed first gets the earlier room" {
  expect waits("guest 12:00 A: king; guest 12:00 B: king", "") == ["B 70", "A 40"]
}

expect at_noon(hotel(""), "").worst_first().is_empty()

test "a flexible guest leaves half of a family's only pair, though the other half is on no list" {
  plan = hotel("{floor}; guest 12:00 Lee: king; guest 14:00 F: king + twin")
  noon = at_noon(plan, "11:00 inspected 1; 11:00 inspected 2; 11:00 inspected 3; 11:30 failed 2")
  expect noon.given.promises[0].map(offer => plan.numbers(offer.rooms.list())) == "3"
}

test "a family with a choice of pairs leaves half of another's only one" {
  plan = hotel(
    "room 1: cot; room 2:; room 3:; room 4:; connect 1 2; connect 2 3; connect 3 4"
      + "; guest 12:00 A: any + any; guest 14:00 B: cot + any"
  )
  noon = at_noon(plan, "11:00 inspected 2; 11:00 inspected 3; 11:00 inspected 4")
  expect noon.given.promised_to == [none, none, 0, 0]
}

fn all_inspected(plan: Plan) -> Text {
  plan.rooms.map(room => "11:00 inspected {room.number}").join(";")
}

fn rooms_of(plan: Plan, noon: Forecast, name: Str) -> Text {
  turn = noon.market.requests.find_where(request => plan.parties[request.party].name == name)
    else panic("that guest isn't expected")
  noon.given.promises[turn].map(offer => plan.numbers(offer.rooms.list())) else "-"
}

test "four families leave the only two kings that connect to two single guests" {
  plan = hotel("""
    room 101: king; room 102: king; room 103: king; room 104: twin; room 105: twin
    room 106: twin; room 107: king; room 108: twin; room 109: twin; room 110: twin
    connect 101 102; connect 103 104; connect 105 106; connect 107 108; connect 109 110
    guest 13:00 A: any + any; guest 14:00 B: king; guest 15:00 C: any + any
    guest 16:00 D: any + any; guest 17:00 E: any + any; guest 18:00 F: king
    """)
  noon = at_noon(plan, all_inspected(plan))
  expect noon.waits.all(wait => wait == 0)
  expect [rooms_of(plan, noon, "B"), rooms_of(plan, noon, "F")].sorted() == ["101", "102"]
}

test "two families leave two connecting kings to single guests, however large the hotel is" {
  (count, are_let) = (each(0, 122, 394), each(false, true))
  suites = List.filled_by(count, at => "room S{at}: suite")
  guests = List.filled_by(if are_let { 0 } else { count }, at => "guest 17:00 G{at}: suite")
  plan = hotel("""
    room 101: king; room 102: king; room 103: twin; room 104: king; room 105: king; room 106: twin
    connect 101 102; connect 103 104; connect 105 106
    guest 13:00 A: any + any; guest 14:00 B: king; guest 15:00 C: any + any; guest 16:00 D: king
    {(suites + guests).join(";")}
    """)
  check_ins = List.filled_by(if are_let { count } else { 0 }, at => "11:30 checked-in S{at} W{at}")
  noon = at_noon(plan, "{all_inspected(plan)}; {check_ins.join(";")}")
  expect noon.waits.all(wait => wait == 0)
  expect [rooms_of(plan, noon, "B"), rooms_of(plan, noon, "D")].sorted() == ["101", "102"]
}

const late_pair = """
  room 101: king; room 102: twin; room 103: king view; room 104: twin view; connect 101 102
  attendant Maria: 102; shift Maria: 08:00 to 14:00
  guest 12:00 Smith: king; guest 15:00 Jones: view; guest 15:00 Okafor family: king + twin
  """

// Returns the rooms of these guests, none of whom has to wait, while 102 is left over.
fn rooms_beside_late_pair(lines: Str, inspected: [Str], names: [Str]) -> List<Text> {
  plan = hotel(lines)
  log = inspected.map(room => "11:00 inspected {room}").join(";")
  noon = at_noon(plan, "{log}; 11:50 leaving 102 at 13:45")
  expect noon.left_over == [1] and rooms_of(plan, noon, "Okafor family") == "-"
  expect noon.waits.count(wait => wait == 0) == names.size
  names.map(name => rooms_of(plan, noon, name))
}

test "half of a family's only pair is kept free, however many guests have to move for it" {
  expect rooms_beside_late_pair(late_pair, ["101", "103", "104"], ["Smith", "Jones"])
    == ["103", "104"]
  longer = late_pair.replace("twin view", "twin view balcony")
    + "; room 105: suite balcony; guest 15:00 Lee: balcony"
  expect rooms_beside_late_pair(longer, ["101", "103", "104", "105"], ["Smith", "Jones", "Lee"])
    == ["103", "104", "105"]
}

test "half of a family's only pair isn't kept free if somebody would be left without a room" {
  expect rooms_beside_late_pair(late_pair, ["101", "103"], ["Smith", "Jones"]) == ["101", "103"]
}
