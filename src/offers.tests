import ./helpers { hotel }

fn choices_for(need: Str) -> List<Text> {
  plan = hotel("""
    room 1: king view; room 2: twin; room 3: king; room 4: twin
    connect 1 2; connect 2 3
    guest 13:00 Lee: {need}
    """)
  suitable(plan, plan.parties[0].need).map(rooms => plan.numbers(rooms.list()))
}

expect choices_for("king") == ["3", "1"]
expect choices_for("view king") == ["1"]
expect choices_for("any").size == 4
expect choices_for("king + twin") == ["3+2", "1+2"]
expect choices_for("twin + twin").is_empty()

test "connecting rooms are offered when the later one is ready, and not if one never is" {
  (pair, single) = (Rooms { first: 0, second: 1 }, Rooms { first: 0 })
  expect timed([pair, Rooms { first: 1, second: 2 }, single], [10, 50, none])
    == [Offer { rooms: single, ready: 10 }, Offer { rooms: pair, ready: 50 }]
}
