import ./helpers { hotel }
import ./small_hotels { SmallHotel }

fn rooms_given(lines: Str, take ready: List<Minute?>) -> Text {
  plan = hotel(lines)
  promises = allocate(SmallHotel { plan, ready }.market()).promises
  promises.map(promise => promise.map(offer => plan.numbers(offer.rooms.list())) else "-").join(" ")
}

test "a flexible guest leaves the accessible room, if another is ready by the time they come" {
  plan =
    "room 1: accessible; room 2:; room 3: accessible; guest 0:30 A: any; guest 0:40 B: accessible"
  expect rooms_given(plan, [0, 30, 90]) == "2 1"
  expect rooms_given(plan, [0, 31, 90]) == "1 3"
}

test "a flexible guest waits if another would otherwise have no room at all" {
  plan = "room 1: accessible; room 2:; guest 0:00 A: any; guest 0:40 B: accessible"
  expect rooms_given(plan, [0, 30]) == "2 1"
}

test "two guests both make way for a family" {
  plan = "room 1:; room 2:; room 3:; room 4:; connect 1 2"
    + "; guest 0:00 A: any; guest 0:00 B: any; guest 0:10 C: any + any"
  expect rooms_given(plan, [0, 0, 0, 0]) == "3 4 1+2"
}

test "a family doesn't get two rooms with no door between them" {
  plan = "room 1: a; room 2:; room 3:; room 4: b; connect 1 2; connect 3 4"
    + "; guest 0:00 A: a; guest 0:00 B: b; guest 0:10 C: any + any"
  expect rooms_given(plan, [0, 0, 0, 0]) == "1 4 -"
}

test "thirty families all get in when a hundred flexible guests came first" {
  var lines = List<Text>()
  for room in 0..160 { lines.push("room {room}:") }
  for guest in 0..100 { lines.push("guest 0:00 G{guest}: any") }
  for pair in 0..30 {
    lines.push("connect {2 * pair} {2 * pair + 1}; guest 0:10 F{pair}: any + any")
  }

  expect not rooms_given(lines.join(";"), List.filled(160, 0)).has('-')
}

test "the search finds the best of all allocations" {
  for seed in 0..3000 {
    small = SmallHotel(seed)
    market = small.market()
    promises = allocate(market).promises
    times = List.filled_by(promises.size, turn => {
      promises[turn].map(offer => market.requests[turn].served_at(offer))
    })

    expect (seed, times) == (seed, small.best_times())
  }
}
