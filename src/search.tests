import ./helpers { at_noon, hotel }
import ./small_hotels { SmallHotel }
import ./sold_out_hotels { small_sold_out_hotel, sold_out_hotel, with_suites }

fn rooms_given(lines: Str, take ready: List<Minute?>) -> Text {
  plan = hotel(lines)
  promises = allocate(SmallHotel { plan, ready }.market()).promises
  promises.map(promise => promise.map(offer => plan.numbers(offer.rooms.list())) else "-").join(" ")
}

test "a flexible guest leaves the accessible room, if another is ready by the time they come" {
  plan =
    "room 1: accessible; room 2:; room 3: accessible; guest 0:30 A: any; guest 0:40 B: accessible"
  expect rooms_given(plan, [0, 30, 90]) == "2 1"
  expect rooms_given(plan, [0, 31, 90]) == "1 3"
}

test "a flexible guest waits if another would otherwise have no room at all" {
  plan = "room 1: accessible; room 2:; guest 0:00 A: any; guest 0:40 B: accessible"
  expect rooms_given(plan, [0, 30]) == "2 1"
}

test "two guests both make way for a family" {
  plan = "room 1:; room 2:; room 3:; room 4:; connect 1 2"
    + "; guest 0:00 A: any; guest 0:00 B: any; guest 0:10 C: any + any"
  expect rooms_given(plan, [0, 0, 0, 0]) == "3 4 1+2"
}

test "a family doesn't get two rooms with no door between them" {
  plan = "room 1: a; room 2:; room 3:; room 4: b; connect 1 2; connect 3 4"
    + "; guest 0:00 A: a; guest 0:00 B: b; guest 0:10 C: any + any"
  expect rooms_given(plan, [0, 0, 0, 0]) == "1 4 -"
}

test "thirty families all get in when a hundred flexible guests came first" {
  var lines = List<Text>()
  for room in 0..160 { lines.push("room {room}:") }
  for guest in 0..100 { lines.push("guest 0:00 G{guest}: any") }
  for pair in 0..30 {
    lines.push("connect {2 * pair} {2 * pair + 1}; guest 0:10 F{pair}: any + any")
  }

  expect not rooms_given(lines.join(";"), List.filled(160, 0)).has('-')
}

test "the search finds the best of all allocations" {
  for seed in 0..3000 {
    small = SmallHotel(seed)
    market = small.market()
    promises = allocate(market).promises
    times = List.filled_by(promises.size, turn => {
      promises[turn].map(offer => market.requests[turn].served_at(offer))
    })

    expect (seed, times) == (seed, small.best_times())
  }
}

fn has_a_wait(small: SmallHotel) -> Bool {
  market = small.market()
  promises = allocate(market).promises
  for turn, request in market.requests {
    if not (promises[turn] is some(offer) and offer.ready <= request.due) { return true }
  }

  false
}

// Lists the seeds for which something goes wrong.
fn misses(seeds: Size, is_missed: fn(Int) -> Bool) -> List<Int> {
  List.filled_by(seeds, seed => Int(seed)).filter(seed => is_missed(seed))
}

test "nobody waits needlessly in a small hotel that's full of families" {
  set_time_limit(120s)
  door_spacing = each(2, 1)
  expect misses(3000, seed => has_a_wait(small_sold_out_hotel(seed, door_spacing))) == []
}

test "nobody waits needlessly in a wing full of families, when all other pairs are needed" {
  set_time_limit(120s)
  (seeds, suites, kinds) = each((150, 140, 1), (20, 390, 1), (30, 100, 100))
  expect misses(seeds, seed => {
    has_a_wait(with_suites(small_sold_out_hotel(seed, 2), suites, kinds))
  }) == []
}

test "on a sold-out day when nobody need wait, at most one hotel in twenty shows a wait" {
  set_time_limit(120s)
  room_count = each(80, 150)
  missed = misses(60, seed => {
    at_noon(sold_out_hotel(seed, room_count), "").waits.any(wait => wait != 0)
  })

  expect missed.size <= 3
}
