import ./helpers { hotel }
import ./search
import ./small_hotels { SmallHotel }

// Gives each party the first free rooms, with no thought for the next.
fn greedy(market: Market) -> Allocation {
  var given = Allocation(market)
  for turn in 0..market.requests.size {
    offer =
      market.offers_for(turn).first_where(listed => given.are_free(listed.rooms)) else continue
    given.promise(turn, offer)
  }

  given
}

fn settled_rooms(plain_room_ready: Int) -> List<Int?> {
  plan = hotel("room 0: accessible; room 1:; guest 0:30 A: any; guest 0:40 B: accessible")
  market = SmallHotel { plan, ready: [0, plain_room_ready] }.market()
  var given = greedy(market)
  settle(market, [true, false], edit given)
  given.promises.map(promise => promise.map(offer => Int(offer.rooms.first)))
}

test "a flexible guest is moved, but only to a room that's as early" {
  expect settled_rooms(30) == [1, 0]
  expect settled_rooms(31) == [0, none]
}

test "settling delays nobody, and leaves the search's answer alone" {
  var changed = 0
  for seed in 0..1000 {
    market = SmallHotel(seed).market()
    expect find_swap(market, search.allocate(market)) is none

    before = greedy(market)
    var after = copy before
    settle(market, List.filled_by(market.room_count, room => (seed >> room) % 2 == 1), edit after)
    if after.promises != before.promises { changed += 1 }
    for turn, request in market.requests {
      had = before.promises[turn] else continue
      expect after.promises[turn] is some(has) and request.served_at(has) <= request.served_at(had)
    }
  }

  expect changed > 20
}
