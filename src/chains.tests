import ./minutes { Minute }
import ./small_hotels { SmallHotel }

test "a party is only called hopeless if an exhaustive model can't fit it in either" {
  var hopeless = 0
  for seed in 0..3000 {
    small = SmallHotel(seed)
    market = small.market()

    // The last party wants any rooms at all, and the others have chosen with no thought for it.
    last = market.requests.size - 1
    var given = Allocation(market)
    for turn in 0..last {
      offer =
        market.offers_for(turn).first_where(listed => given.are_free(listed.rooms)) else continue
      given.promise(turn, offer)
    }

    var times = List.filled_by(last, turn => given.promises[turn]?.ready)
    times.push(Minute.max_value())
    windows = List.filled_by(times.size, turn => {
      Window(market.offers_for(turn).count(offer => times[turn] is some(at) and offer.ready <= at))
    })

    if not is_hopeless(market, given, windows, last) { continue }
    expect (seed, small.can_do_without([], times)) == (seed, false)
    if windows[last] > 0 { hopeless += 1 }
  }

  expect hopeless > 100
}
