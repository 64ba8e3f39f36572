// A flexible guest never keeps another waiting if an equally early alternative exists.
//
// The search may give up on a tangle of families, and it doesn't see a pair that has a room with no
// time. The rule has to hold then too. The swaps here are simple enough to be proved to miss
// nothing, and longer ways to free a room are left to the search.
import ./allocation { Allocation }
import ./demand { Market, Turn }
import ./offers { Offer, Rooms }
import ./plan { RoomId }
import ./search

data Change { turn: Turn, offer: Offer }

// One party gets in sooner or leaves a vital room, and another may move to make way.
data Swap { gain: Change, make_way: Change? }

// No party could get in sooner by taking free rooms, or by having one other party move to rooms
// that are as early for it.
pub spec fn is_fair(market: Market, given: Allocation) -> Bool {
  every waiting: Turn {
    every better: Offer {
      if is_sooner(market, given, waiting, better) {
        is_out_of_reach(market, given, waiting, better)
      }
    }
  }
}

spec fn is_out_of_reach(market: Market, given: Allocation, waiting: Turn, better: Offer) -> Bool {
  not are_shared_by(given, better.rooms, waiting, waiting) and every flexible: Turn {
    every alternative: Offer {
      not (flexible != waiting
        and is_as_early(market, given, flexible, alternative)
        and not alternative.rooms.overlaps(better.rooms)
        and are_shared_by(given, better.rooms, waiting, flexible)
        and are_shared_by(given, alternative.rooms, waiting, flexible))
    }
  }
}

// No party could give up a vital room for free ones that are as early, without taking another.
pub spec fn spares(market: Market, given: Allocation, vital: [Bool]) -> Bool {
  every turn: Turn {
    every alternative: Offer {
      not could_step_aside(market, given, vital, turn, alternative)
    }
  }
}

spec fn could_step_aside(
  market: Market,
  given: Allocation,
  vital: [Bool],
  turn: Turn,
  alternative: Offer,
) -> Bool {
  given.promises.get(turn) is some(some(current))
    and adds_vital(current.rooms, alternative.rooms, vital)
    and not adds_vital(alternative.rooms, current.rooms, vital)
    and is_as_early(market, given, turn, alternative)
    and are_shared_by(given, alternative.rooms, turn, turn)
}

fn adds_vital(rooms: Rooms, others: Rooms, vital: [Bool]) -> Bool {
  claim result
    == any room, is_vital in vital { is_vital and rooms.has(room) and not others.has(room) }

  (vital.get(rooms.first) == true and not others.has(rooms.first))
    or (rooms.second is some(second) and vital.get(second) == true and not others.has(second))
}

// Any room is sooner than none.
spec fn is_sooner(market: Market, given: Allocation, turn: Turn, offer: Offer) -> Bool {
  if not market.is_offered(turn, offer) { return false }
  some(some(current)) = given.promises.get(turn) else return true
  offer.ready < current.ready and market.requests[turn].due < current.ready
}

spec fn is_as_early(market: Market, given: Allocation, turn: Turn, offer: Offer) -> Bool {
  if not market.is_offered(turn, offer) { return false }
  some(some(current)) = given.promises.get(turn) else return false
  offer.ready <= current.ready or offer.ready <= market.requests[turn].due
}

// Whether nobody but these two has been promised any of the rooms.
spec fn are_shared_by(given: Allocation, rooms: Rooms, a: Turn, b: Turn) -> Bool {
  is_shared_by(given, rooms.first, a, b)
    and if rooms.second is some(second) { is_shared_by(given, second, a, b) }
}

spec fn is_shared_by(given: Allocation, room: Int, a: Turn, b: Turn) -> Bool {
  if given.promised_to.get(room) is some(some(party)) { party == a or party == b }
}

// Each change delays nobody, and helps one party or frees a vital room. So they run out.
pub fn settle(market: Market, vital: [Bool], edit given: Allocation) {
  proved require given.is_from(market)
  claim given.is_from(market) and is_fair(market, given) and spares(market, given, vital)

  loop {
    make_swaps(market, vital, edit given)
    given = free_a_vital_room(market, given, vital) else return
  }
}

fn free_a_vital_room(market: Market, given: Allocation, vital: [Bool]) -> Allocation? {
  proved require given.is_from(market)
  claim if result is some(after) { after.is_from(market) }

  for room, is_vital in vital {
    if is_vital and move_out_of(room, market, given, vital) is some(after) { return after }
  }

  none
}

// Any number of parties may move, but none into a vital room that's free.
fn move_out_of(room: RoomId, market: Market, given: Allocation, vital: [Bool]) -> Allocation? {
  proved require given.is_from(market)
  claim if result is some(after) { after.is_from(market) }

  turn = try given.promised_to[room]

  // It's usually with the party that can't do without it.
  if market.offers_for(turn).all(offer => offer.rooms.has(room)) { return none }

  current = given.promises[turn] else panic("that room is promised to this party")
  rest = market.without(List.filled_by(vital.size, other => {
    other == room or (vital[other] and given.promised_to[other] is none)
  }))

  var others = copy given
  others.release(turn)
  search.rehouse(rest, others, turn, market.requests[turn].served_at(current))
}

fn make_swaps(market: Market, vital: [Bool], edit given: Allocation) {
  proved require given.is_from(market)
  claim given.is_from(market) and is_fair(market, given) and spares(market, given, vital)

  while (find_swap(market, given) else step_aside(market, given, vital)) is some(swap) {
    given.release(swap.gain.turn)
    if swap.make_way is some(change) {
      given.release(change.turn)
      given.promise(change.turn, change.offer)
    }

    given.promise(swap.gain.turn, swap.gain.offer)
  }
}

spec fn Swap.is_from(self, market: Market) -> Bool {
  market.is_offered(@gain.turn, @gain.offer)
    and if @make_way is some(change) { market.is_offered(change.turn, change.offer) }
}

// Whether the rooms will be free once the parties in the swap have given up theirs.
spec fn Swap.fits(self, given: Allocation) -> Bool {
  change = @make_way else return are_shared_by(given, @gain.offer.rooms, @gain.turn, @gain.turn)
  change.turn != @gain.turn
    and not change.offer.rooms.overlaps(@gain.offer.rooms)
    and are_shared_by(given, @gain.offer.rooms, @gain.turn, change.turn)
    and are_shared_by(given, change.offer.rooms, @gain.turn, change.turn)
}

fn find_swap(market: Market, given: Allocation) -> Swap? {
  claim if result is some(swap) {
    swap.is_from(market) and swap.fits(given)
  } else {
    is_fair(market, given)
  }

  for turn in 0..market.requests.size {
    if swap_to_help(market, given, turn) is some(swap) { return swap }
  }

  none
}

fn swap_to_help(market: Market, given: Allocation, turn: Turn) -> Swap? {
  claim if result is some(swap) {
    swap.is_from(market) and swap.fits(given)
  } else {
    every better: Offer {
      if is_sooner(market, given, turn, better) { is_out_of_reach(market, given, turn, better) }
    }
  }

  (request, promise, offers) =
    (market.requests[turn], given.promises[turn], market.offers_for(turn))
  for offer in offers {
    if promise is some(current) and request.served_at(current) <= request.served_at(offer) {
      continue
    }

    if swap_for(market, given, Change { turn, offer }) is some(swap) { return swap }
  }

  none
}

fn swap_for(market: Market, given: Allocation, gain: Change) -> Swap? {
  proved require market.is_offered(gain.turn, gain.offer)
  claim if result is some(swap) {
    swap.is_from(market) and swap.fits(given)
  } else {
    is_out_of_reach(market, given, gain.turn, gain.offer)
  }

  (waiting, wanted) = (gain.turn, gain.offer.rooms)
  flexible = third_party(given, wanted, waiting, waiting) else return Swap { gain, make_way: none }
  if third_party(given, wanted, waiting, flexible) is not none { return none }

  current = given.promises[flexible] else panic("that room is promised to this party")
  deadline = market.requests[flexible].served_at(current)
  offer = try market.offers_for(flexible).first_where(alternative => {
    alternative.ready <= deadline
      and third_party(given, alternative.rooms, waiting, flexible) is none
      and not alternative.rooms.overlaps(wanted)
  })

  Swap { gain, make_way: Change { turn: flexible, offer } }
}

fn step_aside(market: Market, given: Allocation, vital: [Bool]) -> Swap? {
  claim if result is some(swap) {
    swap.is_from(market) and swap.fits(given)
  } else {
    spares(market, given, vital)
  }

  for turn, request in market.requests {
    current = given.promises[turn] else continue
    if not current.rooms.list().any(room => vital[room]) { continue }
    offer = market.offers_for(turn).first_where(alternative => {
      alternative.ready <= request.served_at(current)
        and third_party(given, alternative.rooms, turn, turn) is none
        and adds_vital(current.rooms, alternative.rooms, vital)
        and not adds_vital(alternative.rooms, current.rooms, vital)
    }) else continue

    return Swap { gain: Change { turn, offer }, make_way: none }
  }

  none
}

// Returns a party besides these two that has been promised one of the rooms.
fn third_party(given: Allocation, rooms: Rooms, a: Turn, b: Turn) -> Turn? {
  if given.promised_to[rooms.first] is some(party) and party != a and party != b { return party }
  other = try given.promised_to[try rooms.second]
  if other != a and other != b { other } else { none }
}
