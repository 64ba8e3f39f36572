// Matches guests to rooms.
//
// A party is placed by a chain of moves that ends in free rooms. With only single guests, that
// finds a place whenever there is one. Where families and single guests are in each other's way, a
// contest decides who is turned out, and they're placed again in the same way.
import ./allocation { Allocation }
import ./chains { Chains, Step, Window }
import ./contest { Contest }
import ./demand { Market, Turn }
import ./minutes { Minute }

type Search { given: Allocation, windows: List<Window> }

// First each party in turn gets a room if it can, however late. Then each in turn gets in as early
// as it can without delaying those ahead of it, or leaving anybody with no room.
pub fn allocate(market: Market) -> Allocation {
  claim result.is_from(market)

  var search = Search { given: Allocation(market), windows: List.filled(market.requests.size, 0) }
  for turn in 0..market.requests.size { _ = search.place(market, turn, Minute.max_value()) }
  for turn in 0..market.requests.size { search.hurry(market, turn) }
  search.given
}

// Finds rooms for a party that has given up its own, by the deadline. Anybody else may have to
// move, but nobody waits longer.
pub fn rehouse(
  market: Market,
  take given: Allocation,
  turn: Turn,
  deadline: Minute,
) -> Allocation? {
  proved require given.is_from(market)
  claim if result is some(after) { after.is_from(market) }

  windows = List.filled_by(market.requests.size, other => {
    offer = given.promises[other] else return Window(0)
    ready_by(market, other, market.requests[other].served_at(offer))
  })

  var search = Search { given, windows }
  if search.place(market, turn, deadline) { search.given } else { none }
}

// Gets a party in as early as possible, and keeps later searches to that time.
fn Search.hurry(edit self, market: Market, turn: Turn) {
  proved require @given.is_from(market)
  claim @given.is_from(market)

  request = market.requests[turn]
  while @given.promises[turn] is some(offer) {
    @windows[turn] = ready_by(market, turn, request.served_at(offer))
    if offer.ready <= request.due or not @place(market, turn, offer.ready - 1) { return }
  }
}

fn ready_by(market: Market, turn: Turn, deadline: Minute) -> Window {
  market.offers_for(turn).partition_point(offer => offer.ready <= deadline)
}

// Gives a party rooms that are ready by the deadline, or else changes nothing.
fn Search.place(edit self, market: Market, turn: Turn, deadline: Minute) -> Bool {
  proved require @given.is_from(market)
  claim @given.is_from(market) and (result or self == old self)

  (window, promise) = (@windows[turn], @given.promises[turn])
  @windows[turn] = ready_by(market, turn, deadline)
  @given.release(turn)
  found = Chains(market, @given, @windows, turn)
  if found.to_free_rooms is some(last) {
    _ = @move_along(market, found, last)
    return true
  }

  if @after_contest(market, turn) is some(after) {
    self = after
    return true
  }

  @windows[turn] = window
  if promise is some(offer) { @given.promise(turn, offer) }
  false
}

// Places a party that has no rooms by turning others out, and then places them, and so on.
fn Search.after_contest(self, market: Market, first: Turn) -> Search? {
  proved require @given.is_from(market)
  claim if result is some(after) { after.given.is_from(market) }

  if chains.is_hopeless(market, @given, @windows, first) { return none }
  var search = copy self, contest = Contest(market), unplaced: List<Turn> = [first]
  while unplaced.pop() is some(turn) {
    // A family that was turned out may have been in the same chain.
    if search.given.promises[turn] is not none { continue }
    found = Chains(market, search.given, search.windows, turn)
    last = try (found.to_free_rooms else contest.choose(market, search.given, found))
    for loser in reverse search.move_along(market, found, last) {
      // Families are placed last, so that the prices show what the single guests need by then.
      if market.is_offered_pairs(loser) { unplaced.insert(0, loser) } else { unplaced.push(loser) }
    }
  }

  search
}

// Makes a chain's moves, from its last step back. Returns the parties that were in the way.
fn Search.move_along(edit self, market: Market, found: Chains, last: Step) -> List<Turn> {
  proved require @given.is_from(market)
  claim @given.is_from(market)

  var next: Step? = last, losers = List<Turn>()
  while next is some(step) {
    offer = step.offer(market)
    @given.release(step.turn)
    for room in offer.rooms.ends() {
      loser = @given.promised_to[room] else continue
      losers.push(loser)
      @given.release(loser)
    }

    @given.promise(step.turn, offer)
    next = found.pushed_by[step.turn]
  }

  losers
}
