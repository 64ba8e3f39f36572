// Matches guests to rooms.
//
// Each party has a slot for each room that it needs, and slots are matched to rooms along
// augmenting paths: take a room, move its holder to another, and so on until one is free. That
// ignores whether a family's two rooms connect. When they don't, the search pins the family to each
// of its pairs in turn, and backtracks.
part search_invariants

import ./allocation { Allocation }
import ./demand { Market, Turn }
import ./minutes { Minute }
import ./offers { Offer, Rooms }
import ./plan { RoomId }

// Backtracking can take exponential time, so one attempt to place a party only tries each pair a
// few times. A limit on all its tries together would be spent on shuffling the same few families.
type Tries { limit: Int, counts: Map<(RoomId, RoomId), Int> = Map() }

// A small hotel can afford more tries of each pair.
fn Tries.new(market: Market) -> Tries { Tries { limit: 1 + 256 / (1 + market.room_count) } }

fn Tries.allow(edit self, pair: Rooms) -> Bool {
  (a, b) = (room_on_side(pair, 0), room_on_side(pair, 1))
  edit count = @counts.get_or_insert((min(a, b), max(a, b)), 0)
  count += 1
  count <= @limit
}

// A request's slots are 2 * turn and, for a family, the one after it.
type Slot = Size

// The offers that a request will accept, as a range of its list.
data Window { start: Size = 0, end: Size }

type Search { room_of: List<RoomId?>, slot_in: List<Slot?>, windows: List<Window> }
  claim every room, holder in @slot_in {
    if holder is some(slot) { @room_of.get(slot) is some(some(held)) and held == room }
  }
  // A room is in one slot at most, since `slot_in` names the one that has it.
  claim every slot, held in @room_of {
    if held is some(room) { @slot_in.get(room) is some(some(holder)) and holder == slot }
  }

// First each party in turn gets a room if it can, however late. Then each in turn gets in as early
// as it can without delaying those ahead of it, or leaving anybody with no room.
pub fn allocate(market: Market) -> Allocation {
  claim result.is_from(market)

  search = Search.run(market)
  var allocation = Allocation(market)
  for turn in 0..market.requests.size {
    // The rooms promised so far are in earlier parties' slots, so this party's are still free.
    invariant every room, holder in allocation.holders {
      if holder is not none {
        search.slot_in.get(room) is some(some(slot)) and slot < 2 * turn
      }
    }

    rooms = search.rooms(turn) else continue

    // So the panic below is never reached.
    prove any listed in market.offers_for(turn) { listed.rooms == rooms }
    offer = market.offers_for(turn).first_where(listed => listed.rooms == rooms)
      else panic("the search only keeps rooms that were offered")
    allocation.promise(turn, offer)
  }

  allocation
}

fn Search.run(market: Market) -> Search {
  claim every turn in 0..market.requests.size {
    if result.is_filled(2 * turn) { result.has_an_offer(market, turn) }
  }

  var search = Search {
    room_of: List.filled(2 * market.requests.size, none),
    slot_in: List.filled(market.room_count, none),
    windows: List.filled(market.requests.size, Window { end: 0 }),
  }

  for turn in 0..market.requests.size { _ = search.place(market, turn, Minute.max_value()) }
  for turn in 0..market.requests.size { search.hurry(market, turn) }
  search
}

// Gets a party in as early as possible, and holds later searches to that time.
fn Search.hurry(edit self, market: Market, turn: Turn) {
  proved require @is_from(market)
  claim @is_from(market)

  request = market.requests[turn]
  while @offer(market, turn) is some(offer) {
    @windows[turn] = ready_by(market, turn, request.served_at(offer))
    if offer.ready <= request.due or not @place(market, turn, offer.ready - 1) { return }
  }
}

fn ready_by(market: Market, turn: Turn, deadline: Minute) -> Window {
  Window { end: market.offers_for(turn).partition_point(offer => offer.ready <= deadline) }
}

fn Search.place(edit self, market: Market, turn: Turn, deadline: Minute) -> Bool {
  proved require @is_from(market)
  claim @is_from(market)

  var tries = Tries(market)
  @confine(market, turn, ready_by(market, turn, deadline), edit tries)
}

// Gives a party one of the offers in a window, or else changes nothing.
fn Search.confine(
  edit self,
  market: Market,
  turn: Turn,
  window: Window,
  edit tries: Tries,
) -> Bool {
  proved require @is_suitable(market) and @is_whole(market)
  claim if result { @is_from(market) } else { identical(self, old self) }

  if window.start == window.end { return false }
  before = copy self
  is_family = market.offers_for(turn)[window.start].rooms.second is not none
  @windows[turn] = window
  @vacate(2 * turn)
  @vacate(2 * turn + 1)
  is_placed = @fill(market, 2 * turn)
    and (not is_family or @fill(market, 2 * turn + 1))
    and @reunite_families(market, edit tries)
  if not is_placed { self = before }
  is_placed
}

fn Search.reunite_families(edit self, market: Market, edit tries: Tries) -> Bool {
  proved require @is_suitable(market) and @is_whole(market)
  claim if result { @is_from(market) }

  turn = @split_family(market) else return true
  window = @windows[turn]
  offers = market.offers_for(turn)
  positions: List<Size> = List.filled_by(window.end, at => at)
  for at in positions[window.start..].sorted_by(at => @disruption(turn, offers[at].rooms)) {
    if not tries.allow(offers[at].rooms) { continue }
    if @confine(market, turn, Window { start: at, end: at + 1 }, edit tries) {
      @windows[turn] = window
      return true
    }
  }

  false
}

fn Search.split_family(self, market: Market) -> Turn? {
  claim if result is none { @is_united(market) }

  for turn in 0..@windows.size {
    if @room_of[2 * turn + 1] is not none and @offer(market, turn) is none { return turn }
  }

  none
}

// Estimates how hard it would be to clear these rooms. A family is harder to move than two guests.
fn Search.disruption(self, turn: Turn, rooms: Rooms) -> Int {
  rooms.list().sum(room => match @slot_in[room] {
    none => 0
    some(slot) if slot / 2 == turn => 0
    some(slot) => if @room_of[slot | 1] is none { 1 } else { 3 }
  })
}

// Fills a slot by the shortest chain of moves that ends in a free room.
fn Search.fill(edit self, market: Market, empty: Slot) -> Bool {
  proved require @is_suitable(market)
  claim @is_suitable(market) and @windows == old @windows
  claim every slot: Slot {
    @is_filled(slot) == ((old self).is_filled(slot) or (result and slot == empty))
  }

  var wanted_by: List<Slot?> = List.filled(market.room_count, none), queue: List<Slot> = [empty]

  // Parties of a kind share a list, so each carries on from where the others got to in it.
  var scanned: List<Size> = List.filled(2 * market.offers.size, 0), next = 0
  while queue.get(next) is some(slot) {
    invariant identical(self, old self) and @are_wishes(market, wanted_by, empty)
    invariant every waiting in queue { waiting == empty or @is_filled(waiting) }

    next += 1
    (turn, side) = (slot / 2, slot % 2)
    (window, list) = (@windows[turn], 2 * market.requests[turn].kind + side)
    offers = market.offers_for(turn)
    for at in max(window.start, scanned[list])..window.end {
      room = room_on_side(offers[at].rooms, side)
      if wanted_by[room] is not none { continue }
      wanted_by[room] = slot
      holder = @slot_in[room] else {
        @move_along(wanted_by, room)
        return true
      }

      queue.push(holder)
    }

    if window.start == 0 { scanned[list] = max(scanned[list], window.end) }
  }

  false
}

fn room_on_side(rooms: Rooms, side: Int) -> RoomId {
  if side == 0 { rooms.first } else { rooms.second else panic("only a family has a second slot") }
}

fn Search.move_along(edit self, wanted_by: [Slot?], free_room: RoomId) {
  proved require @slot_in.get(free_room) is some(none)

  // Each slot that changes gets a room that it wanted, and the last of them was empty.
  claim @windows == old @windows and @room_of.size == (old @room_of).size
  claim every slot, held in @room_of {
    held == (old @room_of)[slot]
      or (held is some(room) and wanted_by.get(room) is some(some(wisher)) and wisher == slot)
  }

  claim any slot, held in @room_of { held is not none and (old @room_of)[slot] is none }

  var vacated: RoomId? = free_room
  while vacated is some(room) {
    invariant every other, holder in @slot_in {
      if holder is some(slot) and vacated != other {
        @room_of.get(slot) is some(some(held)) and held == other
      }
    }

    invariant every slot, held in @room_of {
      if held is some(used) {
        vacated != used and @slot_in.get(used) is some(some(holder)) and holder == slot
      }
    }

    slot = wanted_by[room] else panic("the chain only has rooms that were reached")
    @slot_in[room] = slot
    vacated = replace(edit @room_of[slot], room)
  }
}

fn Search.vacate(edit self, slot: Slot) {
  if @room_of[slot].take() is some(room) { @slot_in[room] = none }
}

fn Search.rooms(self, turn: Turn) -> Rooms? {
  Rooms { first: try @room_of[2 * turn], second: @room_of[2 * turn + 1] }
}

// Returns none if the party has no rooms, or has two that aren't a pair that it will accept.
fn Search.offer(self, market: Market, turn: Turn) -> Offer? {
  (rooms, window) = (try @rooms(turn), @windows[turn])
  market.offers_for(turn)[window.start..window.end].first_where(offer => offer.rooms == rooms)
}
