// Which rooms are promised to whom.
import ./demand { Market, Turn }
import ./offers { Offer, Rooms }
import ./plan { RoomId }

// `promises` has an item for each request, and `promised_to` one for each room.
pub type Allocation { pub readonly promises: List<Offer?>, pub readonly promised_to: List<Turn?> }
  // The two lists agree. A room has one item in `promised_to`, so it can't be promised to two.
  claim every turn, promise in @promises {
    if promise is some(offer) { are_promised_to(@promised_to, offer.rooms, turn) }
  }
  // No room is kept back without a promise.
  claim every room, party in @promised_to {
    if party is some(turn) {
      @promises.get(turn) is some(some(offer)) and offer.rooms.has(room)
    }
  }

pub proof fn no_room_is_promised_twice(given: Allocation, a: Turn, b: Turn) {
  require a != b
  claim if given.promises.get(a) is some(some(one)) and given.promises.get(b) is some(some(other)) {
    not one.rooms.overlaps(other.rooms)
  }
}

spec fn are_promised_to(promised_to: [Turn?], rooms: Rooms, turn: Int) -> Bool {
  (promised_to.get(rooms.first) is some(some(party)) and party == turn)
    and if rooms.second is some(second) {
      promised_to.get(second) is some(some(other)) and other == turn
    }
}

// Whether every promise is one of the offers that its party could take.
pub spec fn Allocation.is_from(self, market: Market) -> Bool {
  @promises.size == market.requests.size and every turn, promise in @promises {
    if promise is some(offer) { market.is_offered(turn, offer) }
  }
}

pub fn Allocation.new(market: Market) -> Allocation {
  Allocation {
    promises: List.filled(market.requests.size, none),
    promised_to: List.filled(market.room_count, none),
  }
}

spec fn Allocation.has_free(self, rooms: Rooms) -> Bool {
  every room: RoomId {
    if rooms.has(room) { @promised_to.get(room) is not some(some(_)) }
  }
}

pub fn Allocation.are_free(self, rooms: Rooms) -> Bool {
  rooms.ends().all(room => @promised_to[room] is none)
}

pub fn Allocation.promise(edit self, turn: Turn, offer: Offer) {
  proved require @promises.get(turn) is some(none) and @has_free(offer.rooms)

  @promises[turn] = offer
  @promised_to[offer.rooms.first] = turn
  if offer.rooms.second is some(second) { @promised_to[second] = turn }
}

pub fn Allocation.release(edit self, turn: Turn) {
  offer = @promises[turn] else return
  @promised_to[offer.rooms.first] = none
  if offer.rooms.second is some(second) { @promised_to[second] = none }
  @promises[turn] = none
}
