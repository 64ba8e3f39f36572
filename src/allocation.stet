// Which rooms are promised to whom.
import ./demand { Market, Turn }
import ./offers { Offer, Rooms }
import ./plan { RoomId }

// `promises` has an item for each request, and `holders` one for each room.
pub type Allocation { pub readonly promises: List<Offer?>, pub readonly holders: List<Turn?> }
  // A promised room is held by that party. A room has one holder, so it can't be promised to two.
  claim every turn, promise in @promises {
    if promise is some(offer) { are_held_by(@holders, offer.rooms, turn) }
  }
  // No room is held back without a promise.
  claim every room, holder in @holders {
    if holder is some(turn) {
      @promises.get(turn) is some(some(offer)) and offer.rooms.has(room)
    }
  }

pub proof fn no_room_is_promised_twice(given: Allocation, a: Turn, b: Turn) {
  require a != b
  claim if given.promises.get(a) is some(some(one)) and given.promises.get(b) is some(some(other)) {
    not one.rooms.overlaps(other.rooms)
  }
}

spec fn are_held_by(holders: [Turn?], rooms: Rooms, turn: Int) -> Bool {
  (holders.get(rooms.first) is some(some(holder)) and holder == turn)
    and if rooms.second is some(second) {
      holders.get(second) is some(some(other)) and other == turn
    }
}

// Whether every promise is one of the offers that its party could take.
pub spec fn Allocation.is_from(self, market: Market) -> Bool {
  @promises.size == market.requests.size and every turn, promise in @promises {
    if promise is some(offer) { market.is_offered(turn, offer) }
  }
}

pub fn Allocation.new(market: Market) -> Allocation {
  Allocation {
    promises: List.filled(market.requests.size, none),
    holders: List.filled(market.room_count, none),
  }
}

spec fn Allocation.has_free(self, rooms: Rooms) -> Bool {
  every room: RoomId {
    if rooms.has(room) { @holders.get(room) is not some(some(_)) }
  }
}

pub fn Allocation.are_free(self, rooms: Rooms) -> Bool {
  rooms.ends().all(room => @holders[room] is none)
}

pub fn Allocation.promise(edit self, turn: Turn, offer: Offer) {
  proved require @promises.get(turn) is some(none) and @has_free(offer.rooms)

  @promises[turn] = offer
  @holders[offer.rooms.first] = turn
  if offer.rooms.second is some(second) { @holders[second] = turn }
}

pub fn Allocation.release(edit self, turn: Turn) {
  offer = @promises[turn] else return
  @holders[offer.rooms.first] = none
  if offer.rooms.second is some(second) { @holders[second] = none }
  @promises[turn] = none
}
