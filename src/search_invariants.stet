// What stays true as the search goes, for the proof that it only keeps rooms that were offered.
part of search

// Whether each party has no rooms, or ones that it was offered.
spec fn Search.is_from(self, market: Market) -> Bool {
  @is_suitable(market) and @is_whole(market) and @is_united(market)
}

// Whether each room is in the same place in one of its party's offers.
spec fn Search.is_suitable(self, market: Market) -> Bool {
  @room_of.size == 2 * @windows.size and every slot, held in @room_of {
    if held is some(room) { may_hold(market, slot, room) }
  }
}

// Whether every family has two rooms or none.
spec fn Search.is_whole(self, market: Market) -> Bool {
  every turn in 0..@windows.size {
    @is_filled(2 * turn + 1) == (@is_filled(2 * turn) and needs_two(market, turn))
  }
}

// Whether every family's two rooms were offered together.
spec fn Search.is_united(self, market: Market) -> Bool {
  every turn in 0..@windows.size {
    if @is_filled(2 * turn + 1) { @has_an_offer(market, turn) }
  }
}

spec fn Search.has_an_offer(self, market: Market, turn: Int) -> Bool {
  any offer in listed_for(market, turn) {
    @room_of.get(2 * turn) is some(first)
      and first == offer.rooms.first
      and @room_of.get(2 * turn + 1) is some(second)
      and second == offer.rooms.second
  }
}

spec fn Search.is_filled(self, slot: Int) -> Bool { @room_of.get(slot) is some(some(_)) }

spec fn may_hold(market: Market, slot: Int, room: RoomId) -> Bool {
  any offer in listed_for(market, slot / 2) {
    if slot % 2 == 0 { offer.rooms.first == room } else { offer.rooms.second == room }
  }
}

spec fn needs_two(market: Market, turn: Int) -> Bool {
  listed_for(market, turn).first() is some(offer) and offer.rooms.second is not none
}

spec fn listed_for(market: Market, turn: Int) -> [Offer] {
  request = market.requests.get(turn) else return []
  market.offers.get(request.kind) else []
}

// Whether each room is wanted by a slot that may hold it, and is either filled or being filled.
spec fn Search.are_wishes(self, market: Market, wanted_by: [Slot?], empty: Slot) -> Bool {
  every room, wisher in wanted_by {
    if wisher is some(slot) {
      may_hold(market, slot, room) and (slot == empty or @is_filled(slot))
    }
  }
}
