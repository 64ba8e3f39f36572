// Who still needs a room, in the order that they're served, and what each could be given.
import ./house { Presence, Status }
import ./minutes { Minute }
import ./offers { Offer, Rooms }
import ./plan { Need, PartyId, Plan, RoomId }

// A position in the queue of requests.
pub type Turn = Size

// `due` is when a wait would begin, which is never in the past.
pub data Request { party: PartyId, due: Minute, kind: Size }

// Most guests ask for one of a few things, so those with the same need share a list of choices.
pub type Kind { pub readonly need: Need, pub readonly choices: List<Rooms> }
  claim every rooms in @choices { (rooms.second is none) == (@need.second is none) }

pub data Demand { requests: List<Request>, kinds: List<Kind> }

// The demand under one order of cleaning. `offers` has a list for each kind, soonest first.
pub type Market {
  pub readonly requests: List<Request>,
  pub readonly offers: List<List<Offer>>,
  pub readonly room_count: Size,
}
  // A list has single rooms or pairs, and never both.
  claim every list in @offers {
    every offer in list {
      (offer.rooms.second is none) == (list[0].rooms.second is none)
    }
  }

pub fn Demand.new(plan: Plan, presences: [Presence], now: Minute) -> Demand {
  claim result.is_for(plan)
  claim every party, presence in presences {
    (presence is not :checked_in) == any request in result.requests { request.party == party }
  }

  claim every kind in 0..result.kinds.size {
    any request in result.requests { request.kind == kind }
  }

  claim every request in result.requests { is_due(plan, presences, now, request) }
  claim is_in_order(plan, presences, result.requests.map(request => request.party))

  var demand = Demand { requests: [], kinds: [] }
  parties = queue(plan, presences)
  for at, party in parties {
    invariant demand.requests.map(request => request.party) == parties[..at]

    (need, expected) = (plan.parties[party].need, plan.parties[party].expected)
    kind = demand.kinds.find_where(known => known.need == need) else demand.kinds.size
    if kind == demand.kinds.size {
      demand.kinds.push(Kind { need, choices: offers.suitable(plan, need) })
    }

    due = if presences[party] is :in_lobby(_) { now } else { max(expected, now) }
    demand.requests.push(Request { party, due, kind })
  }

  demand
}

// Whether each request's choices are exactly the rooms that suit its party.
pub spec fn Demand.is_for(self, plan: Plan) -> Bool {
  (every request in @requests {
    request.party < plan.parties.size
      and request.kind < @kinds.size
      and @kinds[request.kind].need == plan.parties[request.party].need
  })
    and every kind in @kinds {
      every rooms: Rooms {
        kind.choices.has(rooms) == offers.suits(plan, kind.need, rooms)
      }
    }
}

spec fn is_due(plan: Plan, presences: [Presence], now: Minute, request: Request) -> Bool {
  presences.get(request.party) is some(presence)
    and plan.parties.get(request.party) is some(party)
    and request.due == if presence is :in_lobby(_) { now } else { max(party.expected, now) }
}

spec fn is_in_order(plan: Plan, presences: [Presence], parties: [PartyId]) -> Bool {
  every later in 0..parties.size {
    every earlier in 0..later { is_ahead(plan, presences, parties[earlier], parties[later]) }
  }
}

spec fn is_ahead(plan: Plan, presences: [Presence], a: PartyId, b: PartyId) -> Bool {
  match (presences.get(a), presences.get(b)) {
    (some(:in_lobby(first)), some(:in_lobby(second))) =>
      first < second or (first == second and a < b)
    (some(:in_lobby(_)), _) => true
    (_, some(:in_lobby(_))) => false
    else => plan.parties.get(a) is some(one)
      and plan.parties.get(b) is some(other)
      and (one.expected < other.expected or (one.expected == other.expected and a < b))
  }
}

// Guests in the lobby come first, in the order that they came, and then the rest as they're due.
fn queue(plan: Plan, presences: [Presence]) -> List<PartyId> {
  claim is_in_order(plan, presences, result)
  claim every party: PartyId {
    result.has(party) == (party < presences.size and presences[party] is not :checked_in)
  }

  parties: List<PartyId> = List.filled_by(presences.size, party => party)
  parties.filter(party => presences[party] is not :checked_in).sorted_by(party => {
    if presences[party] is :in_lobby(since) {
      (0, since)
    } else {
      (1, plan.parties[party].expected)
    }
  })
}

// Lists all that would suit the party, whether or not it will be ready.
pub fn Demand.choices_for(self, turn: Turn) -> [Rooms] { @kinds[@requests[turn].kind].choices }

// Says for each room whether some party can't do without it.
pub fn Demand.vital_rooms(self, statuses: [Status]) -> List<Bool> {
  claim result.size == statuses.size
  claim every room, is_vital in result { is_vital == @depends_on(statuses, room) }

  left = @kinds.map(
    kind => kind.choices.filter(rooms => not rooms.list().any(room => statuses[room] is :taken(_)))
  )
  List.filled_by(statuses.size, room => {
    left.any(choices => not choices.is_empty() and choices.all(rooms => rooms.has(room)))
  })
}

// Whether, for some need, the room is in every choice that hasn't been let, and there is one.
pub spec fn Demand.depends_on(self, statuses: [Status], room: RoomId) -> Bool {
  any kind in @kinds {
    (any rooms in kind.choices { are_unlet(statuses, rooms) })
      and every rooms in kind.choices { rooms.has(room) or not are_unlet(statuses, rooms) }
  }
}

spec fn are_unlet(statuses: [Status], rooms: Rooms) -> Bool {
  statuses.get(rooms.first) is not some(:taken(_))
    and if rooms.second is some(second) { statuses.get(second) is not some(:taken(_)) }
}

pub fn Demand.market(self, ready: [Minute?]) -> Market {
  Market {
    requests: @requests,
    offers: @kinds.map(kind => offers.timed(kind.choices, ready)),
    room_count: ready.size,
  }
}

// Returns the market as it would be if these rooms couldn't be offered.
pub fn Market.without(self, is_barred: [Bool]) -> Market {
  Market {
    ..self,
    offers: @offers.map(
      list => list.filter(offer => not offer.rooms.ends().any(room => is_barred[room]))
    ),
  }
}

pub fn Market.offers_for(self, turn: Turn) -> [Offer] { @offers[@requests[turn].kind] }

// This tells a family from a single guest, so long as it has an offer. That's all the search needs,
// since a party with none is never promised a room, and so is never in anybody's way.
pub fn Market.is_offered_pairs(self, turn: Turn) -> Bool {
  @offers_for(turn).first()?.rooms.second is not none
}

pub spec fn Market.is_offered(self, turn: Int, offer: Offer) -> Bool {
  @requests.get(turn) is some(request)
    and @offers.get(request.kind) is some(list)
    and list.has(offer)
}

// Returns when the party would get its keys.
pub fn Request.served_at(self, offer: Offer) -> Minute { max(@due, offer.ready) }
