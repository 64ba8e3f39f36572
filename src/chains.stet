// Finds the rooms that a party could get by a chain of moves: it takes another party's, that party
// takes a third's, and so on.
//
// A chain has only single guests or only families, so each takes exactly what the next gives up.
import ./allocation { Allocation }
import ./demand { Market, Turn }
import ./offers { Offer, Rooms }
import ./plan { RoomId }

// How many of the offers on its list a party will accept. They're soonest first.
pub type Window = Size

// A party takes the offer at this position of its list.
pub data Step { turn: Turn, at: Size }

pub fn Step.offer(self, market: Market) -> Offer { market.offers_for(@turn)[@at] }

pub type Chains {
  // For each party that's in a chain, the step that takes its rooms.
  pub readonly pushed_by: List<Step?>,
  // The last step of the shortest chain that ends in free rooms. The search stops there.
  pub readonly to_free_rooms: Step? = none,
  // Steps that would end a chain, if a party that can't join it weren't in the way.
  pub readonly blocked: List<Step> = [],
  // For each room, whether a single guest in a chain would accept it.
  pub readonly is_wanted: List<Bool>,
}

pub fn Chains.new(market: Market, given: Allocation, windows: [Window], first: Turn) -> Chains {
  var queue: List<Turn> = [first], next = 0
  var chains = Chains {
    pushed_by: List.filled(market.requests.size, none),
    is_wanted: List.filled(market.room_count, false),
  }

  // Parties of a kind share a list, so each carries on from where the others got to in it.
  var scanned: List<Size> = List.filled(market.offers.size, 0)
  while queue.get(next) is some(turn) {
    next += 1
    kind = market.requests[turn].kind
    offers = market.offers[kind]
    for at in scanned[kind]..windows[turn] {
      (rooms, step) = (offers[at].rooms, Step { turn, at })
      if rooms.second is none and replace(edit chains.is_wanted[rooms.first], true) { continue }
      if given.are_free(rooms) {
        chains.to_free_rooms = step
        return chains
      }

      rival = party_with_just(market, given, rooms) else {
        chains.blocked.push(step)
        continue
      }

      if chains.pushed_by[rival] is none {
        chains.pushed_by[rival] = step
        queue.push(rival)
      }
    }

    scanned[kind] = max(scanned[kind], windows[turn])
  }

  chains
}

// Returns the party that has these rooms and no other.
fn party_with_just(market: Market, given: Allocation, rooms: Rooms) -> Turn? {
  rival = try given.promised_to[rooms.first]
  is_exact = if rooms.second is some(second) {
    given.promised_to[second] == rival
  } else {
    not market.is_offered_pairs(rival)
  }

  if is_exact { rival } else { none }
}

// Whether the first party, which has no rooms, can't be placed whoever moves. This only saves the
// time of a contest that would fail. So a wrong "no" is harmless, but a wrong "yes" would lose
// somebody a room.
//
// It gathers a set of rooms, and gives up as soon as one is free. If it gets to the end, then:
// - Every offer that the first party accepts has a gathered room.
// - So has every offer that's accepted by a party with one gathered room.
// - Every offer that's accepted by a family with two gathered rooms has two.
// However those parties move, they need as many gathered rooms as they have now, which is all of
// them. That leaves none for the first party, so a "yes" is safe.
pub fn is_hopeless(market: Market, given: Allocation, windows: [Window], first: Turn) -> Bool {
  var queue: List<Turn> = [first], next = 0, is_gathered = List.filled(market.room_count, false)

  // Parties of a kind carry on from where the others got to in their list. But a scan that gathered
  // one room of each pair won't do for a family that needs two, so the two are kept apart.
  var scanned_for_one: List<Size> = List.filled(market.offers.size, 0)
  var scanned_for_two: List<Size> = List.filled(market.offers.size, 0)
  while queue.get(next) is some(turn) {
    next += 1
    kind = market.requests[turn].kind

    // A family is queued for each of its rooms, so it's seen again once its second is gathered.
    has_two_gathered = market.is_offered_pairs(turn)
      and given.promises[turn] is some(own)
      and own.rooms.ends().all(room => is_gathered[room])
    edit scanned = if has_two_gathered { scanned_for_two[kind] } else { scanned_for_one[kind] }
    for at in scanned..windows[turn] {
      rooms = market.offers[kind][at].rooms
      if not has_two_gathered and rooms.ends().any(room => is_gathered[room]) { continue }
      wanted = if has_two_gathered { rooms } else { Rooms { first: scarcer(given, rooms) } }
      for room in wanted.ends() {
        if replace(edit is_gathered[room], true) { continue }
        queue.push(given.promised_to[room] else return false)
      }
    }

    scanned = max(scanned, windows[turn])
  }

  true
}

// Of two rooms, the one whose party is served first is likelier to be in short supply. This is a
// guess that may be tuned, since `is_hopeless` is safe with either room.
fn scarcer(given: Allocation, rooms: Rooms) -> RoomId {
  rooms.ends().min_by(room => given.promised_to[room] else given.promises.size)
    else panic("there's always a first room")
}
