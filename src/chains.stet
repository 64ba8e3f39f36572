// Finds the rooms that a party could get by a chain of moves: it takes another party's, that party
// takes a third's, and so on.
//
// A chain has only single guests or only families, so each takes exactly what the next gives up.
import ./allocation { Allocation }
import ./demand { Market, Turn }
import ./offers { Offer, Rooms }
import ./plan { RoomId }

// How many of the offers on its list a party will accept. They're soonest first.
pub type Window = Size

// A party takes the offer at this position of its list.
pub data Step { turn: Turn, at: Size }

pub fn Step.offer(self, market: Market) -> Offer { market.offers_for(@turn)[@at] }

pub type Chains {
  // For each party that's in a chain, the step that takes its rooms.
  pub readonly pushed_by: List<Step?>,
  // The last step of the shortest chain that ends in free rooms. The search stops there.
  pub readonly to_free_rooms: Step? = none,
  // Steps that would end a chain, if a party that can't join it weren't in the way.
  pub readonly blocked: List<Step> = [],
  // For each room, whether a single guest in a chain would accept it.
  pub readonly is_wanted: List<Bool>,
}

pub fn Chains.new(market: Market, given: Allocation, windows: [Window], first: Turn) -> Chains {
  var queue: List<Turn> = [first], next = 0
  var chains = Chains {
    pushed_by: List.filled(market.requests.size, none),
    is_wanted: List.filled(market.room_count, false),
  }

  // Parties of a kind share a list, so each carries on from where the others got to in it.
  var scanned: List<Size> = List.filled(market.offers.size, 0)
  while queue.get(next) is some(turn) {
    next += 1
    kind = market.requests[turn].kind
    offers = market.offers[kind]
    for at in scanned[kind]..windows[turn] {
      (rooms, step) = (offers[at].rooms, Step { turn, at })
      if rooms.second is none and replace(edit chains.is_wanted[rooms.first], true) { continue }
      if given.are_free(rooms) {
        chains.to_free_rooms = step
        return chains
      }

      rival = party_with_just(market, given, rooms) else {
        chains.blocked.push(step)
        continue
      }

      if chains.pushed_by[rival] is none {
        chains.pushed_by[rival] = step
        queue.push(rival)
      }
    }

    scanned[kind] = max(scanned[kind], windows[turn])
  }

  chains
}

// Returns the party that has these rooms and no other.
fn party_with_just(market: Market, given: Allocation, rooms: Rooms) -> Turn? {
  rival = try given.promised_to[rooms.first]
  is_exact = if rooms.second is some(second) {
    given.promised_to[second] == rival
  } else {
    not market.needs_a_pair(rival)
  }

  if is_exact { rival } else { none }
}

// Whether the first party plainly can't be placed, whoever moves. This gathers rooms until that
// party can't avoid them, and nobody who has one or two of them could do with fewer. If none of
// them is free, they're overbooked.
pub fn is_hopeless(market: Market, given: Allocation, windows: [Window], first: Turn) -> Bool {
  var queue: List<Turn> = [first], next = 0, is_gathered = List.filled(market.room_count, false)
  var scanned: List<Size> = List.filled(2 * market.offers.size, 0)
  while queue.get(next) is some(turn) {
    next += 1
    kind = market.requests[turn].kind
    has_two = market.needs_a_pair(turn)
      and given.promises[turn] is some(own)
      and own.rooms.ends().all(room => is_gathered[room])
    list = 2 * kind + if has_two { 1 } else { 0 }
    for at in scanned[list]..windows[turn] {
      rooms = market.offers[kind][at].rooms
      if not has_two and rooms.ends().any(room => is_gathered[room]) { continue }
      wanted = if has_two { rooms } else { Rooms { first: scarcer(given, rooms) } }
      for room in wanted.ends() {
        if replace(edit is_gathered[room], true) { continue }
        queue.push(given.promised_to[room] else return false)
      }
    }

    scanned[list] = max(scanned[list], windows[turn])
  }

  true
}

// Of two rooms, the one whose party is served first is likelier to be in short supply.
fn scarcer(given: Allocation, rooms: Rooms) -> RoomId {
  rooms.ends().min_by(room => given.promised_to[room] else given.promises.size)
    else panic("there's always a first room")
}
