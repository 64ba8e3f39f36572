// Decides whom to turn out when no chain ends in free rooms, as single guests and families are in
// each other's way.
//
// Trying every way can take exponential time. So a room's price goes up whenever single guests run
// short of rooms like it, or a family is turned out of it, and a family takes the cheapest pair
// that it can reach. That steers the families to the pairs that the others can spare.
import random
import ./allocation { Allocation }
import ./chains { Chains, Step }
import ./demand { Market }
import ./offers { Rooms }
import ./plan { RoomId }

// All of these figures may be tuned. They trade speed against how often a way to place a party is
// missed, and no proved rule rests on them. But a change can alter which rooms are promised, so
// measure README.md's misses and speeds again. There has to be some limit, or a contest that can't
// be won would never end.
const most_pairs_in_a_small_contest = 8
const repeats_for_each_pair = 32
const repeats_in_a_large_contest = 64

// What it adds to a room's price to turn its party out. A family is harder to move than two single
// guests, so its pair costs more than theirs.
const price_of_moving_a_guest = 1
const price_of_moving_a_family = 3

// How much luck it takes to make up for one point of price. So the first tries go by price alone.
const luck_per_price = 2

data History {
  shortages: Int = 0,
  families_turned_out: Int = 0,
  has_been_fought_for: Bool = false,
  // Single guests have been short of just this room, so no family can have it.
  is_for_singles: Bool = false,
}

// One attempt to place a party.
pub type Contest {
  rooms: List<History>,
  // Each time that a family is turned out of a room, one of these goes up. It's a repeat if a
  // family has lost that room before. So the first roughly counts the pairs that are being fought
  // over.
  first_turnings_out: Int = 0,
  repeats: Int = 0,
  // Any seed would do, but it has to be fixed. Otherwise two boards could promise different rooms,
  // and a suggestion might not give the waits that its trial did.
  lots: random.Rng = random.new(0),
}

pub fn Contest.new(market: Market) -> Contest {
  Contest { rooms: List.filled(market.room_count, History {}) }
}

// Returns the blocked step to take, or none to give up.
pub fn Contest.choose(edit self, market: Market, given: Allocation, chains: Chains) -> Step? {
  if @is_spent() { return none }
  step = try if market.is_offered_pairs((try chains.blocked.first()).turn) {
    @choose_pair(market, given, chains)
  } else {
    @choose_room(market, chains)
  }

  @note_turning_out(market, given, step.offer(market).rooms)
  step
}

// The hotel's size doesn't come into this. A contest over many pairs is costly, and has so many
// ways out that it seldom needs a repeat, while one over a few may have just one.
fn Contest.is_spent(self) -> Bool {
  is_small = @first_turnings_out <= most_pairs_in_a_small_contest
  limit = if is_small {
    repeats_for_each_pair * @first_turnings_out
  } else {
    repeats_in_a_large_contest
  }

  @repeats > limit
}

// This grows with the repeats, or a contest could go round in circles and never try the right pair.
fn Contest.luck(edit self) -> Int { @lots.below(1 + @repeats) }

// The families that are in the way take turns to make room. One that has just won its rooms goes
// last, or a long series of moves would keep being undone.
fn Contest.choose_room(edit self, market: Market, chains: Chains) -> Step? {
  for room, is_wanted in chains.is_wanted {
    if is_wanted { @rooms[room].shortages += 1 }
  }

  if chains.blocked is [only] { @rooms[only.offer(market).rooms.first].is_for_singles = true }
  chains.blocked.min_by(step => {
    history = @rooms[step.offer(market).rooms.first]
    (history.families_turned_out, history.has_been_fought_for, @luck())
  })
}

fn Contest.choose_pair(edit self, market: Market, given: Allocation, chains: Chains) -> Step? {
  chains.blocked
    .filter(step => not step.offer(market).rooms.ends().any(room => @rooms[room].is_for_singles))
    .min_by(step => {
      price = step.offer(market).rooms.ends().sum(room => @price(market, given, room))
      luck_per_price * price + @luck()
    })
}

fn Contest.price(self, market: Market, given: Allocation, room: RoomId) -> Int {
  history = @rooms[room]
  upheaval = match given.promised_to[room] {
    none => 0
    some(rival) => if market.is_offered_pairs(rival) {
      price_of_moving_a_family
    } else {
      price_of_moving_a_guest
    }
  }

  history.shortages + history.families_turned_out + upheaval
}

fn Contest.note_turning_out(edit self, market: Market, given: Allocation, taken: Rooms) {
  for room in taken.list() {
    @rooms[room].has_been_fought_for = true
    rival = given.promised_to[room] else continue
    if not market.is_offered_pairs(rival) { continue }
    if @rooms[room].families_turned_out == 0 { @first_turnings_out += 1 } else { @repeats += 1 }
    lost = given.promises[rival] else panic("that room is promised to this party")
    for half in lost.rooms.ends() { @rooms[half].families_turned_out += 1 }
  }
}
