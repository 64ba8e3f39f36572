import random
import ./helpers { hotel }
import ./minutes { Minute }
import ./search
import ./small_hotels { SmallHotel }
import ./sold_out_hotels { small_sold_out_hotel }

// Gives each party the first free rooms, with no thought for the next.
fn greedy(market: Market) -> Allocation {
  var given = Allocation(market)
  for turn in 0..market.requests.size {
    offer =
      market.offers_for(turn).first_where(listed => given.are_free(listed.rooms)) else continue
    given.promise(turn, offer)
  }

  given
}

fn settled_rooms(plain_room_ready: Int) -> List<Int?> {
  plan = hotel("room 0: accessible; room 1:; guest 0:30 A: any; guest 0:40 B: accessible")
  market = SmallHotel { plan, ready: [0, plain_room_ready] }.market()
  var given = greedy(market)
  settle(market, [true, false], edit given)
  given.promises.map(promise => promise.map(offer => Int(offer.rooms.first)))
}

test "a flexible guest is moved, but only to a room that's as early" {
  expect settled_rooms(30) == [1, 0]
  expect settled_rooms(31) == [0, none]
}

test "settling delays nobody, and leaves the search's answer alone" {
  var changed = 0
  for seed in 0..1000 {
    market = SmallHotel(seed).market()
    expect find_swap(market, search.allocate(market)) is none

    before = greedy(market)
    var after = copy before
    settle(market, List.filled_by(market.room_count, room => (seed >> room) % 2 == 1), edit after)
    if after.promises != before.promises { changed += 1 }
    for turn, request in market.requests {
      had = before.promises[turn] else continue
      expect after.promises[turn] is some(has) and request.served_at(has) <= request.served_at(had)
    }
  }

  expect changed > 20
}

fn times_in(market: Market, given: Allocation) -> List<Minute?> {
  List.filled_by(given.promises.size, turn => {
    given.promises[turn].map(offer => market.requests[turn].served_at(offer))
  })
}

// It has a few rooms to spare, and most guests can only reach them if others move.
fn nearly_full_hotel(seed: Int) -> SmallHotel {
  var small = small_sold_out_hotel(seed, 1 + seed % 2)
  _ = small.plan.parties.remove(seed % small.plan.parties.size)
  small.plan.parties.sort_by(party => party.expected)
  small
}

test "no vital room is promised if the same guests could all be as early without it" {
  set_time_limit(120s)
  is_nearly_full = each(false, true)
  var rng = random.new(0), missed = List<Int>(), freed = 0
  for seed in 0..3000 {
    small = if is_nearly_full { nearly_full_hotel(seed) } else { SmallHotel(seed) }
    market = small.market()
    vital = List.filled_by(market.room_count, _ => rng.below(4) == 0)
    before = search.allocate(market)
    var given = copy before
    settle(market, vital, edit given)
    times = times_in(market, given)
    expect (seed, times) == (seed, times_in(market, before))

    rooms = List.filled_by(market.room_count, room => Int(room)).filter(room => vital[room])
    kept = rooms.filter(room => given.promised_to[room] is none)
    if rooms.any(room => not kept.has(room) and small.can_do_without(kept + [room], times)) {
      missed.push(seed)
    }

    expect rooms.all(room => kept.has(room) or before.promised_to[room] is not none)
    if given != before { freed += 1 }
  }

  expect missed == [] and freed > 150
}

test "a vital room is freed by a chain of any length, of single guests or of families" {
  (length, size) = (each(1, 2, 3, 150), each(1, 2))
  var lines = List<Text>()
  for link in 0..=length {
    lines.push("room {link}a: to{link} to{link + 1}; room {link}b:; connect {link}a {link}b")
    if link > 0 {
      lines.push("guest 0:00 G{link}: to{link}{if size == 2 { " + any" } else { "" }}")
    }
  }

  plan = hotel(lines.join(";"))
  market = SmallHotel { plan, ready: List.filled(plan.rooms.size, 0) }.market()
  var given = search.allocate(market)
  expect given.promised_to[0] == 0
  settle(market, List.filled_by(market.room_count, room => room == 0), edit given)
  expect given.promised_to[0] is none and given.promises.all(promise => promise is not none)
}

// Each link is a pair of rooms, and its party would take that or the next. They start out as early
// in the chain as they can be, and the rooms are in any order in the plan.
fn mixed_chain(length: Size, edit rng: random.Rng) -> (Market, List<Bool>, Allocation) {
  var links: List<Int> = List.filled_by(length + 1, link => link), lines = List<Text>()
  rng.shuffle(edit links)
  for link in links {
    lines.push("room {link}a: to{link} to{link + 1}; room {link}b:; connect {link}a {link}b")
  }

  for link in 1..=length {
    lines.push("guest 0:00 G{link}: to{link}{if rng.below(2) == 0 { " + any" } else { "" }}")
  }

  plan = hotel(lines.join(";"))
  market = SmallHotel { plan, ready: List.filled(plan.rooms.size, 0) }.market()
  var given = Allocation(market)
  for turn in 0..length {
    offer =
      market.offers_for(turn).first_where(listed => plan.number(listed.rooms.first) == "{turn}a")
    given.promise(turn, offer else panic("that room suits the party"))
  }

  (market, plan.rooms.map(room => room.number == "0a"), given)
}

test "a vital room is freed by a long chain that mixes single guests and families" {
  set_time_limit(120s)
  length = each(3, 10, 30, 150)
  var rng = random.new(0)
  for _ in 0..20 {
    (market, vital, before) = mixed_chain(length, edit rng)
    var given = copy before
    settle(market, vital, edit given)
    expect given.promised_to[vital.find(true) else panic("one is vital")] is none
    expect given.promises.all(promise => promise is not none)
  }
}
