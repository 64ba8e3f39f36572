// The afternoon as it looks now: when each room will be ready, who gets it and who waits.
import ./allocation { Allocation }
import ./demand { Demand, Market, Turn }
import ./fairness
import ./house { Entry, Refusal }
import ./minutes { Minute }
import ./offers { Offer }
import ./pace
import ./plan { PartyId, Plan, RoomId }
import ./rota { Move }
import ./schedule { Situation }
import ./search

// The minutes that a party has yet to spend in the lobby, or none if there's no room for it.
pub type Wait = Int?

// What a change would lead to. `waits` has an item for each request.
pub data Outcome { waits: List<Wait>, left_over: List<RoomId> }

// Only `new` makes one, so its claims are true of every forecast.
pub type Forecast {
  pub readonly situation: Situation,
  pub readonly refusals: List<Refusal?>,  // for each entry
  pub readonly ready: List<Minute?>,      // for each room
  pub readonly left_over: List<RoomId>,
  pub readonly demand: Demand,
  pub readonly vital: List<Bool>,  // for each room
  pub readonly market: Market,
  pub readonly given: Allocation,
  pub readonly waits: List<Wait>,  // for each request
}

pub fn Forecast.new(plan: Plan, entries: [Entry], now: Minute) -> Forecast {
  claim result.situation.now == now and result.situation.house.follows(plan, entries)

  // A party leaves the board when the log checks it in, and only then.
  claim every party in 0..plan.parties.size {
    (any request in result.market.requests { request.party == party })
      == not house.has_checked_in(entries, party)
  }

  // The queue follows the plan and the log, and has nobody twice.
  claim every later, request in result.market.requests {
    every ahead in result.market.requests[..later] {
      goes_first(plan, entries, ahead.party, request.party)
    }
  }

  // A wait runs from when the party is due until its rooms are ready.
  claim result.waits.size == result.market.requests.size
  claim every turn, request in result.market.requests {
    request.due == due_time(plan, entries, now, request.party)
      and is_wait(result.waits[turn], request.due, result.given.promises[turn])
  }

  // A room counts as ready just when it has passed inspection, with nobody in it.
  claim result.ready.size == plan.rooms.size
  claim every room, ready_at in result.ready {
    (ready_at is some(at) and at <= now) == house.is_ready(plan, entries, room)
  }

  // An inspection that's accepted makes its room ready, until something else happens there.
  claim result.refusals.size == entries.size
  claim every at, entry in entries {
    if entry.event is :inspected(room)
        and result.refusals[at] is none
        and house.is_left_alone(plan, entries, at, room) {
      house.is_ready(plan, entries, room)
    }
  } by {
    house.an_accepted_inspection_lasts(plan, entries)
  }

  // A promised room has nobody checked in, and a party only has it now if it has passed inspection.
  claim every promise in result.given.promises {
    every room: RoomId {
      if promise is some(offer) and offer.rooms.has(room) {
        not house.is_let(entries, room)
          and (offer.ready > now or house.is_ready(plan, entries, room))
      }
    }
  }

  // A held room is promised to nobody.
  claim every promise in result.given.promises {
    every room, status in result.situation.house.rooms {
      if promise is some(offer) and status is :held { not offer.rooms.has(room) }
    }
  }

  // Unless its cleaning has begun, a promised room is cleaned within somebody's shift, and not
  // during her breaks. So one that's left over is promised to nobody.
  claim every promise in result.given.promises {
    every room, status in result.situation.house.rooms {
      if promise is some(offer) and offer.rooms.has(room) {
        not result.left_over.has(room)
          and if status is :occupied(_) | :dirty { result.situation.has_time(room, offer.ready) }
      }
    }
  }

  // While a guest is in a room, no time that's shown or promised for it counts on cleaning it
  // before they last said that they'd leave.
  claim every room, ready_at in result.ready {
    if ready_at is some(at) and house.leaving_time(plan, entries, room) is some(leaves) {
      result.situation.has_time_after(leaves, room, at)
    }
  }

  // So nobody is told that they can have a room before its guest has left and it's been inspected.
  claim every promise in result.given.promises {
    every room: RoomId {
      if promise is some(offer)
          and offer.rooms.has(room)
          and house.leaving_time(plan, entries, room) is some(leaves) {
        leaves + result.situation.pace.inspection <= offer.ready
      }
    }
  }

  // Promises are made fairly, from all the rooms that suit a party and no others.
  claim result.given.is_from(result.market) and fairness.is_fair(result.market, result.given)
  claim every turn, request in result.market.requests {
    every offer: Offer {
      result.market.is_offered(turn, offer)
        == (offers.suits(plan, plan.parties[request.party].need, offer.rooms)
          and offers.is_timed(offer, result.ready))
    }
  }

  // Nobody has a room that another can't do without, if other rooms are free and as early. That's
  // so even when it's half of a pair whose other half has no time.
  claim fairness.spares(result.market, result.given, result.vital)
  claim result.demand.is_for(plan) and result.demand.requests == result.market.requests
  claim every kind in 0..result.demand.kinds.size {
    any request in result.demand.requests { request.kind == kind }
  }

  claim result.vital.size == plan.rooms.size
  claim every room, is_vital in result.vital {
    is_vital == result.demand.depends_on(result.situation.house.rooms, room)
  }

  (today, refusals) = house.replay(plan, entries)
  situation = Situation {
    pace: pace.learn(plan, today.timings(), today.inspection_delays, now),
    house: today,
    now,
  }

  ready = situation.ready_times()
  demand = Demand(plan, situation.house.parties, now)
  market = demand.market(ready)
  vital = demand.vital_rooms(situation.house.rooms)
  given = match_guests(market, vital)
  Forecast {
    left_over: situation.left_over(ready),
    situation,
    refusals,
    ready,
    demand,
    vital,
    waits: waits_of(market, given),
    market,
    given,
  }
}

// Guests in the lobby go first, in the order that they came, and then the rest by expected time. A
// tie goes to the one listed first.
spec fn goes_first(plan: Plan, entries: [Entry], a: PartyId, b: PartyId) -> Bool {
  place_in_line(plan, entries, a) < place_in_line(plan, entries, b)
}

spec fn place_in_line(plan: Plan, entries: [Entry], party: PartyId) -> (Int, Minute, Int) {
  if house.arrival_time(entries, party) is some(since) { return (0, since, party) }
  (1, expected_time(plan, party), party)
}

// A guest who is in the lobby, or is late, is due now.
spec fn due_time(plan: Plan, entries: [Entry], now: Minute, party: PartyId) -> Minute {
  if house.arrival_time(entries, party) is none {
    max(expected_time(plan, party), now)
  } else {
    now
  }
}

spec fn expected_time(plan: Plan, party: PartyId) -> Minute {
  plan.parties.get(party)?.expected else 0
}

spec fn is_wait(wait: Wait, due: Minute, promise: Offer?) -> Bool {
  offer = promise else return wait is none
  wait is some(length) and length == max(offer.ready - due, 0)
}

fn match_guests(market: Market, vital: [Bool]) -> Allocation {
  var given = search.allocate(market)
  fairness.settle(market, vital, edit given)
  given
}

fn waits_of(market: Market, given: Allocation) -> List<Wait> {
  List.filled_by(market.requests.size, turn => {
    request = market.requests[turn]
    request.served_at(try given.promises[turn]) - request.due
  })
}

pub fn Forecast.wait(self, turn: Turn) -> Wait { @waits[turn] }

// Returns what these moves would lead to, if they can be made.
pub fn Forecast.outcome_of(self, moves: [Move]) -> Outcome? {
  moved = try @situation.house.after(moves)
  trial = Situation { house: moved, pace: @situation.pace, now: @situation.now }
  ready = trial.ready_times()
  market = @demand.market(ready)
  Outcome {
    waits: waits_of(market, match_guests(market, @vital)),
    left_over: trial.left_over(ready),
  }
}

// A move that's accepted as the log's last entry gives the same queue, and the trial's outcome.
pub proof fn a_logged_move_gives_the_trials_outcome(
  plan: Plan,
  entries: [Entry],
  now: Minute,
  moves: List<Move>,
  before: Forecast,
  after: Forecast,
) {
  require entries.last() is some(last) and last.event == :moved(moves)
  require Forecast(plan, entries[..entries.size - 1], now) returns _
  require identical(before, Forecast(plan, entries[..entries.size - 1], now))
  require Forecast(plan, entries, now) returns _, identical(after, Forecast(plan, entries, now))
  require after.refusals.last() is some(none)
  claim after.market.requests == before.market.requests
  claim if before.outcome_of(moves) returns outcome {
    outcome == Outcome { waits: after.waits, left_over: after.left_over }
  }

  // The two forecasts start from houses that differ only in their lists.
  prove before.situation.house.differs_by(after.situation.house, moves)
}

// Lists the parties with no room first, and then the longest waits.
pub fn Forecast.worst_first(self) -> List<Turn> {
  claim result.size == @market.requests.size
  claim every turn: Turn { result.has(turn) == (turn < @market.requests.size) }
  claim every at in 1..result.size {
    if @wait(result[at - 1]) is some(above) { @wait(result[at]) is some(below) and below <= above }
  }

  turns: List<Turn> = List.filled_by(@market.requests.size, turn => turn)
  turns.sorted_by(turn => if @wait(turn) is some(length) { (1, -length) } else { (0, 0) })
}
