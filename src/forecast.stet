// The afternoon as it looks now: when each room will be ready, who gets it and who waits.
import ./allocation { Allocation }
import ./demand { Demand, Market, Turn }
import ./fairness
import ./house { Entry, Refusal }
import ./minutes { Minute }
import ./offers { Offer }
import ./pace
import ./plan { Plan, RoomId }
import ./rota { Move }
import ./schedule { Situation }
import ./search

// The minutes that a party has yet to spend in the lobby, or none if there's no room for it.
pub type Wait = Int?

pub data Forecast {
  situation: Situation,
  refusals: List<Refusal?>,  // for each entry
  ready: List<Minute?>,      // for each room
  demand: Demand,
  market: Market,
  given: Allocation,
}

pub fn Forecast.new(plan: Plan, entries: [Entry], now: Minute) -> Forecast {
  claim result.situation.now == now and result.situation.house.follows(plan, entries)

  // A party leaves the board when the log checks it in, and only then.
  claim every party in 0..plan.parties.size {
    (any request in result.market.requests { request.party == party })
      == not house.has_checked_in(entries, party)
  }

  // A room counts as ready just when it has passed inspection, with nobody in it.
  claim result.ready.size == plan.rooms.size
  claim every room, ready_at in result.ready {
    (ready_at is some(at) and at <= now) == house.is_ready(plan, entries, room)
  }

  // An inspection that's accepted makes its room ready, until something else happens there.
  claim result.refusals.size == entries.size
  claim every at, entry in entries {
    if entry.event is :inspected(room)
        and result.refusals[at] is none
        and not entries[at + 1..].any(later => house.is_about(later.event, room)) {
      house.is_ready(plan, entries, room)
    }
  } by {
    house.an_accepted_inspection_lasts(plan, entries)
  }

  // A promised room has nobody checked in, and a party only has it now if it has passed inspection.
  claim every promise in result.given.promises {
    every room: RoomId {
      if promise is some(offer) and offer.rooms.has(room) {
        not house.is_let(entries, room)
          and (offer.ready > now or house.is_ready(plan, entries, room))
      }
    }
  }

  // Promises are made fairly, from all the rooms that suit a party and no others.
  claim result.given.is_from(result.market) and fairness.is_fair(result.market, result.given)
  claim every turn, request in result.market.requests {
    every offer: Offer {
      result.market.is_offered(turn, offer)
        == (offers.suits(plan, plan.parties[request.party].need, offer.rooms)
          and offers.is_timed(offer, result.ready))
    }
  }

  (today, refusals) = house.replay(plan, entries)
  situation = Situation {
    pace: pace.learn(plan, today.cleanings, today.inspection_delays),
    house: today,
    now,
  }

  ready = situation.ready_times(situation.house.rota)
  demand = Demand(plan, situation.house.parties, now)
  market = demand.market(ready)
  given = match_guests(market)
  Forecast { situation, refusals, ready, demand, market, given }
}

fn match_guests(market: Market) -> Allocation {
  var given = search.allocate(market)
  fairness.settle(market, edit given)
  given
}

fn wait_of(market: Market, given: Allocation, turn: Turn) -> Wait {
  request = market.requests[turn]
  request.served_at(try given.promises[turn]) - request.due
}

pub fn Forecast.wait(self, turn: Turn) -> Wait { wait_of(@market, @given, turn) }

// Returns what everybody's wait would be after these moves, if they can be made.
pub fn Forecast.waits_after(self, moves: [Move]) -> List<Wait>? {
  rota = try @situation.house.rota.after(moves)
  market = @demand.market(@situation.ready_times(rota))
  given = match_guests(market)
  List.filled_by(market.requests.size, turn => wait_of(market, given, turn))
}

// Lists the parties with no room first, and then the longest waits.
pub fn Forecast.worst_first(self) -> List<Turn> {
  claim every turn: Turn { result.has(turn) == (turn < @market.requests.size) }
  claim every at in 1..result.size {
    if @wait(result[at - 1]) is some(above) { @wait(result[at]) is some(below) and below <= above }
  }

  turns: List<Turn> = List.filled_by(@market.requests.size, turn => turn)
  turns.sorted_by(turn => if @wait(turn) is some(length) { (1, -length) } else { (0, 0) })
}
