// Proposes changes in cleaning order that might help a party. Judging one means matching every
// guest again, so this picks a few that are promising.
import ./demand { Turn }
import ./forecast { Forecast }
import ./minutes { Minute }
import ./offers { Rooms }
import ./plan { AttendantId, RoomId }
import ./rota { Move, Place }
import ./schedule { Situation }

// How many rooms, rival parties and other attendants to consider.
pub table Effort | rooms: Int | rivals: Int | helpers: Size {
  quick          | 3          | 2           | 2
  thorough       | 8          | 5           | 5
}

const places_per_list = 2

// Some rooms for this party have to be ready by `deadline`. Being before `aim` gains nothing.
data Goal { turn: Turn, aim: Minute, deadline: Minute }

// A way for one attendant to get some rooms ready in time.
data Placing { attendant: AttendantId, moves: List<Move> }

pub fn propose(forecast: Forecast, turn: Turn, effort: Effort) -> List<List<Move>> {
  var proposals = List<List<Move>>()
  for goal in goals(forecast, turn, effort) {
    var tried = 0
    for late in late_rooms(forecast, goal) {
      ways = ways_to_hurry(forecast.situation, late, goal, effort)
      proposals.extend(ways)
      if not ways.is_empty() { tried += 1 }
      if tried == effort.rooms { break }
    }
  }

  proposals
    + ways_to_clear_the_path(forecast, turn)
    + ways_to_share_a_pair(forecast, turn, effort)
    + ways_to_add_a_room(forecast, turn)
    + ways_to_fit_in_a_room(forecast, turn, effort)
}

// Somebody else takes one of a family's rooms, so that the other is started sooner.
fn ways_to_share_a_pair(forecast: Forecast, turn: Turn, effort: Effort) -> List<List<Move>> {
  offer = forecast.given.promises[turn] else return []
  (situation, rooms) = (forecast.situation, offer.rooms.list())
  if rooms.count(room => situation.house.needs_cleaning(room)) < 2 { return [] }
  goal = Goal { turn, aim: forecast.market.requests[turn].due, deadline: offer.ready - 1 }
  rooms.flat_map(room => ways_to_hurry(situation, [room], goal, effort))
}

// A room that's left over or on no list needn't suit the party, if it lets another give up one that
// does.
fn ways_to_add_a_room(forecast: Forecast, turn: Turn) -> List<List<Move>> {
  if forecast.wait(turn) is not none or forecast.market.offers_for(turn).is_empty() { return [] }
  house = forecast.situation.house
  rooms: List<RoomId> = List.filled_by(house.rooms.size, room => room)
  hand_over(
    forecast.situation,
    rooms.filter(room => house.needs_cleaning(room) and forecast.ready[room] is none),
  )
}

// A left-over room is cleaned in place of another, or somebody takes a room that's in its way.
fn ways_to_fit_in_a_room(forecast: Forecast, turn: Turn, effort: Effort) -> List<List<Move>> {
  (situation, rota) = (forecast.situation, forecast.situation.house.rota)
  wanted = useful_left_overs(forecast, turn)
  var rooms = copy wanted.first_items(effort.rooms)
  put_off = rooms.filter_map(room => way_to_put_off_a_spare_room(forecast, room))
  if forecast.wait(turn) is none {
    owners = Set.of(rooms.filter_map(room => rota.attendant_for(room))).keys()
    in_the_way =
      owners.flat_map(owner => rota.list(owner)).filter(room => forecast.ready[room] is not none)
    rooms.extend(in_the_way.first_items(effort.rooms))
  }

  goal = Goal { turn, aim: forecast.market.requests[turn].due, deadline: Minute.max_value() }
  put_off + rooms.flat_map(room => ways_to_hurry(situation, [room], goal, effort))
}

// Those that suit the party come first. Any other may let a rival give up a room that does.
fn useful_left_overs(forecast: Forecast, turn: Turn) -> List<RoomId> {
  choices = forecast.demand.choices_for(turn)
  suitable = forecast.left_over.filter(room => choices.any(rooms => rooms.has(room)))
  if forecast.market.offers_for(turn).is_empty() { return suitable }
  Set.of(suitable + forecast.left_over).keys()
}

// Moving up a left-over room alone would push out the last on the list, which may be promised. So
// the promised ones go with it, ahead of the last room that nobody is counting on.
fn way_to_put_off_a_spare_room(forecast: Forecast, wanted: RoomId) -> List<Move>? {
  (rota, promised_to) = (forecast.situation.house.rota, forecast.given.promised_to)
  list = rota.list(try rota.attendant_for(wanted))
  spare =
    try list.find_last_where(room => forecast.ready[room] is not none and promised_to[room] is none)
  promised = list[spare + 1..].filter(room => promised_to[room] is not none)
  (promised + [wanted]).map(room => Move { room, place: :before(list[spare]) })
}

// A room that comes before the party's is handed to the attendant with the least to do.
fn ways_to_clear_the_path(forecast: Forecast, turn: Turn) -> List<List<Move>> {
  offer = forecast.given.promises[turn] else return []
  rota = forecast.situation.house.rota
  owners = offer.rooms.list().filter_map(room => rota.attendant_for(room))
  in_the_way = rota.jobs
    .filter(job => owners.has(job.attendant) and not offer.rooms.has(job.room))
    .filter(job => forecast.ready[job.room] is some(at) and at < offer.ready)
  hand_over(forecast.situation, in_the_way.map(job => job.room))
}

// Proposes each room for the end of the idlest list that has time for it.
fn hand_over(situation: Situation, rooms: [RoomId]) -> List<List<Move>> {
  helpers = idlest_first(situation)
  rooms.filter_map(room => {
    helper = try helpers.first_where(attendant => has_time_for(situation, attendant, [room]))
    List.filled(1, Move { room, place: :end_of(helper) })
  })
}

// Either the party gets an earlier room, or a rival who has one gets another and gives it up.
fn goals(forecast: Forecast, turn: Turn, effort: Effort) -> List<Goal> {
  (requests, promises) = (forecast.market.requests, forecast.given.promises)
  deadline = promises[turn].map(offer => offer.ready - 1) else Minute.max_value()
  var found: List<Goal> = [Goal { turn, aim: requests[turn].due, deadline }]
  for offer in forecast.market.offers_for(turn) {
    if offer.ready > deadline or found.size > effort.rivals { break }
    for room in offer.rooms.list() {
      rival = forecast.given.promised_to[room] else continue
      if found.any(goal => requests[goal.turn].kind == requests[rival].kind) { continue }
      served =
        requests[rival].served_at(promises[rival] else panic("that room is promised to this party"))
      found.push(Goal { turn: rival, aim: served, deadline: served })
    }
  }

  found
}

// Lists the uncleaned rooms of each choice that would suit the goal but won't be ready in time. The
// party's own come first, then those that nobody is counting on, and then those needed last.
fn late_rooms(forecast: Forecast, goal: Goal) -> List<List<RoomId>> {
  choices = forecast.demand.choices_for(goal.turn)
  house = forecast.situation.house
  var found = Set<List<RoomId>>()
  for choice in choices.sorted_by(rooms => preference(forecast, goal.turn, rooms)) {
    rooms = choice.list().sorted()
    late = rooms.filter(room => not (forecast.ready[room] is some(at) and at <= goal.deadline))
    if late.is_empty() or not late.all(room => house.needs_cleaning(room)) { continue }
    found.add(late)

    // Moving up half of a pair may push back the other half.
    found.add(rooms.filter(room => house.needs_cleaning(room)))
  }

  found.keys()
}

fn preference(forecast: Forecast, turn: Turn, rooms: Rooms) -> (Int, Int) {
  party = rooms.list().filter_map(room => forecast.given.promised_to[room]).min() else return (1, 0)
  if party == turn { (0, 0) } else { (2, -party) }
}

// One attendant does all the rooms, or two attendants do one each.
fn ways_to_hurry(
  situation: Situation,
  rooms: [RoomId],
  goal: Goal,
  effort: Effort,
) -> List<List<Move>> {
  var ways = placings(situation, rooms, goal, effort).map(placing => placing.moves)
  if rooms is [first, second] {
    for_second = placings(situation, [second], goal, effort)
    for one in placings(situation, [first], goal, effort) {
      for other in for_second {
        is_apart = one.attendant != other.attendant
          and one.moves[0].place != :before(second)
          and other.moves[0].place != :before(first)
        if is_apart { ways.push(one.moves + other.moves) }
      }
    }
  }

  ways
}

fn placings(situation: Situation, rooms: [RoomId], goal: Goal, effort: Effort) -> List<Placing> {
  shortlist(situation, rooms, effort).flat_map(attendant => {
    best_places(situation, attendant, rooms, goal)
      .map(place => Placing { attendant, moves: rooms.map(room => Move { room, place }) })
  })
}

// Lists whoever has the rooms now, those who are free soonest and the one with the least to do.
// Only those who could finish the rooms count, so that those who have gone home don't crowd them
// out.
fn shortlist(situation: Situation, rooms: [RoomId], effort: Effort) -> List<AttendantId> {
  rota = situation.house.rota
  by_free_time = staff(situation)
    .filter(attendant => would_finish(situation, attendant, rooms, rooms))
    .sorted_by(attendant => {
      (available_at(situation, attendant), rota.list(attendant).size)
    })

  var chosen = Set.of(rooms.filter_map(room => rota.attendant_for(room)))
  chosen.extend(by_free_time.first_items(effort.helpers))
  idlest = idlest_first(situation).first_where(helper => has_time_for(situation, helper, rooms))
  if idlest is some(attendant) { chosen.add(attendant) }
  chosen.keys()
}

// Returns when she's free, put back by any time that her next room would spend waiting for her.
fn available_at(situation: Situation, attendant: AttendantId) -> Minute {
  (hours, length) = (situation.house.hours[attendant], situation.pace.cleaning[attendant])
  hours.finish(hours.next_at_work(situation.free_at(attendant)), length) - length
}

// This goes by the length of each list, and by any breaks or late start that would hold it up.
fn idlest_first(situation: Situation) -> List<AttendantId> {
  done_at = staff(situation).map(attendant => {
    (hours, count) = (situation.house.hours[attendant], situation.house.rota.list(attendant).size)
    hours.finish(hours.next_at_work(situation.now), (count + 1) * situation.pace.overall)
  })

  staff(situation).sorted_by(attendant => done_at[attendant])
}

// Whether she'd finish these rooms if they were last on her list.
fn has_time_for(situation: Situation, attendant: AttendantId, rooms: [RoomId]) -> Bool {
  others = situation.house.rota.list(attendant).filter(room => not rooms.has(room))
  would_finish(situation, attendant, others + rooms, rooms)
}

fn would_finish(
  situation: Situation,
  attendant: AttendantId,
  list: [RoomId],
  rooms: [RoomId],
) -> Bool {
  if situation.house.hours[attendant].end is none { return true }
  finishes = situation.work_through(attendant, situation.free_at(attendant), list)
  finishes.count(finish => rooms.has(finish.room)) == rooms.size
}

fn staff(situation: Situation) -> List<AttendantId> {
  List.filled_by(situation.pace.cleaning.size, attendant => attendant)
}

// The further down a list the rooms go, the fewer others they push back. So this returns the last
// place that gets them ready soonest, and then the last place that's next best.
fn best_places(
  situation: Situation,
  attendant: AttendantId,
  rooms: [RoomId],
  goal: Goal,
) -> List<Place> {
  others = situation.house.rota.list(attendant).filter(room => not rooms.has(room))
  start = situation.free_at(attendant)
  var by_time = Map<Minute, Place>()
  for at in 0..=others.size {
    finishes = situation.work_through(attendant, start, others[..at] + rooms + others[at..])
    if finishes.count(finish => rooms.has(finish.room)) < rooms.size { break }
    last = finishes.last_where(finish => rooms.has(finish.room)) else panic("they're all finished")
    served = max(situation.inspection_time(last.at), goal.aim)
    if served > goal.deadline or (by_time.size == places_per_list and not by_time.has(served)) {
      break
    }

    by_time[served] = if others.get(at) is some(next) { :before(next) } else { :end_of(attendant) }
  }

  by_time.values()
}
