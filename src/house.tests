import ./plan_file

const four_kings = """
  day 2027-01-08
  room 0 out 11:00: king
  room 1: king
  room 2: king
  room 3: king
  attendant Ana: 0 1 2
  attendant Bo:
  guest 13:00 Lee: king
  """

// The events are ten minutes apart.
fn after(events: [Event]) -> House {
  entries = List.filled_by(events.size, at => Entry { at: at * 10, event: events[at] })
  (house, refusals) = replay(plan_file.parse(four_kings), entries)
  expect refusals.all(refusal => refusal is none)
  house
}

fn walk_in(room: RoomId) -> Event {
  :checked_in(CheckIn { rooms: [room], name: "Walk-in", party: none })
}

test "a cleaning ends at the next start, but only an inspection makes the room ready" {
  expect after([:started(1, none), :started(2, none)]).rooms
    == [:occupied(660), :cleaned(0, 10), :cleaning(0, 10), :dirty]

  house = after([:started(1, none), :departed(0), :started(2, none), :inspected(1)])
  expect house.rooms[1] == :ready(30) and house.rota.list(0) == [0]
  expect house.cleanings == [Cleaning { attendant: 0, span: Span { start: 0, end: 20 } }]
  expect house.inspection_delays == [Delay { minutes: 10, ended: 30 }]
}

test "whatever happens in a ready room, it needs another inspection" {
  event = each(
    Event.departed(1),
    Event.vacated(1),
    Event.leaving(1, 0),
    Event.started(1, none),
    Event.failed(1),
    walk_in(1),
  )
  expect after([:inspected(1), event]).rooms[1] is not :ready(_)
}

test "a room that fails is done next, and the touch-up isn't timed" {
  expect after([:started(2, none), :failed(2)]).rota.list(0) == [2, 0, 1]
  house = after([:started(2, none), :failed(2), :started(2, none), :inspected(2)])
  expect house.cleanings.size == 1 and house.sent_back.is_empty()
}

test "a late departure or a repeated start doesn't disturb a cleaning" {
  expect after([:started(0, none), :departed(0), :started(0, none)]).rooms[0] == :cleaning(0, 0)
}

test "a check-in takes a room off the lists, even if it wasn't ready" {
  house = after([:checked_in(CheckIn { rooms: [1], name: "Lee", party: 0 })])
  expect house.rooms[1] == :taken("Lee") and house.rota.list(0) == [0, 2]
  expect house.parties == [:checked_in]
}

test "what can't have happened is refused" {
  house = after([walk_in(1), :arrived(0)])
  expect house.refusal(:inspected(each(0, 1)), 20) == :occupied
  expect house.refusal(:departed(1), 20) == :checked_in
  expect house.refusal(:leaving(1, 840), 20) == :checked_in
  expect house.refusal(:started(1, 0), 20) == :occupied
  expect house.refusal(:arrived(0), 20) == :already_here
  expect house.refusal(:moved([Move { room: 1, place: :end_of(0) }]), 20) == :not_waiting
  expect house.refusal(:moved([Move { room: 2, place: :before(3) }]), 20) == :no_such_place
}

test "any room can be vacated, which leaves it to be cleaned unless that has begun" {
  house = after([walk_in(1), :started(2, none), :vacated(0), :vacated(1), :vacated(2), :vacated(3)])
  expect house.rooms == [:dirty, :dirty, :cleaning(0, 10), :dirty]
}

test "a check-in to none of the plan's rooms only says that its party is here" {
  slip: Event = :checked_in(CheckIn { rooms: [], name: "Lee", party: 0, unknown_rooms: ["9"] })
  good: Event = :checked_in(CheckIn { rooms: [1], name: "Lee", party: 0 })
  expect after([:departed(0), slip, slip]).parties == [:in_lobby(10)]
  expect after([:arrived(0), slip]).parties == [:in_lobby(0)]
  expect after([slip, good]).parties == [:checked_in]
  expect after([good, :vacated(1), slip]).parties == [:checked_in]
}

test "a late checkout drops the cleaning that's under way, and keeps the finished timings" {
  house = after([:started(1, none), :started(2, none), :leaving(2, 840), :leaving(1, 5)])
  expect house.rooms == [:occupied(660), :occupied(5), :occupied(840), :dirty]
  expect house.room_in_hand(0) is none and house.inspection_delays.is_empty()
  expect house.cleanings == [Cleaning { attendant: 0, span: Span { start: 0, end: 10 } }]
}

test "after a late checkout, a room that had failed has a whole cleaning, which is timed" {
  house = after([:failed(2), :leaving(2, 15), :started(2, none), :inspected(2)])
  expect house.cleanings == [Cleaning { attendant: 0, span: Span { start: 20, end: 30 } }]
}

test "a late checkout keeps its place, or goes last for its cleaner, or else as the plan has it" {
  (events, lists): (List<Event>, List<List<RoomId>>) = each(
    ([], [[0, 1, 2], []]),
    ([:moved([Move { room: 1, place: :end_of(1) }])], [[0, 2], [1]]),
    ([:started(1, 1)], [[0, 2], [1]]),
    ([:started(1, 1), :started(3, 1)], [[0, 2], [1]]),
    ([:started(1, 1), :inspected(1)], [[0, 2, 1], []]),
    ([:inspected(1), :hold([1])], [[0, 2, 1], []]),
    ([:inspected(1), :failed(1)], [[0, 2, 1], []]),
    ([:inspected(1), :started(1, none)], [[0, 2, 1], []]),
    ([walk_in(1), :vacated(1)], [[0, 2, 1], []]),
  )
  house = after(events + [Event.leaving(1, 840)])
  expect house.rooms[1] == :occupied(840) and [house.rota.list(0), house.rota.list(1)] == lists
}

test "a late checkout that nobody has, now or in the plan, is on no list" {
  expect not after([:started(3, none), :leaving(3, 840)]).rota.has(3)
  expect not after([:started(3, 1), :inspected(3), :leaving(3, 840)]).rota.has(3)
}
