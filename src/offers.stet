// Which rooms would suit a party, and when.
import ./minutes { Minute }
import ./plan { Need, Plan, RoomId }

// What one party gets: a room, or two that connect.
pub data Rooms { first: RoomId, second: RoomId? = none }

pub data Offer { rooms: Rooms, ready: Minute }

pub fn Rooms.has(self, room: RoomId) -> Bool { @first == room or @second == room }

pub fn Rooms.overlaps(self, other: Rooms) -> Bool {
  other.has(@first) or (@second is some(second) and other.has(second))
}

pub fn Rooms.list(self) -> List<RoomId> {
  if @second is some(second) { [@first, second] } else { [@first] }
}

// This is for loops that can't afford a list. A single room is in it twice.
pub fn Rooms.ends(self) -> [RoomId; 2] { [@first, @second else @first] }

pub spec fn suits(plan: Plan, need: Need, rooms: Rooms) -> Bool {
  if not provides(plan, rooms.first, need.first) { return false }
  wanted = need.second else return rooms.second is none
  second = rooms.second else return false
  provides(plan, second, wanted)
    and second != rooms.first
    and (plan.doors.has((rooms.first, second)) or plan.doors.has((second, rooms.first)))
}

spec fn provides(plan: Plan, room: RoomId, wanted: [Text]) -> Bool {
  room < plan.rooms.size and every feature in wanted { plan.rooms[room].features.has(feature) }
}

// The plainest come first, so that a tie leaves the special rooms for whoever walks in.
pub fn suitable(plan: Plan, need: Need) -> List<Rooms> {
  claim every rooms: Rooms { result.has(rooms) == suits(plan, need, rooms) }

  candidates = if need.second is none { single_rooms(plan) } else { connecting_rooms(plan) }
  candidates
    .filter(rooms => has_features(plan, rooms.first, need.first))
    .filter(rooms => has_second(plan, rooms, need))
    .sorted_by(rooms => plan.rooms[rooms.first].features.size)
}

fn single_rooms(plan: Plan) -> List<Rooms> {
  claim every rooms: Rooms {
    result.has(rooms) == (rooms.first < plan.rooms.size and rooms.second is none)
  }

  List.filled_by(plan.rooms.size, first => Rooms { first })
}

fn connecting_rooms(plan: Plan) -> List<Rooms> {
  claim every rooms: Rooms {
    result.has(rooms)
      == (rooms.second is some(second)
        and (plan.doors.has((rooms.first, second)) or plan.doors.has((second, rooms.first))))
  }

  plan.doors.map(((first, second)) => Rooms { first, second })
    + plan.doors.map(((second, first)) => Rooms { first, second })
}

fn has_features(plan: Plan, room: RoomId, wanted: [Text]) -> Bool {
  features = plan.rooms[room].features
  wanted.all(feature => features.has(feature))
}

fn has_second(plan: Plan, rooms: Rooms, need: Need) -> Bool {
  wanted = need.second else return true
  rooms.second is some(second) and second != rooms.first and has_features(plan, second, wanted)
}

// Whether the offer's time is when the last of its rooms is ready.
pub spec fn is_timed(offer: Offer, ready: [Minute?]) -> Bool {
  some(some(first)) = ready.get(offer.rooms.first) else return false
  other = offer.rooms.second else return offer.ready == first
  ready.get(other) is some(some(second)) and offer.ready == max(first, second)
}

// Returns those of the choices that will be ready at all, soonest first.
pub fn timed(choices: [Rooms], ready: [Minute?]) -> List<Offer> {
  claim every offer: Offer {
    result.has(offer) == (choices.has(offer.rooms) and is_timed(offer, ready))
  }

  choices
    .filter_map(rooms => rooms.ready_time(ready).map(at => Offer { rooms, ready: at }))
    .sorted_by(offer => offer.ready)
}

pub fn Rooms.ready_time(self, ready: [Minute?]) -> Minute? {
  first = try ready[@first]
  second = @second else return first
  max(first, try ready[second])
}
