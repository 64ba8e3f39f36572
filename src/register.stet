// Who is checked in to which room. A room can have several parties, since the log is believed.
import ./house { Entry, Event }
import ./plan { PartyId, Plan, RoomId }

pub data Stay { room: RoomId, name: Text, party: PartyId? }

pub type Register { pub readonly stays: List<Stay> = [] }

// What a family has once one of its check-ins has been noted.
pub type Share = half(RoomId) | whole(PartyId)

pub fn Register.new() -> Register { Register {} }

pub spec fn Register.follows(self, entries: [Entry]) -> Bool {
  every party: PartyId {
    every room: RoomId { @has(party, room) == house.has_room(entries, party, room) }
  }
}

spec fn Register.has(self, party: PartyId, room: RoomId) -> Bool {
  any stay in @stays { stay.party == party and stay.room == room }
}

pub spec fn Register.is_after(self, before: Register, event: Event) -> Bool {
  every party: PartyId {
    every room: RoomId {
      @has(party, room) == match event {
        :checked_in(check_in) if check_in.party == party and check_in.rooms.has(room) => true
        :vacated(named) if named == room => false
        else => before.has(party, room)
      }
    }
  }
}

// Whether the event checks in a family that has this room and no other.
pub spec fn Register.has_only(self, plan: Plan, event: Event, room: RoomId) -> Bool {
  event is :checked_in(check_in)
    and check_in.party is some(party)
    and plan.parties.get(party) is some(listed)
    and listed.need.second is not none
    and @has(party, room)
    and every other: RoomId { other == room or not @has(party, other) }
}

pub fn Register.note(edit self, event: Event) {
  claim @is_after(old self, event)

  match event {
    :checked_in(check_in) => {
      @stays.append(check_in.rooms.map(room => Stay {
        room,
        name: check_in.name,
        party: check_in.party,
      }))
    }
    :vacated(room) => @stays.retain(stay => stay.room != room)
    else => {}
  }
}

// For each room of a check-in that's somebody else's, returns the latest stay under another name.
pub fn Register.clashes(self, event: Event) -> List<Stay> {
  claim if event is :checked_in(check_in) {
    every stay in @stays {
      if check_in.rooms.has(stay.room) and not plan.is_same_name(stay.name, check_in.name) {
        not result.is_empty()
      }
    }
  }

  :checked_in(check_in) = event else return []
  check_in.rooms.filter_map(
    room => @stays.last_where(
      stay => stay.room == room and not plan.is_same_name(stay.name, check_in.name)
    )
  )
}

// This is none unless the event checks in a family, and the family has a room.
pub fn Register.share(self, plan: Plan, event: Event) -> Share? {
  claim every room: RoomId { (result == :half(room)) == @has_only(plan, event, room) }

  :checked_in(check_in) = event else return none
  party = try check_in.party
  if plan.parties[party].need.second is none { return none }
  room = (try @stays.first_where(stay => stay.party == party)).room
  if @stays.any(stay => stay.party == party and stay.room != room) {
    :whole(party)
  } else {
    :half(room)
  }
}
