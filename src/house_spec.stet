// What a log means for each room and party, in the terms that the claims use. None of this runs. It
// goes by the plan and the entries alone, and never by a House, so it can't share the code's slips.
part of house

pub spec fn is_ready(plan: Plan, entries: [Entry], room: RoomId) -> Bool {
  has_passed(plan, entries, room) and not is_occupied(plan, entries, room)
}

// Whether the room has passed an inspection, and nothing has happened in it since.
pub spec fn has_passed(plan: Plan, entries: [Entry], room: RoomId) -> Bool {
  last = entries.last() else return false
  if is_about(last.event, room) { return last.event is :inspected(_) }
  not asks_to_hold(last.event, room)
    and not may_be_other_half(plan, entries, room)
    and has_passed(plan, entries[..entries.size - 1], room)
}

// Whether no entry after this one may be about the room.
pub spec fn is_left_alone(plan: Plan, entries: [Entry], at: Size, room: RoomId) -> Bool {
  every later in at + 1..entries.size {
    not is_about(entries[later].event, room)
      and not asks_to_hold(entries[later].event, room)
      and not may_be_other_half(plan, entries[..later + 1], room)
  }
}

pub spec fn is_about(event: Event, room: RoomId) -> Bool {
  match event {
    :departed(named) | :vacated(named) | :leaving(named, _) => named == room
    :started(named, _) | :inspected(named) | :failed(named) => named == room
    :checked_in(check_in) => check_in.rooms.has(room)
    :arrived(_) | :moved(_) | :took_break(_) | :back(_) | :off(_, _) | :hold(_) => false
  }
}

pub spec fn asks_to_hold(event: Event, room: RoomId) -> Bool {
  match event {
    :hold(rooms) => rooms.has(room)
    :checked_in(check_in) => check_in.rooms_to_hold.has(room)
    else => false
  }
}

// Whether a guest is in the room, by the plan, a late checkout or a check-in. A departure or a
// cleaning start shows that last night's has left.
pub spec fn is_occupied(plan: Plan, entries: [Entry], room: RoomId) -> Bool {
  last =
    entries.last() else return plan.rooms.get(room) is some(listed) and listed.due_out is not none
  earlier = entries[..entries.size - 1]
  if not is_about(last.event, room) { return is_occupied(plan, earlier, room) }
  match last.event {
    :checked_in(_) | :leaving(_, _) => true
    :vacated(_) => false
    :departed(_) | :started(_, _) => is_let(earlier, room)
    else => is_occupied(plan, earlier, room)
  }
}

// Whether somebody has checked in to the room, and it hasn't been vacated since.
pub spec fn is_let(entries: [Entry], room: RoomId) -> Bool {
  last = entries.last() else return false
  if is_about(last.event, room) and last.event is :checked_in(_) { return true }
  if is_about(last.event, room) and last.event is :vacated(_) { return false }
  is_let(entries[..entries.size - 1], room)
}

// The time that the guest in the room last gave for leaving, in the log or else in the plan. It's
// none once they've left, and for a room that's checked in.
pub spec fn leaving_time(plan: Plan, entries: [Entry], room: RoomId) -> Minute? {
  last = entries.last() else return (try plan.rooms.get(room)).due_out
  earlier = entries[..entries.size - 1]
  if not is_about(last.event, room) { return leaving_time(plan, earlier, room) }
  match last.event {
    :leaving(_, given) if not is_let(earlier, room) => given
    :inspected(_) | :failed(_) => leaving_time(plan, earlier, room)
    else => none
  }
}

pub spec fn may_be_other_half(plan: Plan, entries: [Entry], room: RoomId) -> Bool {
  any (one, other) in plan.doors {
    (one == room and leaves_only(plan, entries, other))
      or (other == room and leaves_only(plan, entries, one))
  }
}

// Whether the last entry is a check-in that leaves a family with this room and no other.
pub spec fn leaves_only(plan: Plan, entries: [Entry], room: RoomId) -> Bool {
  entries.last() is some(last)
    and last.event is :checked_in(check_in)
    and check_in.party is some(party)
    and plan.parties.get(party) is some(listed)
    and listed.need.second is not none
    and has_room(entries, party, room)
    and every other: RoomId { other == room or not has_room(entries, party, other) }
}

// Whether the party has checked in to the room, and it hasn't been vacated since.
pub spec fn has_room(entries: [Entry], party: PartyId, room: RoomId) -> Bool {
  last = entries.last() else return false
  match last.event {
    :checked_in(check_in) if check_in.party == party and check_in.rooms.has(room) => true
    :vacated(named) if named == room => false
    else => has_room(entries[..entries.size - 1], party, room)
  }
}

pub spec fn has_checked_in(entries: [Entry], party: Int) -> Bool {
  any entry in entries { checks_in(entry.event, party) }
}

// Whether the event gives the party at least one of the plan's rooms.
pub spec fn checks_in(event: Event, party: Int) -> Bool {
  is_seen(event, party) and event is :checked_in(check_in) and not check_in.rooms.is_empty()
}

// When the party was first seen, in the lobby or at the desk.
pub spec fn arrival_time(entries: [Entry], party: Int) -> Minute? {
  entries.first_where(entry => is_seen(entry.event, party))?.at
}

spec fn is_seen(event: Event, party: Int) -> Bool {
  match event {
    :arrived(named) => named == party
    :checked_in(check_in) => check_in.party is some(named) and named == party
    else => false
  }
}

spec fn presence_after(entries: [Entry], party: Int) -> Presence {
  if has_checked_in(entries, party) { return :checked_in }
  if arrival_time(entries, party) is some(since) { :in_lobby(since) } else { :expected }
}
