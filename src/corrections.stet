// Finds the check-ins to correct. They count all the same, since setting one aside would offer its
// rooms to somebody else.
import ./house { CheckIn, Entry }
import ./plan { PartyId, Plan, RoomId }
import ./register { Register, Share, Stay }

// Says for each entry all that's wrong with it, if anything is.
pub fn find(plan: Plan, entries: [Entry]) -> List<Text?> {
  claim result.size == entries.size
  claim every at, reason in result {
    if needs_correcting(plan, entries, at) { reason is not none }
  }

  (clashes, shares) = (clashes_at_each(entries), shares_at_each(plan, entries))
  List.filled_by(entries.size, at => {
    :checked_in(check_in) = entries[at].event else return none
    describe(plan, check_in, clashes[at], lasting_half(shares, at, check_in.party))
  })
}

// A family's one room is only a problem until a later check-in gives it a second.
fn lasting_half(shares: [Share?], at: Size, party: PartyId?) -> RoomId? {
  some(:half(room)) = shares[at] else return none
  is_made_whole = shares[at + 1..].any(later => later is some(:whole(family)) and family == party)
  if is_made_whole { none } else { room }
}

fn describe(plan: Plan, check_in: CheckIn, clashes: [Stay], only_room: RoomId?) -> Text? {
  claim if result is none {
    check_in.unknown_rooms.is_empty() and clashes.is_empty() and only_room is none
  }

  var reasons =
    clashes.map(stay => "{who(check_in.name)} is in {plan.number(stay.room)} with {who(stay.name)}")
  if slip_in(plan, check_in) is some(slip) { reasons.insert(0, slip) }
  if only_room is some(room) {
    reasons.push("{check_in.name} has only {plan.number(room)}, and needs two rooms")
  }

  if reasons.is_empty() { none } else { Set.of(reasons).keys().join(", and ") }
}

// Says what's wrong with the way that a check-in was written, whatever came before it.
fn slip_in(plan: Plan, check_in: CheckIn) -> Text? {
  if check_in.unknown_rooms.first() is some(number) { return "the plan has no room {number}" }
  if check_in.rooms_to_hold.first() is some(room) { return "it also mentions {plan.number(room)}" }
  if check_in.rooms.is_empty() { return "it names no room" }
  if check_in.name.is_empty() { "it names no guest" } else { none }
}

fn who(name: Str) -> Str {
  if name.is_empty() { "an unnamed guest" } else { name }
}

// Whether the entry is a check-in to an unknown room, to somebody else's or to half of a pair.
pub spec fn needs_correcting(plan: Plan, entries: [Entry], at: Size) -> Bool {
  entries.get(at) is some(entry)
    and entry.event is :checked_in(check_in)
    and (not check_in.unknown_rooms.is_empty()
      or is_to_anothers_room(entries[..at], check_in)
      or ((any room: RoomId { house.leaves_only(plan, entries[..at + 1], room) })
        and not any later in at + 1..entries.size {
          gives_two(entries[..later + 1], check_in.party)
        }))
}

spec fn is_to_anothers_room(earlier: [Entry], check_in: CheckIn) -> Bool {
  any stay: Stay {
    is_staying(earlier, stay)
      and check_in.rooms.has(stay.room)
      and not plan.is_same_name(stay.name, check_in.name)
  }
}

// Whether a check-in began this stay, and its room hasn't been vacated since.
spec fn is_staying(entries: [Entry], stay: Stay) -> Bool {
  last = entries.last() else return false
  match last.event {
    :checked_in(check_in)
      if check_in.rooms.has(stay.room)
        and check_in.name == stay.name
        and check_in.party == stay.party => true
    :vacated(room) if room == stay.room => false
    else => is_staying(entries[..entries.size - 1], stay)
  }
}

// Whether the last entry is a check-in that leaves this party with more than one room.
spec fn gives_two(entries: [Entry], party: PartyId?) -> Bool {
  entries.last() is some(last)
    and last.event is :checked_in(check_in)
    and check_in.party == party
    and party is some(known)
    and any one: RoomId {
      any other: RoomId {
        one != other
          and house.has_room(entries, known, one)
          and house.has_room(entries, known, other)
      }
    }
}

fn clashes_at_each(entries: [Entry]) -> List<List<Stay>> {
  claim result.size == entries.size
  claim every at, stays in result {
    if entries[at].event is :checked_in(check_in) and is_to_anothers_room(entries[..at], check_in) {
      not stays.is_empty()
    }
  }

  var register = Register(), clashes = List<List<Stay>>()
  for at, entry in entries {
    invariant every stay: Stay { register.stays.has(stay) == is_staying(entries[..at], stay) }
    invariant clashes.size == at

    clashes.push(register.clashes(entry.event))
    register.note(entry.event)
  }

  clashes
}

fn shares_at_each(plan: Plan, entries: [Entry]) -> List<Share?> {
  claim result.size == entries.size
  claim every at, share in result {
    (every room: RoomId {
      (share == :half(room)) == house.leaves_only(plan, entries[..at + 1], room)
    }) and if share is some(:whole(party)) { gives_two(entries[..at + 1], party) }
  }

  var register = Register(), shares = List<Share?>()
  for at, entry in entries {
    invariant register.follows(entries[..at])

    register.note(entry.event)
    shares.push(register.share(plan, entry.event))
  }

  shares
}
