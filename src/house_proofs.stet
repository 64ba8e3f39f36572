// Ties the code in house.stet to the terms in house_spec.stet. None of this runs.
part of house

// Whether the house is as house_spec.stet says that these entries leave it.
pub spec fn House.follows(self, plan: Plan, entries: [Entry]) -> Bool {
  @rooms.size == plan.rooms.size
    and @parties.size == plan.parties.size
    and @register.follows(entries)
    and (every party, presence in @parties { presence == presence_after(entries, party) })
    and every room, status in @rooms {
      (status is :ready(_)) == is_ready(plan, entries, room)
        and (status is :taken(_)) == is_let(entries, room)
        and (status is :occupied(_) | :taken(_)) == is_occupied(plan, entries, room)
        and due_out_of(status) == leaving_time(plan, entries, room)
    }
}

pub spec fn due_out_of(status: Status) -> Minute? {
  if status is :occupied(due_out) { due_out } else { none }
}

// An inspection is only refused for an occupied room, and a departure or a late checkout for one
// that's let. Vacating and checking in never are.
pub spec fn is_judged_rightly(plan: Plan, entries: [Entry], at: Int, refusal: Refusal?) -> Bool {
  entry = entries.get(at) else return false
  match entry.event {
    :inspected(room) => (refusal is not none) == is_occupied(plan, entries[..at], room)
    :departed(room) | :leaving(room, _) => (refusal is not none) == is_let(entries[..at], room)
    :vacated(_) | :checked_in(_) => refusal is none
    else => true
  }
}

pub proof fn an_accepted_inspection_lasts(plan: Plan, entries: [Entry]) {
  claim every at, entry in entries {
    if entry.event is :inspected(room)
        and not is_occupied(plan, entries[..at], room)
        and is_left_alone(plan, entries, at, room) {
      is_ready(plan, entries, room)
    }
  }

  if not entries.is_empty() {
    an_accepted_inspection_lasts(plan, entries[..entries.size - 1])
  }
}

// This is `replay` an entry at a time. It lets a proof compare a log with the same log plus a move,
// which shows that a suggestion does what its trial did.
pub spec fn replayed(plan: Plan, entries: [Entry]) -> House? {
  last = entries.last() else return at_dawn_for_proofs(plan)
  apply_for_proofs(plan, try replayed(plan, entries[..entries.size - 1]), last)
}

// The program never calls these two, but `replayed` can't do without them. Real code might panic or
// run out of memory, and inside a recursive spec function the prover won't assume that it returns.
// It takes an ordinary function's optional result to be none in that case, so wherever these give a
// house it can use all that it knows of `at_dawn` and `House.apply` (`stet doc PROVE-MORE.grows`).
fn at_dawn_for_proofs(plan: Plan) -> House? { at_dawn(plan) }

fn apply_for_proofs(plan: Plan, house: House, entry: Entry) -> House? {
  var next = copy house
  _ = next.apply(plan, entry)
  next
}

// Whether the last entry, if it's a move, changed the lists as it said and nothing else.
pub spec fn ends_with_its_moves(plan: Plan, entries: [Entry], house: House) -> Bool {
  if entries.last() is some(last) and last.event is :moved(moves) {
    replayed(plan, entries[..entries.size - 1]) is some(before) and before.differs_by(house, moves)
  }
}

pub spec fn House.differs_by(self, after: House, moves: [Move]) -> Bool {
  @rota.after(moves) is some(rota) and identical(after, House { ..self, rota })
}

// Whether one event may take a room from `before` to `after`. This is what `House.apply` claims of
// each room, and it adds up to `House.follows`.
spec fn is_step(
  before: Status,
  after: Status,
  event: Event,
  room: RoomId,
  is_next_to_half: Bool,
) -> Bool {
  if not is_about(event, room) {
    return (after is :ready(_))
        == (before is :ready(_) and not asks_to_hold(event, room) and not is_next_to_half)
      and (after is :taken(_)) == (before is :taken(_))
      and due_out_of(after) == due_out_of(before)
  }

  (after is :ready(_)) == (event is :inspected(_) and before is not :occupied(_) | :taken(_))
    and due_out_of(after) == next_due_out(before, event)
    and (after is :taken(_))
      == (event is :checked_in(_) or (before is :taken(_) and event is not :vacated(_)))
}

spec fn next_due_out(before: Status, event: Event) -> Minute? {
  match event {
    :leaving(_, given) if before is not :taken(_) => given
    :inspected(_) | :failed(_) => due_out_of(before)
    else => none
  }
}

spec fn next_presence(before: Presence, entry: Entry, party: Int) -> Presence {
  if checks_in(entry.event, party) { return :checked_in }
  if is_seen(entry.event, party) and before is :expected { :in_lobby(entry.at) } else { before }
}

spec fn House.is_next_to_half(self, plan: Plan, event: Event, room: RoomId) -> Bool {
  any (one, other) in plan.doors {
    (one == room and @register.has_only(plan, event, other))
      or (other == room and @register.has_only(plan, event, one))
  }
}
