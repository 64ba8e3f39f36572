// What has happened today, and the state that it has left the rooms, lists and guests in.
import ./hours { Hours }
import ./minutes { Minute, Span }
import ./plan { AttendantId, PartyId, Plan, RoomId }
import ./register { Register }
import ./rota { Job, Move, Rota }

pub type Event =
  | departed(RoomId)               // last night's guest
  | vacated(RoomId)                // today's guest
  | leaving(RoomId, Minute)        // a guest is still in the room, and will leave at this time
  | started(RoomId, AttendantId?)  // by whoever has it on their list, if nobody is named
  | inspected(RoomId)
  | failed(RoomId)
  | arrived(PartyId)
  | checked_in(CheckIn)
  | moved(List<Move>)
  | took_break(AttendantId)
  | back(AttendantId)
  | off(AttendantId, Minute?)  // at once, if no time is given
  | unclear(List<RoomId>)      // a line that can't be read mentions these rooms

// `party` is none for a walk-in. `unknown_rooms` has any numbers that aren't in the plan, and
// `unclear_rooms` any rooms that are mentioned in those, or in a walk-in's name.
pub data CheckIn {
  rooms: List<RoomId>,
  name: Text,
  party: PartyId?,
  unknown_rooms: List<Text> = [],
  unclear_rooms: List<RoomId> = [],
}

pub data Entry { at: Minute, event: Event }

// The attendant is none if a room on nobody's list was started, and the log didn't say by whom.
pub type Status =
  | occupied(due_out: Minute)
  | dirty
  | cleaning(attendant: AttendantId?, since: Minute)
  | cleaned(attendant: AttendantId?, since: Minute)
  | ready(since: Minute)
  | held  // It was ready, but something unclear has happened since.
  | taken(name: Text)

pub type Presence = expected | in_lobby(since: Minute) | checked_in

// How long one cleaning took.
pub data Timing { attendant: AttendantId, minutes: Int, ended: Minute }

// The time from the end of a cleaning to its inspection.
pub data Delay { minutes: Int, ended: Minute }

pub table Refusal | message: Str {
  occupied        | "a guest is in that room"
  checked_in      | "that room is checked in (to empty it, log `vacated` or press d on page 2)"
  not_waiting     | "that room isn't waiting to be cleaned"
  no_such_place   | "the room to go before isn't on a list"
  already_here    | "that guest is already here"
  on_a_break      | "that attendant is already on a logged break"
}

pub type House {
  pub readonly rooms: List<Status>,
  pub readonly parties: List<Presence>,
  pub readonly rota: Rota,
  pub readonly hours: List<Hours>,  // for each attendant
  register: Register = Register(),
  // Rooms that failed inspection, and only need touching up.
  pub readonly sent_back: Set<RoomId> = Set(),
  // These still include any breaks.
  cleanings: List<Timing> = [],
  pub readonly inspection_delays: List<Delay> = [],
}

// Whether the room has passed an inspection, and nothing has happened in it since.
pub spec fn has_passed(plan: Plan, entries: [Entry], room: RoomId) -> Bool {
  last = entries.last() else return false
  if is_about(last.event, room) { return last.event is :inspected(_) }
  not puts_in_doubt(last.event, room)
    and not may_be_other_half(plan, entries, room)
    and has_passed(plan, entries[..entries.size - 1], room)
}

// Whether somebody has checked in to the room, and it hasn't been vacated since.
pub spec fn is_let(entries: [Entry], room: RoomId) -> Bool {
  last = entries.last() else return false
  if is_about(last.event, room) and last.event is :checked_in(_) { return true }
  if is_about(last.event, room) and last.event is :vacated(_) { return false }
  is_let(entries[..entries.size - 1], room)
}

// Whether the party has checked in to the room, and it hasn't been vacated since.
pub spec fn has_room(entries: [Entry], party: PartyId, room: RoomId) -> Bool {
  last = entries.last() else return false
  match last.event {
    :checked_in(check_in) if check_in.party == party and check_in.rooms.has(room) => true
    :vacated(named) if named == room => false
    else => has_room(entries[..entries.size - 1], party, room)
  }
}

// Whether the last entry is a check-in that leaves a family with this room and no other.
pub spec fn leaves_only(plan: Plan, entries: [Entry], room: RoomId) -> Bool {
  entries.last() is some(last)
    and last.event is :checked_in(check_in)
    and check_in.party is some(party)
    and plan.parties.get(party) is some(listed)
    and listed.need.second is not none
    and has_room(entries, party, room)
    and every other: RoomId { other == room or not has_room(entries, party, other) }
}

pub spec fn may_be_other_half(plan: Plan, entries: [Entry], room: RoomId) -> Bool {
  any (one, other) in plan.doors {
    (one == room and leaves_only(plan, entries, other))
      or (other == room and leaves_only(plan, entries, one))
  }
}

// Whether a guest is in the room, by the plan, a late checkout or a check-in. A departure or a
// cleaning start shows that last night's has left.
pub spec fn is_occupied(plan: Plan, entries: [Entry], room: RoomId) -> Bool {
  last =
    entries.last() else return plan.rooms.get(room) is some(listed) and listed.due_out is not none
  earlier = entries[..entries.size - 1]
  if not is_about(last.event, room) { return is_occupied(plan, earlier, room) }
  match last.event {
    :checked_in(_) | :leaving(_, _) => true
    :vacated(_) => false
    :departed(_) | :started(_, _) => is_let(earlier, room)
    else => is_occupied(plan, earlier, room)
  }
}

// The time that the guest in the room last gave for leaving, in the log or else in the plan. It's
// none once they've left, and for a room that's checked in.
pub spec fn leaving_time(plan: Plan, entries: [Entry], room: RoomId) -> Minute? {
  last = entries.last() else return (try plan.rooms.get(room)).due_out
  earlier = entries[..entries.size - 1]
  if not is_about(last.event, room) { return leaving_time(plan, earlier, room) }
  match last.event {
    :leaving(_, given) if not is_let(earlier, room) => given
    :inspected(_) | :failed(_) => leaving_time(plan, earlier, room)
    else => none
  }
}

pub spec fn due_out_of(status: Status) -> Minute? {
  if status is :occupied(due_out) { due_out } else { none }
}

pub spec fn is_ready(plan: Plan, entries: [Entry], room: RoomId) -> Bool {
  has_passed(plan, entries, room) and not is_occupied(plan, entries, room)
}

pub spec fn has_checked_in(entries: [Entry], party: Int) -> Bool {
  any entry in entries { checks_in(entry.event, party) }
}

// Whether the event gives the party at least one of the plan's rooms.
pub spec fn checks_in(event: Event, party: Int) -> Bool {
  is_seen(event, party) and event is :checked_in(check_in) and not check_in.rooms.is_empty()
}

spec fn is_seen(event: Event, party: Int) -> Bool {
  match event {
    :arrived(named) => named == party
    :checked_in(check_in) => check_in.party is some(named) and named == party
    else => false
  }
}

// When the party was first seen, in the lobby or at the desk.
pub spec fn arrival_time(entries: [Entry], party: Int) -> Minute? {
  entries.first_where(entry => is_seen(entry.event, party))?.at
}

spec fn presence_after(entries: [Entry], party: Int) -> Presence {
  if has_checked_in(entries, party) { return :checked_in }
  if arrival_time(entries, party) is some(since) { :in_lobby(since) } else { :expected }
}

pub proof fn an_accepted_inspection_lasts(plan: Plan, entries: [Entry]) {
  claim every at, entry in entries {
    if entry.event is :inspected(room)
        and not is_occupied(plan, entries[..at], room)
        and is_left_alone(plan, entries, at, room) {
      is_ready(plan, entries, room)
    }
  }

  if not entries.is_empty() {
    an_accepted_inspection_lasts(plan, entries[..entries.size - 1])
  }
}

pub spec fn is_about(event: Event, room: RoomId) -> Bool {
  match event {
    :departed(named) | :vacated(named) | :leaving(named, _) => named == room
    :started(named, _) | :inspected(named) | :failed(named) => named == room
    :checked_in(check_in) => check_in.rooms.has(room)
    :arrived(_) | :moved(_) | :took_break(_) | :back(_) | :off(_, _) | :unclear(_) => false
  }
}

pub spec fn puts_in_doubt(event: Event, room: RoomId) -> Bool {
  match event {
    :unclear(rooms) => rooms.has(room)
    :checked_in(check_in) => check_in.unclear_rooms.has(room)
    else => false
  }
}

// Whether no entry after this one may be about the room.
pub spec fn is_left_alone(plan: Plan, entries: [Entry], at: Size, room: RoomId) -> Bool {
  every later in at + 1..entries.size {
    not is_about(entries[later].event, room)
      and not puts_in_doubt(entries[later].event, room)
      and not may_be_other_half(plan, entries[..later + 1], room)
  }
}

// Returns the house after these entries, and for each one the reason if it made no sense.
pub fn replay(plan: Plan, entries: [Entry]) -> (House, List<Refusal?>) {
  claim result.0.follows(plan, entries) and result.1.size == entries.size
  claim every at, refusal in result.1 { is_judged_rightly(plan, entries, at, refusal) }
  claim replayed(plan, entries) is some(same) and identical(result.0, same)
  claim if result.1.last() is some(none) { ends_with_its_moves(plan, entries, result.0) }

  var house = at_dawn(plan), refusals = List<Refusal?>()
  for at, entry in entries {
    invariant replayed(plan, entries[..at]) is some(same) and identical(house, same)
    invariant if refusals.last() is some(none) { ends_with_its_moves(plan, entries[..at], house) }
    invariant house.follows(plan, entries[..at]) and refusals.size == at

    refusals.push(house.apply(plan, entry))
  }

  (house, refusals)
}

fn at_dawn(plan: Plan) -> House {
  House {
    rooms: plan.rooms.map(room => room.due_out.map(due => Status.occupied(due)) else :dirty),
    parties: List.filled(plan.parties.size, Presence.expected),
    rota: Rota(plan.attendants),
    hours: plan.attendants.map(attendant => Hours(attendant)),
  }
}

// This is `replay` an entry at a time, so that proofs can compare a log with a longer one. To a
// proof, these are none if the code doesn't return.
pub spec fn replayed(plan: Plan, entries: [Entry]) -> House? {
  last = entries.last() else return first_house(plan)
  next_house(plan, try replayed(plan, entries[..entries.size - 1]), last)
}

fn first_house(plan: Plan) -> House? { at_dawn(plan) }

fn next_house(plan: Plan, house: House, entry: Entry) -> House? {
  var next = copy house
  _ = next.apply(plan, entry)
  next
}

pub spec fn ends_with_its_moves(plan: Plan, entries: [Entry], house: House) -> Bool {
  if entries.last() is some(last) and last.event is :moved(moves) {
    replayed(plan, entries[..entries.size - 1]) is some(before) and before.differs_by(house, moves)
  }
}

pub spec fn House.differs_by(self, after: House, moves: [Move]) -> Bool {
  @rota.after(moves) is some(rota) and identical(after, House { ..self, rota })
}

pub spec fn House.follows(self, plan: Plan, entries: [Entry]) -> Bool {
  @rooms.size == plan.rooms.size
    and @parties.size == plan.parties.size
    and @register.follows(entries)
    and (every party, presence in @parties { presence == presence_after(entries, party) })
    and every room, status in @rooms {
      (status is :ready(_)) == is_ready(plan, entries, room)
        and (status is :taken(_)) == is_let(entries, room)
        and (status is :occupied(_) | :taken(_)) == is_occupied(plan, entries, room)
        and due_out_of(status) == leaving_time(plan, entries, room)
    }
}

// An inspection is only refused for an occupied room, and a departure or a late checkout for one
// that's let. Vacating and checking in never are.
pub spec fn is_judged_rightly(plan: Plan, entries: [Entry], at: Int, refusal: Refusal?) -> Bool {
  entry = entries.get(at) else return false
  match entry.event {
    :inspected(room) => (refusal is not none) == is_occupied(plan, entries[..at], room)
    :departed(room) | :leaving(room, _) => (refusal is not none) == is_let(entries[..at], room)
    :vacated(_) | :checked_in(_) => refusal is none
    else => true
  }
}

// Says why an entry couldn't come next, if it couldn't. Vacating or checking in is always
// believed, since doubting it could send a guest to a room that's dirty or in use.
pub fn House.refusal(self, event: Event, now: Minute) -> Refusal? {
  match event {
    :departed(room) | :leaving(room, _) if @rooms[room] is :taken(_) => :checked_in
    :started(room, _) if @rooms[room] is :taken(_) => :occupied
    :inspected(room) | :failed(room) if @rooms[room] is :occupied(_) | :taken(_) => :occupied
    :arrived(party) if @parties[party] is not :expected => :already_here
    :moved(moves) if not moves.all(move => @needs_cleaning(move.room)) => :not_waiting
    :moved(moves) if @rota.after(moves) is none => :no_such_place
    :took_break(attendant) if @hours[attendant].is_on_logged_break(now) => :on_a_break
    else => none
  }
}

// Returns the house as it would be after these moves, if there are such places.
pub fn House.after(self, moves: [Move]) -> House? { House { ..self, rota: try @rota.after(moves) } }

pub fn House.needs_cleaning(self, room: RoomId) -> Bool { @rooms[room] is :occupied(_) | :dirty }

pub fn House.attendant_for(self, room: RoomId) -> AttendantId? {
  match @rooms[room] {
    :cleaning(attendant, _) | :cleaned(attendant, _) => attendant
    else => @rota.attendant_for(room)
  }
}

pub fn House.room_in_hand(self, attendant: AttendantId) -> RoomId? {
  @rooms.find_where(status => status is :cleaning(cleaner, _) and cleaner == attendant)
}

// The breaks are taken out last, since a later line may show that a planned one wasn't taken then.
pub fn House.timings(self) -> List<Timing> {
  @cleanings
    .map(whole => {
      span = Span { start: whole.ended - whole.minutes, end: whole.ended }
      Timing { ..whole, minutes: @hours[whole.attendant].minutes_worked(span) }
    })
    .filter(timing => timing.minutes > 0)
}

fn House.apply(edit self, plan: Plan, entry: Entry) -> Refusal? {
  claim result == (old self).refusal(entry.event, entry.at)
  claim if result is none and entry.event is :moved(moves) { (old self).differs_by(self, moves) }
  claim @rooms.size == (old @rooms).size
  claim @register.is_after(old @register, entry.event)
  claim every room, status in @rooms {
    is_step(
      (old @rooms)[room],
      status,
      entry.event,
      room,
      @is_next_to_half(plan, entry.event, room),
    )
  }

  claim @parties.size == (old @parties).size
  claim every party, presence in @parties {
    presence == next_presence((old @parties)[party], entry, party)
  }

  if @refusal(entry.event, entry.at) is some(reason) { return reason }
  @register.note(entry.event)
  match entry.event {
    :departed(room) | :vacated(room) => @depart(room)
    :leaving(room, due_out) => @occupy(plan, room, due_out)
    :started(room, named) => @start(room, named else @attendant_for(room), entry.at)
    :inspected(room) => @pass(room, entry.at)
    :failed(room) => @send_back(room, entry.at)
    :arrived(party) => @parties[party] = :in_lobby(entry.at)
    :checked_in(check_in) => @check_in(check_in, entry.at)
    :moved(moves) => @rota = @rota.after(moves) else panic("it would have been refused")
    :took_break(attendant) => @hours[attendant].begin_break(entry.at)
    :back(attendant) => @hours[attendant].end_break(entry.at)
    :off(attendant, end) => @hours[attendant].end_shift(end else entry.at)
    :unclear(rooms) => @hold(rooms)
  }

  // The family may really be in any room that connects to the one it has.
  if @register.share(plan, entry.event) is some(:half(room)) { @hold(plan.next_door(room)) }
  none
}

spec fn House.is_next_to_half(self, plan: Plan, event: Event, room: RoomId) -> Bool {
  any (one, other) in plan.doors {
    (one == room and @register.has_only(plan, event, other))
      or (other == room and @register.has_only(plan, event, one))
  }
}

spec fn is_step(
  before: Status,
  after: Status,
  event: Event,
  room: RoomId,
  is_next_to_half: Bool,
) -> Bool {
  if not is_about(event, room) {
    return (after is :ready(_))
        == (before is :ready(_) and not puts_in_doubt(event, room) and not is_next_to_half)
      and (after is :taken(_)) == (before is :taken(_))
      and due_out_of(after) == due_out_of(before)
  }

  (after is :ready(_)) == (event is :inspected(_) and before is not :occupied(_) | :taken(_))
    and due_out_of(after) == next_due_out(before, event)
    and (after is :taken(_))
      == (event is :checked_in(_) or (before is :taken(_) and event is not :vacated(_)))
}

spec fn next_due_out(before: Status, event: Event) -> Minute? {
  match event {
    :leaving(_, given) if before is not :taken(_) => given
    :inspected(_) | :failed(_) => due_out_of(before)
    else => none
  }
}

spec fn next_presence(before: Presence, entry: Entry, party: Int) -> Presence {
  if checks_in(entry.event, party) { return :checked_in }
  if is_seen(entry.event, party) and before is :expected { :in_lobby(entry.at) } else { before }
}

fn House.depart(edit self, room: RoomId) {
  // The desk often logs a departure after the attendant has found the room empty and begun.
  if @rooms[room] is :cleaning(_, _) | :cleaned(_, _) { return }
  @rooms[room] = :dirty
}

// Whatever cleaning was done or begun in the room has to be done again.
fn House.occupy(edit self, plan: Plan, room: RoomId, due_out: Minute) {
  if not @rota.has(room)
      and (@attendant_for(room) else plan.attendant_for(room)) is some(attendant) {
    @rota.put_last(Job { room, attendant })
  }

  @sent_back.swap_remove(room)
  @rooms[room] = :occupied(due_out)
}

fn House.start(edit self, room: RoomId, attendant: AttendantId?, now: Minute) {
  if attendant is some(known) { @hours[known].start_work(now) }
  if attendant is some(known) and @room_in_hand(known) is some(previous) {
    if previous == room { return }
    @end_cleaning(previous, now)
  }

  @rota.remove(room)
  @rooms[room] = :cleaning(attendant, now)
}

fn House.end_cleaning(edit self, room: RoomId, now: Minute) {
  :cleaning(attendant, since) = @rooms[room] else return
  @rooms[room] = :cleaned(attendant, now)

  // Neither a touch-up nor entries that were keyed in together say anything about the pace.
  if attendant is some(known) and now > since and not @sent_back.has(room) {
    @cleanings.push(Timing { attendant: known, minutes: now - since, ended: now })
  }
}

fn House.time_inspection(edit self, room: RoomId, now: Minute) {
  @end_cleaning(room, now)
  if @rooms[room] is :cleaned(_, since) {
    @inspection_delays.push(Delay { minutes: now - since, ended: now })
  }
}

fn House.pass(edit self, room: RoomId, now: Minute) {
  @time_inspection(room, now)
  @close(room, :ready(now))
}

fn House.send_back(edit self, room: RoomId, now: Minute) {
  @time_inspection(room, now)
  if @attendant_for(room) is some(attendant) { @rota.put_first(Job { room, attendant }) }
  @sent_back.add(room)
  @rooms[room] = :dirty
}

fn House.check_in(edit self, check_in: CheckIn, now: Minute) {
  for at, room in check_in.rooms {
    invariant every id, status in @rooms {
      if check_in.rooms[..at].has(id) { status is :taken(_) } else { status == (old @rooms)[id] }
    }

    @close(room, :taken(check_in.name))
  }

  @hold(check_in.unclear_rooms)
  party = check_in.party else return
  if not check_in.rooms.is_empty() {
    @parties[party] = :checked_in
  } else if @parties[party] is :expected {
    // The number may be a slip, so they go on being promised a room.
    @parties[party] = :in_lobby(now)
  }
}

// A room that isn't ready is left alone, since it has an inspection to come anyway.
fn House.hold(edit self, rooms: [RoomId]) {
  for at, room in rooms {
    invariant every id, status in @rooms {
      status
        == if rooms[..at].has(id) and (old @rooms)[id] is :ready(_) {
          Status.held
        } else {
          (old @rooms)[id]
        }
    }

    if @rooms[room] is :ready(_) { @rooms[room] = :held }
  }
}

// Housekeeping has no more to do in this room.
fn House.close(edit self, room: RoomId, take status: Status) {
  @rota.remove(room)
  @sent_back.swap_remove(room)
  @rooms[room] = status
}
