// What has happened today, and the state that it has left the rooms, lists and guests in.
// house_spec.stet defines the claims' terms, and house_proofs.stet ties the code to them.
part house_spec, house_proofs

import ./hours { Hours }
import ./minutes { Minute, Span }
import ./plan { AttendantId, PartyId, Plan, RoomId }
import ./register { Register }
import ./rota { Job, Move, Rota }

pub type Event =
  | departed(RoomId)               // last night's guest
  | vacated(RoomId)                // today's guest
  | leaving(RoomId, Minute)        // a guest is still in the room, and will leave at this time
  | started(RoomId, AttendantId?)  // by whoever has it on their list, if nobody is named
  | inspected(RoomId)
  | failed(RoomId)
  | arrived(PartyId)
  | checked_in(CheckIn)
  | moved(List<Move>)
  | took_break(AttendantId)
  | back(AttendantId)
  | off(AttendantId, Minute?)  // at once, if no time is given
  | hold(List<RoomId>)         // a line that can't be read mentions these rooms

// `party` is none for a walk-in. `unknown_rooms` has any numbers that aren't in the plan, and
// `rooms_to_hold` any rooms that are mentioned in those, or in a walk-in's name.
pub data CheckIn {
  rooms: List<RoomId>,
  name: Text,
  party: PartyId?,
  unknown_rooms: List<Text> = [],
  rooms_to_hold: List<RoomId> = [],
}

pub data Entry { at: Minute, event: Event }

// The attendant is none if a room on nobody's list was started, and the log didn't say by whom.
pub type Status =
  | occupied(due_out: Minute)
  | dirty
  | cleaning(attendant: AttendantId?, since: Minute)
  | cleaned(attendant: AttendantId?, since: Minute)
  | ready(since: Minute)
  | held  // It was ready, but a faulty line may have meant that it has failed or been let.
  | taken(name: Text)

pub type Presence = expected | in_lobby(since: Minute) | checked_in

// One cleaning from its start to its end, whatever breaks fell in between.
data Cleaning { attendant: AttendantId, span: Span }

// How many minutes of work one cleaning took, which leaves out any breaks.
pub data Timing { attendant: AttendantId, minutes: Int, ended: Minute }

// The time from the end of a cleaning to its inspection.
pub data Delay { minutes: Int, ended: Minute }

pub table Refusal | message: Str {
  occupied        | "a guest is in that room"
  checked_in      | "that room is checked in (to empty it, log `vacated` or press d on page 2)"
  not_waiting     | "that room isn't waiting to be cleaned"
  no_such_place   | "the room to go before isn't on a list"
  already_here    | "that guest is already here"
  on_a_break      | "that attendant is already on a logged break"
}

pub type House {
  pub readonly rooms: List<Status>,
  pub readonly parties: List<Presence>,
  pub readonly rota: Rota,
  pub readonly hours: List<Hours>,  // for each attendant
  register: Register = Register(),
  // Rooms that failed inspection, and only need touching up.
  pub readonly sent_back: Set<RoomId> = Set(),
  cleanings: List<Cleaning> = [],
  pub readonly inspection_delays: List<Delay> = [],
}

pub fn House.needs_cleaning(self, room: RoomId) -> Bool { @rooms[room] is :occupied(_) | :dirty }

pub fn House.attendant_for(self, room: RoomId) -> AttendantId? {
  match @rooms[room] {
    :cleaning(attendant, _) | :cleaned(attendant, _) => attendant
    else => @rota.attendant_for(room)
  }
}

pub fn House.room_in_hand(self, attendant: AttendantId) -> RoomId? {
  @rooms.find_where(status => status is :cleaning(cleaner, _) and cleaner == attendant)
}

// The breaks are taken out last, since a later line may show that a planned one wasn't taken then.
pub fn House.timings(self) -> List<Timing> {
  @cleanings
    .map(cleaning => Timing {
      attendant: cleaning.attendant,
      minutes: @hours[cleaning.attendant].minutes_worked(cleaning.span),
      ended: cleaning.span.end,
    })
    .filter(timing => timing.minutes > 0)
}

// Returns the house as it would be after these moves, if there are such places.
pub fn House.after(self, moves: [Move]) -> House? { House { ..self, rota: try @rota.after(moves) } }

// Says why an entry couldn't come next, if it couldn't. Vacating or checking in is always
// believed, since doubting it could send a guest to a room that's dirty or in use.
pub fn House.refusal(self, event: Event, now: Minute) -> Refusal? {
  match event {
    :departed(room) | :leaving(room, _) if @rooms[room] is :taken(_) => :checked_in
    :started(room, _) if @rooms[room] is :taken(_) => :occupied
    :inspected(room) | :failed(room) if @rooms[room] is :occupied(_) | :taken(_) => :occupied
    :arrived(party) if @parties[party] is not :expected => :already_here
    :moved(moves) if not moves.all(move => @needs_cleaning(move.room)) => :not_waiting
    :moved(moves) if @rota.after(moves) is none => :no_such_place
    :took_break(attendant) if @hours[attendant].is_on_logged_break(now) => :on_a_break
    else => none
  }
}

// Returns the house after these entries, and for each one the reason if it made no sense.
pub fn replay(plan: Plan, entries: [Entry]) -> (House, List<Refusal?>) {
  claim result.0.follows(plan, entries) and result.1.size == entries.size
  claim every at, refusal in result.1 { is_judged_rightly(plan, entries, at, refusal) }
  claim replayed(plan, entries) is some(same) and identical(result.0, same)
  claim if result.1.last() is some(none) { ends_with_its_moves(plan, entries, result.0) }

  var house = at_dawn(plan), refusals = List<Refusal?>()
  for at, entry in entries {
    invariant replayed(plan, entries[..at]) is some(same) and identical(house, same)
    invariant if refusals.last() is some(none) { ends_with_its_moves(plan, entries[..at], house) }
    invariant house.follows(plan, entries[..at]) and refusals.size == at

    refusals.push(house.apply(plan, entry))
  }

  (house, refusals)
}

fn at_dawn(plan: Plan) -> House {
  House {
    rooms: plan.rooms.map(room => room.due_out.map(due => Status.occupied(due)) else :dirty),
    parties: List.filled(plan.parties.size, Presence.expected),
    rota: Rota(plan.attendants),
    hours: plan.attendants.map(attendant => Hours(attendant)),
  }
}

fn House.apply(edit self, plan: Plan, entry: Entry) -> Refusal? {
  claim result == (old self).refusal(entry.event, entry.at)
  claim if result is none and entry.event is :moved(moves) { (old self).differs_by(self, moves) }
  claim @rooms.size == (old @rooms).size
  claim @register.is_after(old @register, entry.event)
  claim every room, status in @rooms {
    is_step(
      (old @rooms)[room],
      status,
      entry.event,
      room,
      @is_next_to_half(plan, entry.event, room),
    )
  }

  claim @parties.size == (old @parties).size
  claim every party, presence in @parties {
    presence == next_presence((old @parties)[party], entry, party)
  }

  if @refusal(entry.event, entry.at) is some(reason) { return reason }
  @register.note(entry.event)
  match entry.event {
    :departed(room) | :vacated(room) => @depart(room)
    :leaving(room, due_out) => @occupy(plan, room, due_out)
    :started(room, named) => @start(room, named else @attendant_for(room), entry.at)
    :inspected(room) => @pass(room, entry.at)
    :failed(room) => @send_back(room, entry.at)
    :arrived(party) => @parties[party] = :in_lobby(entry.at)
    :checked_in(check_in) => @check_in(check_in, entry.at)
    :moved(moves) => @rota = @rota.after(moves) else panic("it would have been refused")
    :took_break(attendant) => @hours[attendant].begin_break(entry.at)
    :back(attendant) => @hours[attendant].end_break(entry.at)
    :off(attendant, end) => @hours[attendant].end_shift(end else entry.at)
    :hold(rooms) => @hold(rooms)
  }

  // The family may really be in any room that connects to the one it has.
  if @register.share(plan, entry.event) is some(:half(room)) { @hold(plan.next_door(room)) }
  none
}

fn House.depart(edit self, room: RoomId) {
  // The desk often logs a departure after the attendant has found the room empty and begun.
  if @rooms[room] is :cleaning(_, _) | :cleaned(_, _) { return }
  @rooms[room] = :dirty
}

// Whatever cleaning was done or begun in the room has to be done again.
fn House.occupy(edit self, plan: Plan, room: RoomId, due_out: Minute) {
  if not @rota.has(room)
      and (@attendant_for(room) else plan.attendant_for(room)) is some(attendant) {
    @rota.put_last(Job { room, attendant })
  }

  @sent_back.swap_remove(room)
  @rooms[room] = :occupied(due_out)
}

fn House.start(edit self, room: RoomId, attendant: AttendantId?, now: Minute) {
  if attendant is some(known) { @hours[known].start_work(now) }
  if attendant is some(known) and @room_in_hand(known) is some(previous) {
    if previous == room { return }
    @end_cleaning(previous, now)
  }

  @rota.remove(room)
  @rooms[room] = :cleaning(attendant, now)
}

fn House.end_cleaning(edit self, room: RoomId, now: Minute) {
  :cleaning(attendant, since) = @rooms[room] else return
  @rooms[room] = :cleaned(attendant, now)

  // Neither a touch-up nor entries that were keyed in together say anything about the pace.
  if attendant is some(known) and now > since and not @sent_back.has(room) {
    @cleanings.push(Cleaning { attendant: known, span: Span { start: since, end: now } })
  }
}

fn House.time_inspection(edit self, room: RoomId, now: Minute) {
  @end_cleaning(room, now)
  if @rooms[room] is :cleaned(_, since) {
    @inspection_delays.push(Delay { minutes: now - since, ended: now })
  }
}

fn House.pass(edit self, room: RoomId, now: Minute) {
  @time_inspection(room, now)
  @close(room, :ready(now))
}

fn House.send_back(edit self, room: RoomId, now: Minute) {
  @time_inspection(room, now)
  if @attendant_for(room) is some(attendant) { @rota.put_first(Job { room, attendant }) }
  @sent_back.add(room)
  @rooms[room] = :dirty
}

fn House.check_in(edit self, check_in: CheckIn, now: Minute) {
  for at, room in check_in.rooms {
    invariant every id, status in @rooms {
      if check_in.rooms[..at].has(id) { status is :taken(_) } else { status == (old @rooms)[id] }
    }

    @close(room, :taken(check_in.name))
  }

  @hold(check_in.rooms_to_hold)
  party = check_in.party else return
  if not check_in.rooms.is_empty() {
    @parties[party] = :checked_in
  } else if @parties[party] is :expected {
    // The number may be a slip, so they go on being promised a room.
    @parties[party] = :in_lobby(now)
  }
}

// A room that isn't ready is left alone, since it has an inspection to come anyway.
fn House.hold(edit self, rooms: [RoomId]) {
  for at, room in rooms {
    invariant every id, status in @rooms {
      status
        == if rooms[..at].has(id) and (old @rooms)[id] is :ready(_) {
          Status.held
        } else {
          (old @rooms)[id]
        }
    }

    if @rooms[room] is :ready(_) { @rooms[room] = :held }
  }
}

// Housekeeping has no more to do in this room.
fn House.close(edit self, room: RoomId, take status: Status) {
  @rota.remove(room)
  @sent_back.swap_remove(room)
  @rooms[room] = status
}
