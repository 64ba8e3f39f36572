// Everything that the screen shows. It follows from the plan, the log and the clock alone.
import ./corrections
import ./demand { Turn }
import ./forecast { Forecast }
import ./house { Entry, Event, House }
import ./log_file { Journal, Record, Warning }
import ./log_wording
import ./minutes { Minute }
import ./plan { Party, PartyId, Plan, RoomId }

const more_time_minutes = 30

pub type Board {
  pub readonly plan: Plan,
  pub readonly forecast: Forecast,
  pub readonly ranked: List<Turn>,
  // What has happened, newest first.
  pub readonly history: List<Record>,
  // Entries whose time hasn't come.
  pending: List<Record>,
  pub readonly skipped: List<Warning>,
  // Check-ins that count, though something is wrong with them.
  pub readonly to_correct: List<Warning>,
}

pub fn Board.new(take plan: Plan, journal: Journal, now: Minute) -> Board {
  // So all that's claimed of a forecast is true of the board, for the entries that count.
  claim identical(result.plan, old plan)
  claim identical(result.forecast, Forecast(old plan, counted(journal.records, now), now))
  claim result.ranked == result.forecast.worst_first()

  // Whatever the clock says, a party is off the board just when a line checks it in to a real room.
  claim every party in 0..result.plan.parties.size {
    result.queue().has(party)
      == not any record in journal.records { house.checks_in(record.entry.event, party) }
  } by {
    every_check_in_counts(journal.records, now, party)
  }

  // Whatever the clock says, a room that's checked in isn't promised until it's vacated.
  claim every promise in result.forecast.given.promises {
    every room: RoomId {
      if promise is some(offer) and offer.rooms.has(room) { is_vacated(journal.records, room) }
    }
  } by {
    no_check_in_is_left_out(journal.records, now, room)
  }

  // Whatever the clock says, there's a warning for each check-in that needs correcting.
  claim every at, record in counted_records(journal.records, now) {
    if corrections.needs_correcting(old plan, counted(journal.records, now), at) {
      any line in result.to_correct { line.line_number == record.line_number }
    }
  }

  past = journal.records.filter(record => has_happened(record.entry, now))
  entries = past.map(record => record.entry)
  forecast = Forecast(plan, entries, now)

  var history = List<Record>(), skipped = journal.skipped
  for at, record in past {
    match forecast.refusals[at] {
      // A hold's line is already among the skipped ones.
      none => if record.entry.event is not :hold(_) { history.push(record) }
      some(refusal) => skipped.push(warning(plan, record, refusal.message))
    }
  }

  history.reverse()
  pending = journal.records.filter(record => not has_happened(record.entry, now))
  for record in pending {
    skipped.push(warning(plan, record, "its time hasn't come yet"))
  }

  skipped.sort_by(line => line.line_number)
  var to_correct = List<Warning>()
  reasons = corrections.find(plan, entries)
  for at, found in reasons {
    invariant every done in 0..at {
      reasons[done] is none or any line in to_correct { line.line_number == past[done].line_number }
    }

    if found is some(reason) { to_correct.push(warning(plan, past[at], reason)) }
  }

  Board { ranked: forecast.worst_first(), plan, forecast, history, pending, skipped, to_correct }
}

spec fn counted(records: [Record], now: Minute) -> [Entry] {
  counted_records(records, now).map(record => record.entry)
}

spec fn counted_records(records: [Record], now: Minute) -> [Record] {
  records.filter(
    record => record.entry.at <= now
      or record.entry.event is :checked_in(_) | :failed(_) | :leaving(_, _) | :hold(_)
  )
}

// Whether each check-in to the room is followed by a line that vacates it.
spec fn is_vacated(records: [Record], room: RoomId) -> Bool {
  every at, record in records {
    if record.entry.event is :checked_in(check_in) and check_in.rooms.has(room) {
      any later in records[at + 1..] { later.entry.event == :vacated(room) }
    }
  }
}

proof fn every_check_in_counts(records: [Record], now: Minute, party: Int) {
  claim house.has_checked_in(counted(records, now), party)
    == any record in records { house.checks_in(record.entry.event, party) }
}

proof fn no_check_in_is_left_out(records: [Record], now: Minute, room: RoomId) {
  claim house.is_let(counted(records, now), room) or is_vacated(records, room)

  if not records.is_empty() {
    no_check_in_is_left_out(records[..records.size - 1], now, room)
  }
}

// A clock that's set back mustn't free a room that has been let, has failed, has a guest
// still in it or is held.
fn has_happened(entry: Entry, now: Minute) -> Bool {
  entry.at <= now or entry.event is :checked_in(_) | :failed(_) | :leaving(_, _) | :hold(_)
}

fn warning(plan: Plan, record: Record, reason: Str) -> Warning {
  Warning { line_number: record.line_number, text: log_wording.line(plan, record.entry), reason }
}

pub fn Board.now(self) -> Minute { @forecast.situation.now }

// Returns the time to log an event at. A line that's already in the log came first, whatever its
// time, so it mustn't pass a room that fails now, or empty one that's let or given more time now.
pub fn Board.time_for(self, event: Event) -> Minute {
  last = @pending.last_where(record => match (event, record.entry.event) {
    (:failed(room), :inspected(passed)) => passed == room
    (:checked_in(check_in), :vacated(room)) => check_in.rooms.has(room)
    (:leaving(room, _), :departed(left) | :vacated(left) | :started(left, _)) => left == room
    else => false
  })

  last?.entry.at else @now()
}

// Returns when the room would be due out if its guest were given more time.
pub fn Board.later_checkout(self, room: RoomId) -> Minute {
  from = if @house().rooms[room] is :occupied(due_out) { max(due_out, @now()) } else { @now() }
  from + more_time_minutes
}

pub fn Board.house(self) -> read House { @forecast.situation.house }

// Lists the parties in the order that they're served.
pub fn Board.queue(self) -> List<PartyId> {
  @forecast.market.requests.map(request => request.party)
}

pub fn Board.party_id(self, turn: Turn) -> PartyId { @forecast.market.requests[turn].party }

pub fn Board.party(self, turn: Turn) -> read Party { @plan.parties[@party_id(turn)] }
