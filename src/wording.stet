// Puts the board's facts into words.
import ./advice { Suggestion }
import ./board { Board }
import ./demand { Turn }
import ./forecast { Wait }
import ./hours { Hours, Whereabouts }
import ./house { Status }
import ./minutes { Minute, Span }
import ./plan { AttendantId, RoomId }
import ./rota

pub fn wait(length: Wait) -> Text {
  match length {
    none => "no room"
    some(0) => "no wait"
    some(count) => "{count} min"
  }
}

// The tilde marks a time as an estimate.
pub fn ready_time(ready: Minute?, now: Minute) -> Text {
  claim (result == "ready") == (ready is some(at) and at <= now)

  minute = ready else return ""
  if minute <= now { "ready" } else { "~" + minutes.show(minute) }
}

pub fn status(state: Status) -> Text {
  match state {
    :occupied(due_out) => "occupied, due out {minutes.show(due_out)}"
    :dirty => "to be cleaned"
    :cleaning(_, since) => "cleaning since {minutes.show(since)}"
    :cleaned(_, _) => "awaiting inspection"
    :ready(since) => "inspected at {minutes.show(since)}"
    :held => "held, see page 4"
    :taken(_) => "checked in"
  }
}

// Says who is responsible for a room, if it still needs anybody.
pub fn cleaner(board: Board, room: RoomId) -> Text? {
  if board.house().rooms[room] is :ready(_) | :held | :taken(_) { return none }
  attendant = board.house().attendant_for(room) else return "on no list"
  board.plan.attendants[attendant].name
}

pub table whereabouts(state: Whereabouts) -> Str {
  :not_in_yet => "not in yet"
  :at_work    => ""
  :on_a_break => "on a break"
  :gone       => "gone"
}

// For example, "shift 08:00 to 16:00 · break 12:30 to 13:00". It's none if she just works all day.
pub fn working_hours(day: Hours) -> Text? {
  breaks = day.break_times().map(span => "break {span.describe()}")
  shift: Text = match (day.start, day.end) {
    (_, none) if breaks.is_empty() => return none
    (_, none) => "all day"
    (none, some(end)) => "shift until {minutes.show(end)}"
    (some(start), some(end)) if end < start => "shift from {minutes.show(start)} called off"
    (some(start), some(end)) => "shift {Span { start, end }.describe()}"
  }

  ([shift] + breaks).join(" · ")
}

// For example, "Left over: 102 103. Maria would have to stay until 14:00."
pub fn left_over(board: Board, attendant: AttendantId) -> Text? {
  rooms = board.house().rota.list(attendant).filter(room => board.forecast.left_over.has(room))
  if rooms.is_empty() { return none }
  end = board.forecast.situation.end_of_list(attendant) else panic("her list has these rooms")
  numbers = rooms.map(room => board.plan.number(room)).join(" ")
  name = board.plan.attendants[attendant].name
  "Left over: {numbers}. {name} would have to stay until {minutes.show(end)}."
}

pub fn no_room_reason(board: Board, turn: Turn) -> Str {
  forecast = board.forecast
  choices = forecast.demand.choices_for(turn)
  if choices.is_empty() { return "Nothing in the plan suits them." }
  if choices.any(rooms => rooms.list().any(room => forecast.left_over.has(room))) {
    return "Whatever suits them is left over, taken, held, needed by an earlier guest or on no list."
  }

  "Whatever suits them is taken, held, needed by an earlier guest or on no list."
}

// For example, "Maria cleans 204 and 205 before 201 → 10 min, delays 1 other".
pub fn suggestion(board: Board, turn: Turn, advice: Suggestion) -> Text {
  orders = advice.moves
    .chunks_by(move => move.place)
    .map(moves => { order(board, moves.map(move => move.room), moves[0].place) })
  "{orders.join("; ")} → {wait(advice.outcome.waits[turn])}{price(board, advice)}"
}

fn price(board: Board, advice: Suggestion) -> Text {
  stranded = advice.stranded(board.forecast).size
  delayed = advice.worse_off(board.forecast).size - stranded
  dropped = advice.rooms_dropped(board.forecast)
  var text = ""
  if delayed > 0 { text.add(", delays {delayed.with_noun("other", "others")}") }
  if dropped > 0 {
    text.add(", leaves {dropped.with_noun("room", "rooms")} over")
  }

  if stranded > 0 {
    text.add(", leaves {stranded.with_noun("guest", "guests")} with no room")
  }

  text
}

fn order(board: Board, rooms: [RoomId], place: rota.Place) -> Text {
  lists = board.house().rota
  attendant: AttendantId = lists.attendant_at(place) else panic("a suggestion was tried out")
  verb = if rooms.all(room => lists.attendant_for(room) == attendant) { "cleans" } else { "takes" }
  numbers = rooms.map(room => board.plan.number(room)).join(" and ")
  position = match place {
    :before(next) => "before {board.plan.number(next)}"
    :end_of(_) => if lists.list(attendant).is_empty() { "next" } else { "last" }
  }

  "{board.plan.attendants[attendant].name} {verb} {numbers} {position}"
}

// Lists what a suggestion does to the other parties, beginning with those that are worse off.
pub fn side_effects(board: Board, turn: Turn, advice: Suggestion) -> Text {
  worse_off = advice.worse_off(board.forecast)
  changes = board.ranked
    .filter(other => other != turn and advice.outcome.waits[other] != board.forecast.wait(other))
    .sorted_by(other => not worse_off.has(other))
    .map(other => {
      "{board.party(other).name} {wait(board.forecast.wait(other))} → {wait(advice.outcome.waits[other])}"
    })

  if changes.is_empty() { return "The change affects nobody else's wait." }
  "With the change: {changes.join(", ")}."
}

pub fn summary(board: Board) -> Text {
  waits = board.ranked.map(turn => board.forecast.wait(turn))
  lengths = waits.filter_map(length => length).filter(length => length > 0)
  without_rooms = waits.count(length => length is none)
  likely = if lengths.is_empty() {
    "No waits"
  } else {
    "{lengths.size.with_noun("wait", "waits")}, {lengths.sum()} min in all"
  }

  if without_rooms == 0 { likely } else { "{without_rooms} with no room · {likely}" }
}
