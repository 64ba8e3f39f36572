// Decides whether a key may record an event. This is stricter than reading the log, which has to
// believe what others say they've done.
import ./advice { Suggestion }
import ./board { Board }
import ./house { CheckIn, Entry, Event, House }
import ./plan { RoomId }

pub fn to_event(board: Board, event: Event) -> Text? {
  // The board only lets inspected rooms, and only to a party that has none.
  claim if event is :checked_in(check_in) {
    (result is none)
      == ((every room in check_in.rooms { board.house().rooms.get(room) is some(:ready(_)) })
        and not (check_in.party is some(party) and board.house().parties[party] is :checked_in))
  }

  rooms = board.house().rooms
  match event {
    :checked_in(check_in) => to_check_in(board, check_in)
    :departed(room) | :leaving(room, _) if rooms[room] is :taken(_) =>
      about(board, room, "is checked in")
    :departed(room) if rooms[room] is not :occupied(_) => about(board, room, "is empty")
    :vacated(room) if rooms[room] is not :taken(_) => about(board, room, "isn't checked in")
    :started(room, _) if rooms[room] is :cleaning(_, _) => about(board, room, "is being cleaned")
    :inspected(room) if rooms[room] is :ready(_) => about(board, room, "has already passed")
    :failed(room) if rooms[room] is :dirty => about(board, room, "hasn't been cleaned")
    else => board.house().refusal(event, board.now())?.message
  }
}

fn to_check_in(board: Board, check_in: CheckIn) -> Text? {
  house = board.house()
  if check_in.party is some(party) and house.parties[party] is :checked_in {
    return "{check_in.name} has already checked in"
  }

  room = try check_in.rooms.first_where(wanted => house.rooms[wanted] is not :ready(_))
  about(
    board,
    room,
    if house.rooms[room] is :taken(_) { "is taken" } else { "hasn't passed inspection" },
  )
}

// Judges a line by the board that the log would give with that line added.
pub fn to_line(after: Board, entry: Entry, line: Str) -> Text? {
  if not after.history.any(record => record.entry == entry) {
    warning = after.skipped.last_where(skipped => skipped.text == line)
      else return "the line would be misread"
    return "the line would be skipped, as {warning.reason}"
  }

  if shows(after.house(), entry.event) { return none }
  "a line that's dated later would override it"
}

fn shows(house: House, event: Event) -> Bool {
  match event {
    :departed(room) | :vacated(room) => house.rooms[room] is not :occupied(_) | :taken(_)
    :leaving(room, due_out) => house.rooms[room] == :occupied(due_out)
    :started(room, _) => house.rooms[room] is :cleaning(_, _)
    :inspected(room) => house.rooms[room] is :ready(_)
    :failed(room) => house.rooms[room] is :dirty
    :arrived(_) | :checked_in(_) | :moved(_) | :hold(_) => true
    :took_break(_) | :back(_) | :off(_, _) => true
  }
}

// Judges a suggestion by the boards just before and after its line. The log or the minute may have
// changed since the board that it was made for.
pub fn to_suggestion(
  suggestion: Suggestion,
  made_for: Board,
  before: Board,
  after: Board,
) -> Text? {
  if after.forecast.left_over != suggestion.outcome.left_over {
    return "the left-over rooms wouldn't be as suggested"
  }

  is_as_suggested = after.queue() == made_for.queue()
    and after.forecast.waits == suggestion.outcome.waits
    // Somebody may have been given a room since, which the move would take away again.
    and suggestion.stranded(before.forecast) == suggestion.stranded(made_for.forecast)
  if is_as_suggested { none } else { "the waits wouldn't be as suggested" }
}

fn about(board: Board, room: RoomId, fact: Str) -> Text { "{board.plan.number(room)} {fact}" }
