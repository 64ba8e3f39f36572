// Words new lines for the log, in the form that log_file reads.
import ./house { CheckIn, Entry, Event }
import ./log_file
import ./minutes
import ./plan { Plan }
import ./rota { Move }

pub fn line(plan: Plan, entry: Entry) -> Text {
  "{minutes.stamp(plan.day, entry.at)} {describe(plan, entry.event)}"
}

pub fn undo_line(original: Str) -> Text { "undo {original}" }

// Returns what to add to a log so that it ends with this line.
pub fn continuation(log: Str, next_line: Str) -> Text {
  is_whole = log.is_empty() or log.ends_with("\n")
  if is_whole { "{next_line}\n" } else { "{log_file.cut_off_mark}\n{next_line}\n" }
}

pub fn describe(plan: Plan, event: Event) -> Text {
  match event {
    :departed(room) => "departed {plan.number(room)}"
    :vacated(room) => "vacated {plan.number(room)}"
    :leaving(room, due_out) => "leaving {plan.number(room)} at {minutes.show(due_out)}"
    :started(room, none) => "started {plan.number(room)}"
    :started(room, some(by)) => "started {plan.number(room)} {plan.attendants[by].name}"
    :inspected(room) => "inspected {plan.number(room)}"
    :failed(room) => "failed {plan.number(room)}"
    :arrived(party) => "arrived {plan.parties[party].name}"
    :checked_in(check_in) => describe_check_in(plan, check_in)
    :moved(moves) => "moved {moves.map(move => describe_move(plan, move)).join(" + ")}"
    :took_break(who) => "break {plan.attendants[who].name}"
    :back(who) => "back {plan.attendants[who].name}"
    :off(who, none) => "off {plan.attendants[who].name}"
    :off(who, some(end)) => "off {plan.attendants[who].name} at {minutes.show(end)}"
    :hold(_) => panic("a hold's line is shown as it was written")
  }
}

fn describe_check_in(plan: Plan, check_in: CheckIn) -> Text {
  numbers = check_in.rooms.map(room => plan.rooms[room].number) + check_in.unknown_rooms
  "checked-in {numbers.join("+")} {check_in.name}".trim_end()
}

fn describe_move(plan: Plan, move: Move) -> Text {
  match move.place {
    :before(next) => "{plan.number(move.room)} before {plan.number(next)}"
    :end_of(attendant) => "{plan.number(move.room)} to {plan.attendants[attendant].name}"
  }
}
