import ./board { Board }
import ./busy_hotels { busy_hotel, morning_log }
import ./helpers { at, at_noon, board_at_noon, hotel, suggest }
import ./log_file
import ./log_wording
import ./plain_days { Day }
import ./plain_shifts { Morning }

// Returns the suggestion for the last guest, and the waits that it leads to.
fn advice(lines: Str, log: Str = "") -> Text {
  plan = hotel(lines)
  suggestion = suggest(at_noon(plan, log), plan.parties.size - 1) else return "nothing"
  waits = suggestion.outcome.waits.filter_map(wait => wait)
  "{log_wording.describe(plan, :moved(suggestion.moves))} {waits}"
}

const floor = "room 1: a; room 2: b; room 3: c; room 4: d; connect 3 4; attendant Ana: 1 2 3 4"

// --- Which change is suggested ---

test "a room is moved up no further than it needs to be" {
  expect advice("{floor}; guest 13:15 Lee: d") == "moved 4 before 2 [0]"
  expect advice("{floor}; guest 12:15 Lee: d") == "moved 4 before 1 [25]"
}

test "both of a family's rooms are moved, and shared out if that's quicker" {
  expect advice("{floor}; guest 12:40 F: c + d") == "moved 3 before 1 + 4 before 1 [30]"
  expect advice("{floor}; attendant Bo:; guest 12:40 F: c + d") == "moved 3 before 1 + 4 to Bo [0]"
}

test "another guest is only made to wait if no better way is found" {
  guests = "guest 12:40 Kim: a; guest 12:40 Lee: d"
  expect advice("{floor}; {guests}") == "moved 4 before 2 [0, 30]"
  expect advice("{floor}; attendant Bo:; {guests}") == "moved 4 to Bo [0, 0]"
  expect advice("{floor}; guest 12:40 Kim: a; guest 12:40 Lee: b") == "moved 2 before 1 [30, 0]"
}

test "a room is hurried for a flexible guest, to free the one that another needs" {
  expect advice(
    "room 1 out 16:00: x a; room 2:; room 3: x; room 4: x a; attendant Ana: 2 3 1"
      + "; guest 12:40 Kim: x; guest 12:41 Lee: a",
    "11:00 inspected 4",
  ) == "moved 3 before 2 [0, 0]"
}

test "a room on nobody's list is given to somebody" {
  expect advice("room 1:; attendant Ana:; guest 13:00 Lee: any") == "moved 1 to Ana [0]"
}

test "a room on nobody's list is cleaned for a flexible guest, so that another has one at all" {
  expect advice(
    "room 1: a; room 2:; attendant Ana:; guest 12:00 Kim: any; guest 13:00 Lee: a",
    "11:00 inspected 1",
  ) == "moved 2 to Ana [40, 0]"
}

test "a family's earlier room is handed over, so that its later one is started sooner" {
  expect advice(
    "room 1 out 11:00: a; room 2:; room 3:; connect 1 2; attendant Ana: 1 2; attendant Bo: 3"
      + "; guest 12:00 F: a + any"
  ) == "moved 2 before 3 [50]"
}

test "nothing is suggested if no order would help" {
  expect advice("{floor}; guest 12:00 Lee: a", each("", "11:55 started 1")) == "nothing"
  expect advice("{floor}; guest 12:00 Lee: suite") == "nothing"
}

// --- When there isn't time for every room or guest ---

const two_rooms_left = "{floor}; shift Ana: 8:00 to 13:00"

test "a change never takes the room of a guest who is served earlier" {
  guests = "guest 12:00 Kim: a; guest 12:00 Ray: b; guest 12:00 Lee: c"
  expect advice("{two_rooms_left}; {guests}") == "nothing"
}

test "a room isn't added to a list if that would pass an earlier family's rooms to others" {
  rooms = "room 1: a; room 2: b; room 3: c; connect 1 2; connect 1 3; attendant Ana: 1 3"
  plan = "{rooms}; guest 12:00 F: a + b; guest 12:10 G: a + c; guest 12:20 Lee: c"
  expect at_noon(hotel(plan), "").outcome_of([Move { room: 1, place: :end_of(0) }])?.waits
    == [some(100), none, some(50)]
  expect advice(plan) == "nothing"
}

test "a room isn't got out of the way by giving it to somebody who won't finish it" {
  rooms = "room 1:; room 2 out 12:20: b; attendant Ana: 1 2; attendant Bo:"
  expect advice("{rooms}; shift Bo: 8:00 to 12:30; guest 12:00 Lee: b") == "moved 1 to Bo [60]"
  expect advice("{rooms}; shift Bo: 8:00 to 12:29; guest 12:00 Lee: b") == "nothing"
}

test "of two changes with the same waits, the one that leaves less over is suggested" {
  rooms = "room 1:; room 2: b; attendant Ana: 1 2; shift Ana: 8:00 to 12:30; attendant Bo:"
  expect advice("{rooms}; guest 12:00 Lee: b") == "moved 2 to Bo [40]"
}

test "those who can't help in time don't crowd out one who can" {
  hours = each(
    "shift X: 6:00 to 11:00",
    "shift X: 6:00 to 12:20",
    "shift X: 18:00 to 23:00",
    "break X: 11:30 to 15:00",
    "break X: 12:10 to 15:00",
  )
  others = List.filled_by(6, at => "attendant X:; {hours}".replace("X", "X{at}")).join(";")
  rooms = "room 1:; room 2: b; room 3:; room 4:; attendant Ana: 1 2; {others}; attendant Bo: 3 4"
  log = "11:45 started 3; 11:50 started 1{each("", "; 12:00 off Ana")}"
  expect advice("{rooms}; guest 12:00 Lee: b", log) == "moved 2 before 4 [55]"
}

test "a room that nobody needs is left over instead, though promised ones follow it" {
  expect advice("{two_rooms_left}; guest 12:00 Kim: b; guest 12:00 Lee: c")
    == "moved 2 before 1 + 3 before 1 [40, 70]"
}

test "a room is handed over to make time for one that the helper can't wait for" {
  rooms = "room 1: a; room 2 out 12:20: b; attendant Ana: 1 2; attendant Bo:"
  shifts = "shift Ana: 8:00 to 12:50; shift Bo: 8:00 to 12:30"
  expect advice("{rooms}; {shifts}; guest 12:00 Kim: a; guest 12:00 Lee: b")
    == "moved 1 to Bo [40, 60]"
}

// --- How often a change that would help is missed ---

fn can_one_move_help(noon: Forecast, turn: Turn) -> Bool {
  jobs = noon.situation.house.rota.jobs
  jobs.any(job => jobs.any(next => {
    waits =
      noon.outcome_of([Move { room: job.room, place: :before(next.room) }])?.waits else return false
    waits[turn] is some(after) and noon.wait(turn) is some(before) and after < before
  }))
}

test "few waits go without a suggestion if any single move would shorten them" {
  set_time_limit(120s)
  var waits = 0, missed = 0
  for seed in 0..24 {
    plan = busy_hotel(seed, 16 + seed % 3 * 8)
    noon = at_noon(plan, morning_log(plan))
    for turn in noon.worst_first().filter(turn => noon.wait(turn) != 0) {
      waits += 1
      if suggest(noon, turn) is none and can_one_move_help(noon, turn) { missed += 1 }
    }
  }

  expect waits > 200 and missed * 100 <= waits
}

// Unlike `can_one_move_help`, this takes in the ends of lists and the rooms that are on none.
fn every_move(noon: Forecast) -> List<Move> {
  (house, staff) = (noon.situation.house, noon.situation.pace.cleaning.size)
  var moves = List<Move>()
  for room in 0..house.rooms.size {
    if not house.needs_cleaning(room) { continue }
    for job in house.rota.jobs { moves.push(Move { room, place: :before(job.room) }) }
    for attendant in 0..staff { moves.push(Move { room, place: :end_of(attendant) }) }
  }

  moves
}

test "on random days, a move that gets a party a room is never missed, and few others are" {
  set_time_limit(120s)
  plan = hotel(plain_days.plan)
  var waits = 0, missed = List<Wait>()
  for seed in 0..1000 {
    noon = Board(plan, log_file.parse(plan, Day(seed).log), at("12:00")).forecast
    for turn in noon.worst_first().filter(turn => noon.wait(turn) != 0) {
      waits += 1
      if suggest(noon, turn) is not none { continue }
      best = every_move(noon).filter_map(move => (try noon.outcome_of([move])).waits[turn]).min()
        else continue
      if best < (noon.wait(turn) else Int.max_value()) { missed.push(noon.wait(turn)) }
    }
  }

  expect missed.count(wait => wait is none) == 0
  expect waits > 2000 and missed.size * 200 <= waits
}

// Whether the moves help this party, are all finished, and take no room from anybody ahead of it.
fn is_sound(noon: Forecast, turn: Turn, moves: [Move]) -> Bool {
  outcome = noon.outcome_of(moves) else return false
  for ahead in 0..turn {
    if noon.wait(ahead) is not none and outcome.waits[ahead] is none { return false }
  }

  (outcome.waits[turn] else Int.max_value()) < (noon.wait(turn) else Int.max_value())
    and moves.all(move => not outcome.left_over.has(move.room))
}

test "with random shifts, a move that gets a party a room is never missed, and few others are" {
  set_time_limit(120s)
  var waits = 0, missed = List<(Int, Wait)>()
  for seed in 0..2000 {
    morning = Morning(seed)
    noon = board_at_noon(morning.plan, morning.log).forecast
    for turn in noon.worst_first().filter(turn => noon.wait(turn) != 0) {
      waits += 1
      if suggest(noon, turn) is some(suggestion) {
        expect is_sound(noon, turn, suggestion.moves)
      } else if every_move(noon).any(move => is_sound(noon, turn, [move])) {
        missed.push((seed, noon.wait(turn)))
      }
    }
  }

  expect missed.filter(((_, wait)) => wait is none) == []
  expect waits > 5000 and missed.size * 100 <= waits
}
