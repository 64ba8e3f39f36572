import sim
import system { FakeDisk }
import tasks
import ./busy_hotels { busy_hotel_lines, morning_log }
import ./helpers { at, hotel, log_text, plan_text, suggest, time_until_noon }
import ./house { CheckIn }

with Fs, Disk, FileInfo, FileControl = FakeDisk.new()

const one_room = "room 1:; attendant Ana: 1; guest 12:00 Lee: any; guest 12:00 Kim: any"

fn sources() -> Sources {
  Sources { plan: "plan", log: "log", mode: :live(Zone.new_utc()) }
}

fn write(name: Str, text: Str) { Fs.files[name] = copy text.bytes }

fn open_at_noon() -> Desk {
  _ = tasks.sleep(time_until_noon())
  write("plan", plan_text(one_room))
  Desk.open(sources())
}

fn Desk.first_wait(self) -> Int? { @board.forecast.wait(0) }

fn check_in(party: Size) -> Event {
  :checked_in(CheckIn { rooms: [0], name: if party == 0 { "Lee" } else { "Kim" }, party })
}

// --- Following the files and the clock ---

test "the board follows the log, the clock and the plan" {
  var desk = open_at_noon()
  desk.refresh()
  expect desk.first_wait() == 40 and desk.revision == 0

  write("log", log_text("11:50 started 1"))
  desk.refresh()
  expect desk.first_wait() == 30

  _ = tasks.sleep(5m)
  desk.refresh()
  expect desk.first_wait() == 25

  write("plan", plan_text("{one_room}; inspection 1"))
  desk.refresh()
  expect desk.first_wait() == 16 and desk.revision == 3
}

test "the clock is the hotel's own, and runs on past midnight" {
  _ = open_at_noon()
  auckland = zone.parse_posix("NZDT-13") else panic("a zone")
  desk = Desk.open(Sources { ..sources(), mode: :live(auckland) })
  expect desk.board.now() == at("01:00+1")
}

test "a line from a fast clock counts at once, but one from much later doesn't" {
  write("log", log_text("11:00 inspected 1; 12:05 checked-in 1 Kim; 12:06 vacated 1"))
  desk = open_at_noon()
  expect desk.board.house().rooms == [:taken("Kim")]
  expect desk.board.skipped.map(line => line.reason) == ["its time hasn't come yet"]
}

test "a spoiled plan is reported, and the log is still followed" {
  var desk = open_at_noon()
  write("plan", "")
  write("log", log_text("11:50 inspected 1"))
  desk.refresh()
  expect desk.first_wait() == 0 and desk.troubles == ["can't use the plan: it's empty"]

  write("plan", plan_text(one_room))
  desk.refresh()
  expect desk.troubles.is_empty()
}

test "a log that disappears isn't taken for an empty one" {
  write("log", log_text("11:00 checked-in 1 Kim"))
  var desk = open_at_noon()
  io.remove("log")
  desk.refresh()
  expect desk.board.house().rooms == [:taken("Kim")] and desk.troubles.size == 1
  expect desk.record(:inspected(0)) fails Trouble { .. }
  expect not io.exists("log")
}

test "the plan can't be its own log, since the first key would spoil it" {
  _ = open_at_noon()
  expect Desk.open(Sources { ..sources(), log: "./plan" }) fails Trouble {
    message: "the plan and the log are the same file",
  }
}

// --- Recording an event ---

test "writing after half a line doesn't make it count" {
  write("log", log_text("11:00 inspected 1").trim())
  var desk = open_at_noon()
  _ = desk.record(:arrived(0))
  reopened = Desk.open(sources())
  expect reopened.board.house().rooms == [:dirty] and reopened.board.history.size == 1
}

test "nothing is recorded before the plan's day, since it would be skipped" {
  var desk = open_at_noon()
  write("plan", plan_text(one_room).replace("06-01", "06-02"))
  desk.refresh()
  expect desk.record(:inspected(0)) fails Trouble {
    message: "the line would be skipped, as it's from before the plan's day",
  }

  expect io.read_text("log") == "" and desk.undo() fails Trouble { .. }
}

test "nothing is recorded that a line with a later time would override" {
  (later, event) = each(
    ("failed 1", Event.inspected(0)),
    ("failed 1", Event.started(0, none)),
    ("checked-in 1 Lee", Event.vacated(0)),
    ("leaving 1 at 14:00", Event.departed(0)),
    ("leaving 1 at 14:00", Event.leaving(0, at("14:30"))),
  )
  write("log", log_text("13:00 {later}"))
  var desk = open_at_noon()
  expect desk.record(event) fails Trouble { message: "a line that's dated later would override it" }
  expect io.read_text("log") == log_text("13:00 {later}")
}

test "a failure isn't overridden by an inspection that was already in the log" {
  write("log", log_text("11:30 started 1; 12:20 inspected 1"))
  var desk = open_at_noon()
  _ = desk.record(:failed(0))
  _ = tasks.sleep(30m)
  desk.refresh()
  expect desk.board.house().rooms == [:dirty]
}

test "no line that's already in the log puts a failed or let room back on offer" {
  (clock, other) =
    (each("12:03", "12:06", "19:00"), each("departed", "vacated", "started", "inspected", "failed"))
  write("log", log_text("11:00 inspected 1; {clock} {other} 1"))
  var desk = open_at_noon()
  event = each(Event.failed(0), check_in(0))
  _ = desk.record(event) catch _ {
    expect desk.board.house().rooms[0] is not :ready(_)
    return
  }

  _ = tasks.sleep(each(0s, 2m, 8h))
  desk.refresh()
  status = desk.board.house().rooms[0]
  expect if event is :failed(_) { status is not :ready(_) } else { status is :taken(_) }
}

test "a departure isn't recorded for a room that another desk has just let" {
  _ = open_at_noon()
  write("plan", plan_text("room 1 out 11:00:"))
  var desk = Desk.open(sources())
  write("log", log_text("12:00 checked-in 1 Smith"))
  expect desk.record(:departed(0)) fails Trouble { message: "1 is checked in" }
  expect desk.board.house().rooms == [:taken("Smith")]
}

// --- Letting a room just once ---

fn tries_check_in(take desk: Desk, party: Size) -> Bool {
  _ = desk.record(check_in(party)) catch _ { return false }
  true
}

test "a room isn't let again after the clock is set back" {
  write("log", log_text("11:00 inspected 1; 13:00 {each("checked-in 1 Lee", "failed 1")}"))
  expect not tries_check_in(open_at_noon(), 1)
}

test "a room isn't let after a line about it that can't be read" {
  write(
    "log",
    log_text("11:00 inspected 1") + each(
      log_text("11:30 failed 1 hair in the bath"),
      log_text("11:30 started 1 Temp"),
      log_text("11:30 checked-in 1 Smith").trim(),
      log_text("11:30 checked-in 9 1 Smiths"),
      "11:30 failed 1\n",
    ),
  )
  expect not tries_check_in(open_at_noon(), 0)
}

test "of two boards that let one room at once, just one succeeds" {
  write("log", log_text("11:00 inspected 1"))
  desk = open_at_noon()
  parties: List<Size> = [0, 1]
  expect tasks.map(parties, party => tries_check_in(desk, party)).count(is_in => is_in) == 1
}

test "whatever fails, a room is let at most once, and what was acknowledged is kept" {
  morning = log_text("11:00 inspected 1")
  io.save("log", morning)
  desk = open_at_noon()
  parties: List<Size> = [0, 1]
  outcomes = simulate(() => tasks.map(parties, party => tries_check_in(desk, party)))
  Disk.restart(Sim.below(9))

  log = io.read("log").utf8_lossy()
  events = log_file.parse(desk.board.plan, log).records.map(record => record.entry.event)
  expect log.starts_with(morning) and events.size <= 2
  for party, is_in in outcomes { expect not is_in or events.has(check_in(party)) }
}

// --- Giving a guest more time ---

test "more time is added to what another desk has just given" {
  var desk = open_at_noon()
  write("log", log_text("12:00 leaving 1 at 23:45"))
  expect desk.give_more_time(0) == "2027-06-01 12:00 leaving 1 at 00:15+1"
}

fn gives_more_time(take desk: Desk) -> Text { desk.give_more_time(0) }

test "boards that give one guest more time at once each add 30 minutes" {
  desks = List.filled(3, open_at_noon())
  _ = tasks.map(desks, desk => gives_more_time(desk))
  expect io.read_text("log")
    == log_text("12:00 leaving 1 at 12:30; 12:00 leaving 1 at 13:00; 12:00 leaving 1 at 13:30")
}

test "more time isn't given for a room that another desk has just let" {
  var desk = open_at_noon()
  write("log", log_text("12:00 checked-in 1 Kim"))
  expect desk.give_more_time(0) fails Trouble { message: "1 is checked in" }
  expect io.read_text("log") == log_text("12:00 checked-in 1 Kim")
}

test "more time isn't given beyond the last time that a line can say" {
  write("log", log_text("11:00 leaving 1 at 23:30+1"))
  var desk = open_at_noon()
  expect desk.give_more_time(0) fails Trouble {
    message: "the line would be skipped, as `00:00+2` isn't a time such as 17:30",
  }

  expect io.read_text("log") == log_text("11:00 leaving 1 at 23:30+1")
}

test "no line that's already in the log empties a room whose guest is given more time" {
  (clock, other) =
    (each("12:03", "12:06", "19:00"), each("departed", "vacated", "started", "inspected", "failed"))
  write("log", log_text("11:00 leaving 1 at 14:00; {clock} {other} 1"))
  var desk = open_at_noon()
  _ = desk.give_more_time(0)
  given = copy desk.board.house().rooms
  _ = tasks.sleep(8h)
  desk.refresh()
  expect given is [:occupied(_)] and desk.board.house().rooms == given
}

// --- Applying a suggestion ---

// Lee waits for room 3, which is last on Ana's list.
fn open_with_a_wait(log: Str) -> (Desk, Suggestion) {
  _ = open_at_noon()
  write("plan", plan_text("room 1:; room 2:; room 3: a; attendant Ana: 1 2 3; guest 12:00 Lee: a"))
  write("log", log_text(log))
  desk = Desk.open(sources())
  (desk, suggest(desk.board.forecast, 0) else panic("there's no suggestion"))
}

test "a suggestion isn't applied once another desk has made it untrue" {
  (opened, suggestion) = open_with_a_wait("")
  var desk = opened
  io.append_lines("log", log_text("12:00 started 2"))
  expect desk.follow(suggestion) fails Trouble { message: "the waits wouldn't be as suggested" }
  expect io.read_text("log") == log_text("12:00 started 2")

  _ = desk.follow(suggest(desk.board.forecast, 0) else panic("there's no suggestion"))
  expect desk.first_wait() == 70
}

test "a suggestion isn't applied if a failure with a later time would push it back" {
  (opened, suggestion) = open_with_a_wait("13:00 failed 1")
  var desk = opened
  expect desk.follow(suggestion) fails Trouble { .. }
  expect io.read_text("log") == log_text("13:00 failed 1")
}

test "a suggestion isn't applied if whoever takes a room has just gone home" {
  _ = open_at_noon()
  rooms = "room 1:; room 2 out 12:20: b; attendant Ana: 1 2; attendant Bo:; shift Bo: 8:00 to 12:30"
  write("plan", plan_text("{rooms}; guest 12:00 Lee: b"))
  var desk = Desk.open(sources())
  suggestion = suggest(desk.board.forecast, 0) else panic("there's no suggestion")
  io.append_lines("log", log_text("12:00 off Bo"))
  expect desk.follow(suggestion) fails Trouble {
    message: "the left-over rooms wouldn't be as suggested",
  }

  expect io.read_text("log") == log_text("12:00 off Bo")
}

test "a suggestion isn't applied if it would take a room that an earlier guest has just got" {
  _ = open_at_noon()
  rooms = "room 1:; room 2:; room 3: b; connect 1 2; attendant Ana: 2 3; shift Ana: 8:00 to 12:30"
  write("plan", plan_text("{rooms}; guest 12:00 Fam: any + any; guest 12:00 Lee: b"))
  var desk = Desk.open(sources())
  suggestion = suggest(desk.board.forecast, 1) else panic("there's no suggestion")
  io.append_lines("log", log_text("12:00 inspected 1"))
  expect desk.follow(suggestion) fails Trouble { message: "the waits wouldn't be as suggested" }
  expect desk.first_wait() == 40
}

test "a board that's opened after a suggestion was applied shows the waits that it gave" {
  _ = open_at_noon()
  var applied = 0
  for seed in 0..8 {
    lines = busy_hotel_lines(seed, 16)
    write("plan", plan_text(lines))
    write("log", log_text(morning_log(hotel(lines))))
    var desk = Desk.open(sources())
    for rank in 0..4 {
      suggestion = suggest(desk.board.forecast, desk.board.ranked[rank]) else continue
      _ = desk.follow(suggestion)
      applied += 1
      reopened = Desk.open(sources()).board
      expect reopened.skipped.is_empty() and reopened.forecast.waits == suggestion.outcome.waits
    }
  }

  expect applied > 15
}

// --- Undoing a line ---

test "an undo adds a line, and only undoes this board's own" {
  var desk = open_at_noon()
  line = desk.record(:inspected(0))
  io.append_lines("log", log_text("12:00 arrived Kim"))
  _ = desk.undo()
  expect desk.undo() fails Trouble { message: "there's nothing to undo" }
  expect io.read_text("log") == log_text("12:00 inspected 1; 12:00 arrived Kim") + "undo {line}\n"
  expect desk.board.house().rooms == [:dirty]
}

test "an undo doesn't strike out another board's failure" {
  write("log", log_text("11:00 inspected 1"))
  var desk = open_at_noon()
  _ = desk.record(:failed(0))
  io.append_lines("log", log_text("12:00 inspected 1; 12:00 failed 1"))
  expect desk.undo() fails Trouble { message: "somebody else has logged the same thing since" }
  expect Desk.open(sources()).board.house().rooms == [:dirty]
}

test "a line that's no longer there isn't reported as undone" {
  var desk = open_at_noon()
  line = desk.record(:inspected(0))
  log: Text = each("{line}\nundo {line}\n", log_text("11:50 inspected 1"))
  write("log", log)
  expect desk.undo() fails Trouble { message: "that line no longer counts" }
  expect io.read_text("log") == log
}

type Key = start | pass | send_back | take_back

test "each board's undo takes back its own last line and no other" (keys: List<(Bool, Key)>) {
  var desks = List.filled(2, open_at_noon()), standing = List<(Int, Event)>()
  for (is_first, key) in keys.first_items(24) {
    who = if is_first { 0 } else { 1 }
    event: Event? = match key {
      :start => some(:started(0, none))
      :pass => some(:inspected(0))
      :send_back => some(:failed(0))
      :take_back => none
    }

    if event is some(keyed) {
      _ = desks[who].record(keyed) catch _ { continue }
      standing.push((who, keyed))
    } else if standing.find_last_where(line => line.0 == who) is some(own) {
      is_repeated = standing[own + 1..].any(line => line.1 == standing[own].1)
      _ = desks[who].undo() catch _ {
        expect is_repeated
        continue
      }

      _ = standing.remove(own)
    }

    history = Desk.open(sources()).board.history.reversed()
    expect history.map(record => record.entry.event) == standing.map(line => line.1)
  }
}
