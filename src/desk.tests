import system { FakeDisk }
import tasks
import time
import ./helpers { at, log_text, plan_text }

with Fs, Disk, FileInfo, FileControl = FakeDisk.new()

const one_room = "room 1:; attendant Ana: 1; guest 12:00 Lee: any; guest 12:00 Kim: any"

fn sources() -> Sources { Sources { plan: "plan", log: "log", zone: Zone.new_utc() } }

fn write(name: Str, text: Str) { Fs.files[name] = copy text.bytes }

fn open_at_noon() -> Desk {
  _ = tasks.sleep((time.parse("2027-06-01T12:00:00Z") else panic("a time")) - Clock.now())
  write("plan", plan_text(one_room))
  Desk.open(sources())
}

fn Desk.first_wait(self) -> Int? { @board.forecast.wait(0) }

test "the board follows the log, the clock and the plan" {
  var desk = open_at_noon()
  desk.refresh(sources())
  expect desk.first_wait() == 40 and desk.revision == 0

  write("log", log_text("11:50 started 1"))
  desk.refresh(sources())
  expect desk.first_wait() == 30

  _ = tasks.sleep(5m)
  desk.refresh(sources())
  expect desk.first_wait() == 25

  write("plan", plan_text("{one_room}; inspection 1"))
  desk.refresh(sources())
  expect desk.first_wait() == 16 and desk.revision == 3
}

test "the clock is the hotel's own, and runs on past midnight" {
  var desk = open_at_noon()
  desk.refresh(Sources { ..sources(), zone: zone.parse_posix("NZDT-13") else panic("a zone") })
  expect desk.board.now() == at("01:00+1")
}

test "a line from a fast clock counts at once, but one from much later doesn't" {
  write("log", log_text("11:00 inspected 1; 12:05 checked-in 1 Kim; 12:06 departed 1"))
  desk = open_at_noon()
  expect desk.board.house().rooms == [:taken("Kim")]
  expect desk.board.skipped.map(line => line.reason) == ["its time hasn't come yet"]
}

test "a spoiled plan is reported, and the log is still followed" {
  var desk = open_at_noon()
  write("plan", "")
  write("log", log_text("11:50 inspected 1"))
  desk.refresh(sources())
  expect desk.first_wait() == 0 and desk.troubles == ["can't use the plan: it's empty"]

  write("plan", plan_text(one_room))
  desk.refresh(sources())
  expect desk.troubles.is_empty()
}

test "a log that disappears isn't taken for an empty one" {
  write("log", log_text("11:00 checked-in 1 Kim"))
  var desk = open_at_noon()
  io.remove("log")
  desk.refresh(sources())
  expect desk.board.house().rooms == [:taken("Kim")] and desk.troubles.size == 1
}
