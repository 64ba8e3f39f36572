// Types into the built program, PROGRAM, on a terminal of its own, and checks what it draws.
import exec
import io
import net
import settings
import system
import tasks
import zone
import extra/tui

// Plays the program's output on `screen`, which is a terminal emulator, until that shows `text`.
fn wait_for(terminal: net.Conn, edit screen: tui.Pane, text: Str) {
  while not screen.frame(0).text().contains(text) {
    output = tasks.limit_waits(10s, () => terminal.next()) catch _ { none }
    _ = screen.push(output else panic("it didn't show {text}, but {screen.frame(0).text()}"))
  }
}

type Ending = quit_key | sigterm

// Starts a day on this plan. Each step has keys to type, and text that should then appear.
fn drive(plan: Str, steps: [(Str, Str)], ending: Ending) {
  io.save("plan", plan)
  io.remove("log")
  program = settings.program("PROGRAM") else panic("PROGRAM isn't set")
  options = exec.Start {
    input: :terminal,
    output: :terminal,
    rows: 24,
    columns: 80,
    input_permit: exec.any_input(),
  }

  :started(child) = exec.start("{program} plan log", options) else panic("it didn't start")
  terminal = Exec.stream(child, :input) else panic("it has no terminal")
  var screen = tui.Pane.new(80, 24, 0)
  for (keys, expected) in steps {
    terminal.add(keys.bytes)
    wait_for(terminal, edit screen, expected)
  }

  match ending {
    :quit_key => terminal.add("q".bytes)
    :sigterm => if Exec.signal(child, :term, false) is not :done { panic("it can't be signaled") }
  }

  // Read to the end, since it can't end while the terminal's buffer is full.
  while tasks.limit_waits(10s, () => terminal.next()) is some(output) { _ = screen.push(output) }
  if (ending, exec.wait_for_end(child)) is not (:quit_key, :exited(0)) | (:sigterm, :killed(15)) {
    panic("it didn't end cleanly")
  }

  if not screen.frame(0).text().is_blank() { panic("it didn't give back the screen") }
  :ok(modes) = Exec.modes(terminal) else panic("the terminal has no modes")
  if not (modes.has(:echo) and modes.has(:icanon)) { panic("it left the terminal raw") }
}

// Nothing is clean yet, and all 400 parties are due.
fn large_hotel() -> Text {
  kinds = ["king", "twin", "king view", "twin accessible", "suite"]
  var plan = ""
  for room in 0..500 { plan.add("room {room}: {kinds[room % 5]}\n") }
  for room in 0..500 by 8 { plan.add("connect {room} {room + 1}\n") }
  for first in 0..500 by 14 {
    rooms = List.filled_by(min(14, 500 - first), at => "{first + at}")
    plan.add("attendant A{first}: {rooms.join(" ")}\n")
  }

  for guest in 0..400 {
    plan.add(
      "guest 00:00 G{guest}: {if guest % 21 == 0 { "any + any" } else { kinds[guest % 5] }}\n"
    )
  }

  plan
}

fn main() {
  today = zone.local(system.time_zone()).to_local(Clock.now()).date
  drive(
    "day {today}\nroom 101:\nattendant Ana: 101\nguest 00:00 Lee: any\n",
    [("", "1 wait, 40 min in all"), ("2i1\x1b[Bc", "No more guests are expected.")],
    :quit_key,
  )
  if not io.read_text("log").ends_with(" checked-in 101 Lee\n") { panic("it wasn't logged") }

  // The signal comes while it's busy looking for suggestions.
  drive(
    "day {today}\n{large_hotel()}",
    [("", "400 waits"), ("2\x1b[B\x1b[Bi1", "399 waits"), ("3", "Today"), ("1", "↳")],
    :sigterm,
  )

  // The first attendant takes a break, comes back and goes home.
  drive(
    "day {today}\n{large_hotel()}",
    [
      ("", "400 waits"),
      ("3b", "on a break"),
      ("w", "back A0"),
      ("o", "14 rooms left over"),
      ("1", "↳"),
    ],
    :quit_key,
  )

  // A guest is found in a room that had passed, and is given more time, which is then taken back.
  drive(
    "day {today}\n{large_hotel()}",
    [
      ("", "400 waits"),
      ("2\x1b[B\x1b[Bi", "399 waits"),
      ("t", "occupied, due out"),
      ("1", "400 waits"),
      ("u", "399 waits"),
    ],
    :quit_key,
  )
}
