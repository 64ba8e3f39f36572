// These press keys on a live board while another desk adds to its log.
import io
import system { FakeDisk }
import tasks
import zone { Zone }
import ./busy_hotels { busy_hotel_lines }
import ./desk { Desk, Sources }
import ./helpers { log_text, plan_text, time_until_noon }
import ./view

with Fs, Disk, FileInfo, FileControl = FakeDisk.new()

type Guest = Int where 0 <= it < 4

const names: List<Text> = ["Kim", "Lee", "Ray", "Sam"]

// Sam waits for room 5, and each of the others can check in at once.
const four_guests = """
  room 1: a; room 2: a; room 3: a; room 4:; room 5: b; room 6:; attendant Ana: 4 5
  guest 13:00 Kim: a; guest 13:10 Lee: a; guest 13:20 Ray: a; guest 12:30 Sam: b
  """

type Screen { app: App, session: ui.Session, text: Text = "", marked: Text = "" }

fn open_at_noon(plan: Str, log: Str) -> Screen {
  _ = tasks.sleep(time_until_noon())
  io.save("plan", plan_text(plan))
  io.save("log", log_text(log))
  opened = Desk.open(Sources { plan: "plan", log: "log", mode: :live(Zone.new_utc()) })
  var screen = Screen { app: App { desk: opened }, session: ui.Session.new((80, 24)) }
  screen.press("")
  screen
}

fn Screen.press(edit self, keys: Str) {
  @session.send_keys(keys)
  @session.advance(1ms)
  frame = @session.render((edit provider) => with ui.View = edit provider { view.show(edit @app) })
  (@text, @marked) = (frame.text(), ui.highlighted_text(frame))
}

fn Screen.hear(edit self, lines: Str) {
  io.append_lines("log", lines)
  @app.refresh()
  @press("")
}

fn Screen.rows(self) -> List<Text> {
  @text.lines()
    .filter(line => line.contains(" ready") or line.contains(" ~"))
    .filter_map(line => guest_in(line))
}

fn guest_in(text: Str) -> Text? { names.first_where(name => text.contains(name)) }

type Step =
  | up
  | down
  | apply
  | lobby
  | check_in
  | undo
  | arrives(Guest)
  | leaves(Guest)
  | leaves_and_returns_unseen(Guest)

// Returns what the key added to the log.
fn Screen.line_for(edit self, key: Str) -> Text {
  before = io.read_text("log")
  @press(key)
  io.read_text("log").trim_prefix(before).trim()
}

test "a key only acts on the marked guest, and only an arrow marks one" (steps: List<Step>) {
  var screen = open_at_noon(four_guests, "11:00 inspected 1; 11:00 inspected 2; 11:00 inspected 3")
  var picked: Text? = none
  for step in steps.first_items(16) {
    rows = screen.rows()
    match step {
      :up | :down => {
        screen.press(if step is :up { "\x1b[A" } else { "\x1b[B" })
        at = rows.find_where(name => name == picked)
        picked = rows.get(at.map(row => row + if step is :up { -1 } else { 1 }) else 0) else picked
      }
      :apply | :lobby | :check_in => {
        line = screen.line_for(match step {
          :apply => "a"
          :lobby => "l"
          else => "c"
        })

        if picked is none {
          expect line == "" and screen.text.contains("Not done: pick a guest first")
        } else if line == "" {
          expect not screen.text.contains("pick a guest first")
        } else {
          expect picked == if step is :apply { some("Sam") } else { guest_in(line) }
          if step is not :lobby { picked = none }
        }
      }
      :undo => screen.press("u")
      :arrives(guest) => screen.hear(log_text("12:00 arrived {names[guest]}"))
      :leaves(guest) => {
        screen.hear(log_text("12:00 checked-in 6 {names[guest]}"))
        if picked == names[guest] { picked = none }
      }
      :leaves_and_returns_unseen(guest) => {
        line = log_text("12:00 checked-in 6 {names[guest]}")
        screen.press("2")
        screen.hear(line)
        screen.hear("undo {line}")
        screen.press("1")
        if picked == names[guest] { picked = none }
      }
    }

    expect guest_in(screen.marked) == picked
  }
}

test "with nobody picked, a long list shows from its top, and only an arrow picks" {
  guests = List.filled_by(40, at => "guest 13:00 G{at.zero_pad(2)}: any").join(";")
  var screen = open_at_noon("room 1:; {guests}", "")
  screen.press("\x1b[B".repeat(31))
  expect screen.marked.contains("G30") and not screen.text.contains("G00")

  screen.hear(log_text("12:00 checked-in 1 G30"))
  (page_down, end, wheel, click) = ("\x1b[6~", "\x1b[F", "\x1b[<65;20;8M", "\x1b[<0;20;8M")
  screen.press(each("", page_down, end, wheel, click))
  expect screen.marked == "" and screen.text.contains("G00")
  screen.press(each("\x1b[A", "\x1b[B"))
  expect screen.marked.contains("G00")
}

test "a guest who is taken off the plan and put back isn't picked" {
  var screen = open_at_noon(four_guests, "")
  screen.press("\x1b[B")
  for plan in ["", four_guests] {
    io.save("plan", plan_text(plan))
    screen.hear("")
    expect screen.line_for("l") == "" and screen.text.contains("Not done: pick a guest first")
  }
}

test "the search for suggestions doesn't pause at the start, or when a guest is picked" {
  var screen = open_at_noon(busy_hotel_lines(1, 120), "")
  expect screen.session.next_timeout() == 1ms
  while not screen.text.contains("→") and not screen.text.contains("found no") { screen.press("") }
  screen.press("\x1b[B")
  expect screen.text.contains("↳ …") and screen.session.next_timeout() == 1ms
}
