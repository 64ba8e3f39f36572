// These drive the view through a rehearsal of the example hotel.
import system { FakeDisk }
import ./desk { Sources }

const example_plan: [u8] = embed "../example/plan.txt"
const example_log: [u8] = embed "../example/log.txt"

with Fs, Disk, FileInfo, FileControl = FakeDisk.new()

fn rehearse(plan: [u8], log: [u8]) -> App {
  Fs.files["plan"] = copy plan
  Fs.files["log"] = copy log
  App { desk: Desk.open(Sources { plan: "plan", log: "log", mode: :rehearsal(12 * 60) }) }
}

fn render(edit session: ui.Session, edit app: App) -> Text {
  session.advance(1ms)
  session.render((edit provider) => with ui.View = edit provider { show(edit app) }).text()
}

test "every wait in the example has a suggestion, and none is cut short" {
  var app = rehearse(example_plan, example_log), session = ui.Session.new((80, 24))
  for _ in 0..3 { _ = render(edit session, edit app) }
  screen = render(edit session, edit app)
  expect screen.contains("4 waits, 176 min in all") and screen.count("→") == 4
  expect not screen.contains("…")
}

test "every page can be drawn at any size, even for an empty hotel" {
  var app = rehearse(each(example_plan, "day 2027-01-08".bytes), example_log)
  var session = ui.Session.new(each((0, 0), (1, 1), (12, 40), (60, 8), (250, 70)))
  for keys in ["1", "alcu", "2", "dsif", "3", "4", "q"] {
    session.send_keys(keys)
    _ = render(edit session, edit app)
  }

  expect session.has_quit()
}

test "whatever keys are pressed, no room is shown as ready unless i was one" (choices: List<u8>) {
  var app = rehearse(example_plan, ""), session = ui.Session.new((80, 24))
  keys = ["1", "2", "3", "\x1b[B", "\x1b[A", "a", "l", "c", "d", "s", "f", "u", "++++++++"]
  for choice in choices.first_items(12) {
    session.send_keys(keys[choice % keys.size])
    expect not render(edit session, edit app).words().has("ready")
  }
}
