// These drive the view through a rehearsal of the example hotel.
import system { FakeDisk }
import ./desk { Sources }
import ./helpers { log_text, plan_text }
import ./plain_days { Day }

const example_plan: [u8] = embed "../example/plan.txt"
const example_log: [u8] = embed "../example/log.txt"

with Fs, Disk, FileInfo, FileControl = FakeDisk.new()

fn rehearse(plan: [u8], log: [u8]) -> App {
  Fs.files["plan"] = copy plan
  Fs.files["log"] = copy log
  App { desk: Desk.open(Sources { plan: "plan", log: "log", mode: :rehearsal(12 * 60) }) }
}

fn render(edit session: ui.Session, edit app: App) -> Text {
  session.advance(1ms)
  session.render((edit provider) => with ui.View = edit provider { show(edit app) }).text()
}

test "every wait in the example has a suggestion, and none is cut short" {
  var app = rehearse(example_plan, example_log), session = ui.Session.new((80, 24))
  for _ in 0..3 { _ = render(edit session, edit app) }
  screen = render(edit session, edit app)
  expect screen.contains("4 waits, 266 min in all") and screen.count("→") == 4
  expect not screen.contains("…")
}

test "every page can be drawn at any size, even for an empty hotel" {
  var app = rehearse(each(example_plan, "day 2027-01-08".bytes), example_log)
  var session = ui.Session.new(each((0, 0), (1, 1), (12, 40), (60, 8), (250, 70)))
  for keys in ["1", "alcu", "\x1b[Balcu", "2", "dsift", "3", "bwou", "4", "q"] {
    session.send_keys(keys)
    _ = render(edit session, edit app)
  }

  expect session.has_quit()
}

test "whatever keys are pressed, no room is shown as ready unless i was one" (choices: List<u8>) {
  var app = rehearse(example_plan, ""), session = ui.Session.new((80, 24))
  keys = "1 2 3 \x1b[B \x1b[A a l c d s f t b w o u ++++++++".words().list()
  for choice in choices.first_items(12) {
    session.send_keys(keys[choice % keys.size])
    expect not render(edit session, edit app).words().has("ready")
  }
}

// Returns the lines that the page shows for a day, with runs of spaces as one.
fn page_of(day: Day, page: Page) -> List<Text> {
  var app = rehearse(plan_text(plain_days.plan), day.log), session = ui.Session.new((100, 30))
  app.page = page
  render(edit session, edit app).lines().map(line => line.words().list().join(" "))
}

test "the rooms page agrees with a plain model of the day" (seed: Int) {
  day = Day(seed)
  lines = page_of(day, :rooms)
  for room, state in day.rooms {
    row = lines.first_where(line => line.starts_with("{room + 1} ") and not line.contains("Rooms"))
      else panic("a room is missing")
    expect row.words().has("ready") == (state is :passed)
    expect row.contains("checked in") == (state is :let)
    expect row.contains("held") == (state is :held)
    expect row.contains("occupied") == (state is :slept_in)
    expect row.has('~') or state is :passed | :held | :let or row.contains("on no list")
  }
}

// A row of the arrivals page, such as "25 min Fam 13:00 king + twin 1+2 ~13:25".
data Arrival { name: Text, wait: Int?, rooms: List<Int> = [], ready: Int? = none }

fn arrival_in(line: Str) -> Arrival? {
  words = line.words().list()
  match words {
    ["no", "room", name, ..] => Arrival { name, wait: none }
    [length, "min" | "wait", name, ..] => Arrival {
      name,
      wait: if length == "no" { 0 } else { try length.to_int() },
      rooms: words[words.size - 2].split('+').filter_map(number => number.to_int()),
      ready: minutes.parse(words[words.size - 1].trim_prefix("~")),
    }
    else => none
  }
}

test "the arrivals page keeps the rules, by a plain model of the day" (seed: Int) {
  day = Day(seed)
  rows = page_of(day, :arrivals).filter_map(line => arrival_in(line))
  promised = rows.flat_map(row => row.rooms)
  expect Set.of(promised).size == promised.size
  expect promised.all(room => day.rooms[room - 1] is not :held | :let)
  expect rows.map(row => row.wait else Int.max_value()).reversed().is_sorted()
  expect rows.size == plain_days.guests.count(((name, _)) => not day.housed.has(name))

  for (name, expected) in plain_days.guests {
    if day.housed.has(name) { continue }
    row = rows.first_where(shown => shown.name == name) else panic("a guest is missing")
    wait = row.wait else continue
    due = if day.arrived.has(name) { 720 } else { max(expected, 720) }
    expect wait == max((row.ready else 720) - due, 0)
    expect (row.ready is none) == row.rooms.all(room => day.rooms[room - 1] is :passed)
    expect if name == "Fam" { row.rooms == [1, 2] } else { row.rooms.size == 1 }
  }
}

// Returns a page for a family whose two rooms have these numbers.
fn page_with_rooms(first: Str, second: Str, page: Page) -> Text {
  plan = "room {first}:; room {second}:; connect {first} {second}"
    + "; attendant Ana: {first} {second}; guest 12:00 Fam: any + any"
  var app = rehearse(plan_text(plan), ""), session = ui.Session.new((100, 24))
  app.page = page
  render(edit session, edit app)
}

test "two villas can be told apart" {
  expect page_with_rooms("Villa-11", "Villa-12", :rooms).contains("Villa-12")
}

test "room numbers of any length are shown whole, with their times" {
  (page, joint) = each((Page.arrivals, "+"), (Page.rooms, "\n"), (Page.attendants, " "))
  stem = "7".repeat(each(0..12))
  screen = page_with_rooms("{stem}8", "{stem}9", page)
  expect screen.contains("{stem}8")
  expect screen.lines()
    .any(line => "\n{line}".contains("{joint}{stem}9") and line.contains("~13:10"))
}

test "all of page 2's keys fit on one line of 80 columns" {
  var app = rehearse(example_plan, example_log), session = ui.Session.new((80, 24))
  app.page = :rooms
  screen = render(edit session, edit app)
  expect screen.lines().last()
    == "d departed  s started  i inspected  f failed  t extend  u undo  + 5 min  q quit"
}

// Returns page 4 after every room has passed, and a line that can't be read has named them all.
fn with_all_held(numbers: [Text]) -> App {
  plan = numbers.map(number => "room {number}:").join(";")
  passes = numbers.map(number => "11:00 inspected {number}").join(";")
  var app = rehearse(plan_text(plan), log_text("{passes}; 11:30 failed {numbers.join(" ")}"))
  app.page = :log
  app
}

// Returns the words from the start of the list of held rooms to the skipped line.
fn held_list(page: Str) -> List<Text> {
  (_, some(from_list)) = page.cut_text("the line is corrected:") else panic("there's no list")
  from_list.cut_text("Skipped line").0.words().map(word => "{word}")
}

test "page 4 lists forty held rooms, and says why the line was skipped" {
  numbers = List.filled_by(40, room => "{101 + room}")
  var app = with_all_held(numbers), session = ui.Session.new((80, 24))
  screen = render(edit session, edit app)
  expect held_list(screen).filter(word => word.to_int() is not none) == numbers
  expect screen.contains("Skipped line 41, as it isn't an event that the board knows")
}

test "every held room can be read on page 4, and then the reason, however many there are" {
  set_time_limit(120s)
  (count, size) = (each(2, 7, 150, 1000), each((80, 24), (60, 12), (200, 50)))
  stem = each("", "Villa-")
  numbers = List.filled_by(count, room => "{stem}{101 + room}")
  var app = with_all_held(numbers), session = ui.Session.new(size), seen = Set<Text>()
  for _ in 0..=count {
    screen = render(edit session, edit app)
    (list, below) = screen.cut_text("Skipped line {count + 1}, as it isn't an event")
    seen.extend(list.words().map(word => "{word}"))
    if below is not none {
      expect numbers.filter(number => not seen.has(number)) == []
      return
    }

    session.send_keys("\x1b[B")
  }

  panic("the reason never came into view")
}

test "a long line of the log isn't cut off on page 4" {
  numbers = List.filled_by(12, room => "{101 + room}")
  plan = numbers.map(number => "room {number}:").join(";") + "; attendant Ana:"
  moves = numbers.map(number => "{number} to Ana").join(" + ")
  var app = rehearse(plan_text(plan), log_text("11:00 moved {moves}"))
  var session = ui.Session.new((80, 24))
  app.page = :log
  expect render(edit session, edit app).words().list().join(" ").contains(moves)
}
