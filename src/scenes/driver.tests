// The tests in this folder run the whole program on a simulated machine, a subject to a file. This
// sets up their day, presses their keys and reads the screen.
import extra/tui
import server/scenarios { HostProcess, becomes_true, start_command, write_file }
import ../helpers { log_text, plan_text, time_until_noon }
import ./hotels { pair_and_suite }

pub const up = "\x1b[A"
pub const down = "\x1b[B"

pub fn begin_day(log: Str, plan: Str = pair_and_suite) {
  scenarios.move_clock(time_until_noon())
  write_file("plan", plan_text(plan))
  write_file("log", log_text(log))
}

pub fn open_board(options: Str = "") -> HostProcess {
  board = start_command("plan log {options}", has_terminal: true)
  see(board, "Rooms Ready")
  board
}

// Runs of spaces become one, so that tests don't depend on the columns' widths.
pub fn screen(board: HostProcess) -> Text {
  var pane = tui.Pane.new(80, 24, 0)
  _ = pane.push(board.terminal_output().bytes)
  pane.frame(0).text().lines().map(line => line.words().list().join(" ")).join("\n")
}

pub fn see(board: HostProcess, expected: Str) {
  _ = becomes_true(2s, () => screen(board).contains(expected))
  expect screen(board).contains(expected)
}

pub fn press(board: HostProcess, keys: Str, expected: Str) {
  board.type_text(keys)
  see(board, expected)
}

// Checks what page 2 says of 101, 102 and 103, and leaves it open.
pub fn see_times(board: HostProcess, times: Str) {
  shown = ["101", "102", "103"]
  board.type_text("2")
  see(board, "Room Has Status")
  _ = becomes_true(2s, () => shown.map(room => time_of(board, room)).join(", ") == times)
  expect shown.map(room => time_of(board, room)).join(", ") == times
}

fn time_of(board: HostProcess, room: Str) -> Text {
  text = screen(board)
  row = text.lines().first_where(line => line.starts_with("{room} ")) else panic("it isn't shown")
  if row.ends_with("left over") { return "left over" }
  (row.words().first_where(word => word.starts_with("~")) else "~none")[1..]
}
