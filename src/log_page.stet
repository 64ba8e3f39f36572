// The held rooms, the lines of the log that were skipped or need correcting, and then what has
// happened, newest first. They all wrap and scroll, since any may be longer than the screen.
import extra/term_ui as ui
import ./board { Board }
import ./log_wording
import ./minutes
import ./plan { RoomId }
import ./styles

pub fn show(board: Board) {
  count = board.skipped.size + board.to_correct.size + board.history.size
  if count == 0 {
    ui.label("Nothing has been logged yet.", style: styles.muted)
  }

  held = held_rooms(board)
  first_line: Size = if held.is_empty() { 0 } else { 1 }
  ui.scroll_list("log", first_line + count, item => {
    row = item - first_line
    if row < 0 {
      show_held(held)
    } else if board.skipped.get(row) is some(line) {
      ui.text(
        "Skipped line {line.line_number}, as {line.reason}: {line.text}",
        style: styles.caution,
      )
    } else if board.to_correct.get(row - board.skipped.size) is some(line) {
      ui.text(
        "Line {line.line_number} counts, but {line.reason}: {line.text}",
        style: styles.caution,
      )
    } else {
      entry = board.history[count - 1 - row].entry
      ui.text("{minutes.show(entry.at)}  {log_wording.describe(board.plan, entry.event)}")
    }
  })
}

// A hold outlasts its warning if a family's second room turns out to be a different one.
fn held_rooms(board: Board) -> Text {
  rooms: List<RoomId> = List.filled_by(board.plan.rooms.size, room => room)
  held = rooms.filter(room => board.house().rooms[room] is :held)
  held.map(room => board.plan.number(room)).join(" ")
}

// The empty column keeps the scroll bar from touching a number.
fn show_held(numbers: Str) {
  ui.row(() => {
    ui.text(
      "Held until inspected again, or the line is corrected: {numbers}",
      style: styles.caution,
      width: :fill,
    )
    ui.label("", width: :fixed(1))
  })
}
