// The held rooms, the lines of the log that were skipped or need correcting, and then what has
// happened, newest first. They all wrap and scroll, since any may be longer than the screen.
import extra/term_ui as ui
import ./board { Board }
import ./house { Entry }
import ./log_file { Warning }
import ./log_wording
import ./minutes
import ./plan { Plan, RoomId }
import ./styles

// These are in the order that they're shown.
type Section = held | skipped | to_correct | history

pub fn show(board: Board) {
  held = held_rooms(board)
  count = Section.all.sum(section => row_count(board, held, section))
  if count == 0 {
    ui.label("Nothing has been logged yet.", style: styles.muted)
  }

  ui.scroll_list("log", count, row => {
    (section, at) = locate(board, held, row)
    match section {
      :held => show_held(held)
      :skipped => show_skipped(board.skipped[at])
      :to_correct => show_to_correct(board.to_correct[at])
      :history => show_entry(board.plan, board.history[at].entry)
    }
  })
}

fn row_count(board: Board, held: Str, section: Section) -> Size {
  match section {
    :held => if held.is_empty() { 0 } else { 1 }
    :skipped => board.skipped.size
    :to_correct => board.to_correct.size
    :history => board.history.size
  }
}

// Returns a row's section, and its place there. A list of all the rows would have to be built for
// every frame, however long the log is.
fn locate(board: Board, held: Str, row: Size) -> (Section, Size) {
  var at = row
  for section in Section.all {
    count = row_count(board, held, section)
    if at < count { return (section, at) }
    at -= count
  }

  panic("every row is in a section")
}

// A hold outlasts its warning if a family's second room turns out to be a different one.
fn held_rooms(board: Board) -> Text {
  rooms: List<RoomId> = List.filled_by(board.plan.rooms.size, room => room)
  held = rooms.filter(room => board.house().rooms[room] is :held)
  held.map(room => board.plan.number(room)).join(" ")
}

// The empty column keeps the scroll bar from touching a number.
fn show_held(numbers: Str) {
  ui.row(() => {
    ui.text(
      "Held until inspected again, or the line is corrected: {numbers}",
      style: styles.caution,
      width: :fill,
    )
    ui.label("", width: :fixed(1))
  })
}

fn show_skipped(line: Warning) {
  ui.text("Skipped line {line.line_number}, as {line.reason}: {line.text}", style: styles.caution)
}

fn show_to_correct(line: Warning) {
  ui.text("Line {line.line_number} counts, but {line.reason}: {line.text}", style: styles.caution)
}

fn show_entry(plan: Plan, entry: Entry) {
  ui.text("{minutes.show(entry.at)}  {log_wording.describe(plan, entry.event)}")
}
