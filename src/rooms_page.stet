// Every room, in the plan's order.
import extra/term_ui as ui
import extra/tui { Style }
import ./app { App }
import ./board { Board }
import ./plan { RoomId }
import ./styles
import ./wording

pub fn show(edit app: App) {
  board = app.desk.board
  columns(["Room", "Has", "Status", "Attendant", "When", "For"], styles.muted)
  app.selected_room =
    ui.list("rooms", board.plan.rooms.size, app.selected_room, room => { show_room(board, room) })
}

fn columns(cells: [Text; 6], style: Style) {
  widths: [ui.Length; 6] = [:fixed(6), :fill, :fixed(23), :fixed(10), :fixed(8), :fill]
  ui.row(gap: 1, () => for at, cell in cells { ui.label(cell, style: style, width: widths[at]) })
}

fn show_room(board: Board, room: RoomId) {
  status = board.house().rooms[room]
  columns(
    [
      board.plan.number(room),
      board.plan.rooms[room].features.join(" "),
      wording.status(status),
      wording.cleaner(board, room) else "",
      wording.ready_time(board.forecast.ready[room], board.now()),
      guest_for(board, room) else "",
    ],
    styles.for_status(status),
  )
}

fn guest_for(board: Board, room: RoomId) -> Text? {
  if board.house().rooms[room] is :taken(name) { return name }
  board.party(try board.forecast.given.holders[room]).name
}
