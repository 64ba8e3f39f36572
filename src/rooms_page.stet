// Every room, in the plan's order.
import extra/term_ui as ui
import extra/tui { Style }
import ./app { App }
import ./board { Board }
import ./plan { RoomId }
import ./styles
import ./wording

const left_over_mark = "left over"

data Widths { room: Size, status: Size, when: Size }

pub fn show(edit app: App) {
  board = app.desk.board
  widths = Widths {
    room: max(5, board.plan.number_width()),
    status: max(23, board.house().rooms.map(status => wording.status(status).size).max() else 0),
    when: if board.forecast.left_over.is_empty() { 8 } else { left_over_mark.size },
  }

  columns(widths, ["Room", "Has", "Status", "Attendant", "When", "For"], styles.muted)
  app.selected_room = ui.list(
    "rooms",
    board.plan.rooms.size,
    app.selected_room,
    room => show_room(board, room, widths),
  )
  if not board.plan.rooms.is_empty() { handle_keys(edit app, app.selected_room) }
}

fn handle_keys(edit app: App, room: RoomId) {
  if ui.is_pressed(:char('d'), help: "departed") {
    is_let = app.desk.board.house().rooms[room] is :taken(_)
    _ = app.record(if is_let { :vacated(room) } else { :departed(room) })
  }

  if ui.is_pressed(:char('s'), help: "started") {
    _ = app.record(:started(room, app.desk.board.house().attendant_for(room)))
  }

  if ui.is_pressed(:char('i'), help: "inspected") { _ = app.record(:inspected(room)) }
  if ui.is_pressed(:char('f'), help: "failed") { _ = app.record(:failed(room)) }
  if ui.is_pressed(:char('t'), help: "extend") { app.give_more_time(room) }
}

fn columns(widths: Widths, cells: [Text; 6], style: Style) {
  lengths: [ui.Length; 6] = [
    :fixed(widths.room),
    :fixed(15),
    :fixed(widths.status),
    :fixed(10),
    :fixed(widths.when),
    :fill,
  ]
  ui.row(gap: 1, () => for at, cell in cells { ui.label(cell, style: style, width: lengths[at]) })
}

fn show_room(board: Board, room: RoomId, widths: Widths) {
  status = board.house().rooms[room]
  is_left_over = board.forecast.left_over.has(room)
  columns(
    widths,
    [
      board.plan.number(room),
      board.plan.rooms[room].features.join(" "),
      wording.status(status),
      wording.cleaner(board, room) else "",
      if is_left_over {
        left_over_mark
      } else {
        wording.ready_time(board.forecast.ready[room], board.now())
      },
      guest_for(board, room) else "",
    ],
    if is_left_over { styles.alarm } else { styles.for_status(status) },
  )
}

fn guest_for(board: Board, room: RoomId) -> Text? {
  if board.house().rooms[room] is :taken(name) { return name }
  board.party(try board.forecast.given.promised_to[room]).name
}
