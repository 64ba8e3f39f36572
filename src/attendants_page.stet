// Each attendant's pace and hours, and their rooms in the order that they should be ready.
import extra/term_ui as ui
import extra/tui { Run }
import ./app { App }
import ./board { Board }
import ./plan { AttendantId, RoomId }
import ./styles
import ./wording

pub fn show(edit app: App) {
  board = app.desk.board
  pace = board.forecast.situation.pace
  ui.label(
    "Today: {pace.overall} min a room, {pace.inspection} more to inspect. ▸ in hand  ! keeps a guest waiting",
    style: styles.muted,
  )
  count = board.plan.attendants.size
  app.selected_attendant =
    ui.list("attendants", count, app.selected_attendant, id => show_attendant(board, id))
  if count > 0 { handle_keys(edit app, app.selected_attendant) }
}

fn handle_keys(edit app: App, attendant: AttendantId) {
  if ui.is_pressed(:char('b'), help: "break") { _ = app.record(:took_break(attendant)) }
  if ui.is_pressed(:char('w'), help: "back") { _ = app.record(:back(attendant)) }
  if ui.is_pressed(:char('o'), help: "off") { _ = app.record(:off(attendant, none)) }
}

fn show_attendant(board: Board, attendant: AttendantId) {
  (house, situation) = (board.house(), board.forecast.situation)
  (pace, hours) = (situation.pace.cleaning[attendant], house.hours[attendant])
  timed =
    house.timings().count(timing => timing.attendant == attendant and timing.ended <= board.now())
  ui.styled_text([
    Run { text: board.plan.attendants[attendant].name, style: styles.heading },
    Run { text: "  {pace} min a room, {timed} timed", style: styles.muted },
    Run { text: "  {wording.whereabouts(hours.whereabouts(board.now()))}", style: styles.caution },
  ])

  var runs = List<Run>()
  if house.room_in_hand(attendant) is some(room) { runs.push(describe_room(board, room, "▸")) }
  start = situation.free_at(attendant)
  for finish in situation.work_through(attendant, start, house.rota.list(attendant)) {
    runs.push(describe_room(board, finish.room, ""))
  }

  left_over = wording.left_over(board, attendant)
  if runs.is_empty() and left_over is none { runs.push(Run { text: "no rooms left" }) }
  ui.column(padding: (2, 0), () => {
    if wording.working_hours(hours) is some(text) { ui.text(text, style: styles.muted) }
    if not runs.is_empty() { ui.styled_text(runs) }
    if left_over is some(text) { ui.text(text, style: styles.alarm) }
  })

  ui.label("")
}

fn describe_room(board: Board, room: RoomId, marker: Str) -> Run {
  forecast = board.forecast
  is_late = forecast.given.promised_to[room] is some(turn)
    and forecast.ready[room] is some(at)
    and at > forecast.market.requests[turn].due
  when = wording.ready_time(forecast.ready[room], board.now())
  Run {
    text: "{marker}{board.plan.number(room)}{if is_late { "!" } else { "" }}\u{a0}{when}   ",
    style: if is_late { styles.alarm } else { styles.plain },
  }
}
