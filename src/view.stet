// What's on the screen around the page.
import extra/term_ui as ui
import ./app { App }
import ./arrivals_page
import ./desk { Desk }
import ./minutes
import ./styles
import ./wording

pub fn show(edit app: App) {
  title(app.desk)
  warnings(app.desk)
  arrivals_page.show(edit app)
  if ui.is_pressed(:char('q'), help: "quit") { ui.quit() }
  ui.key_help()
}

fn title(desk: Desk) {
  board = desk.board
  ui.row(gap: 2, () => {
    ui.label("Rooms Ready", style: styles.heading)
    ui.label(minutes.stamp(board.plan.day, board.now()))
    ui.label(wording.summary(board), style: styles.heading, align: :right, width: :fill)
  })
}

fn warnings(desk: Desk) {
  board = desk.board
  for trouble in desk.troubles { ui.text("Out of date: {trouble}", style: styles.alarm) }
  if minutes.days_after_plan(board.now()) != 0 {
    ui.label("This plan is for {board.plan.day}, which isn't today.", style: styles.caution)
  }

  if not board.skipped.is_empty() {
    count = board.skipped.size.with_noun("line", "lines")
    ui.label("Skipped {count} of the log.", style: styles.caution)
  }
}
