// What's on the screen around the page.
import extra/term_ui as ui
import ./app { App, Page }
import ./arrivals_page
import ./attendants_page
import ./desk { Desk }
import ./log_page
import ./minutes
import ./rooms_page
import ./styles
import ./wording

const notice_time = 8s

pub fn show(edit app: App) {
  title(app.desk)
  tabs(edit app.page)
  warnings(app.desk)
  match app.page {
    :arrivals => arrivals_page.show(edit app)
    :rooms => rooms_page.show(edit app)
    :attendants => attendants_page.show(edit app)
    :log => log_page.show(app.desk.board)
  }

  notice(edit app)
  if ui.is_pressed(:char('u'), help: "undo") { app.undo() }
  if app.desk.is_rehearsal() and ui.is_pressed(:char('+'), help: "5 min") { app.skip_ahead(5) }
  if ui.is_pressed(:char('q'), help: "quit") { ui.quit() }
  ui.key_help()
}

fn title(desk: Desk) {
  board = desk.board
  ui.row(gap: 2, () => {
    ui.label("Rooms Ready", style: styles.heading)
    ui.label(minutes.stamp(board.plan.day, board.now()))
    if desk.is_rehearsal() { ui.label("rehearsal", style: styles.caution) }
    ui.label(wording.summary(board), style: styles.heading, align: :right, width: :fill)
  })
}

fn tabs(edit current: Page) {
  ui.row(
    gap: 3,
    () => for page in Page.all {
      ui.label(
        "{page.key} {page.title}",
        style: if page == current { styles.open_tab } else { styles.muted },
      )
      if ui.is_pressed(:char(page.key)) { current = page }
    },
  )
  ui.separator()
}

fn notice(edit app: App) {
  (text, style) = match app.notice {
    none => return ui.label("")
    some(:done(line)) if app.desk.is_rehearsal() => ("Rehearsed: {line}", styles.good)
    some(:done(line)) => ("Logged: {line}", styles.good)
    some(:refused(reason)) => ("Not done: {reason}", styles.alarm)
  }

  ui.label(text, style: style)
  if ui.after(text, notice_time) { app.notice = none }
}

fn warnings(desk: Desk) {
  board = desk.board
  for trouble in desk.troubles { ui.text("Out of date: {trouble}", style: styles.alarm) }
  if minutes.days_after_plan(board.now()) != 0 {
    ui.label("This plan is for {board.plan.day}, which isn't today.", style: styles.caution)
  }

  if not board.forecast.left_over.is_empty() {
    count = board.forecast.left_over.size.with_noun("room", "rooms")
    ui.label("{count} left over. Page 3 says who would have to stay.", style: styles.caution)
  }

  if not board.skipped.is_empty() {
    count = board.skipped.size.with_noun("line", "lines")
    ui.label("Skipped {count} of the log. Page 4 says why.", style: styles.caution)
  }

  if not board.to_correct.is_empty() {
    count = board.to_correct.size.with_noun("check-in", "check-ins")
    ui.label("The log has {count} to correct. Page 4 says why.", style: styles.caution)
  }
}
