// The expected guests, worst wait first, and the details of the one that's picked.
import extra/term_ui as ui
import extra/tui { Run, Style }
import ./advisor { Advisor }
import ./app { App }
import ./board { Board }
import ./demand { Turn }
import ./house { CheckIn }
import ./minutes
import ./plan { RoomId }
import ./styles
import ./wording

pub fn show(edit app: App) {
  board = copy app.desk.board
  if board.ranked.is_empty() {
    ui.column(height: :fill, padding: (1, 1), () => ui.label("No more guests are expected."))
  } else {
    guests(edit app, board)
    picked = app.picked_turn()
    details(board, app.advisor, picked)
    think_about_visible_rows(edit app.advisor, board, picked)
  }

  if pressed_for(edit app, 'a', "apply the change") is some(turn) {
    apply_suggestion(edit app, turn)
  }

  if pressed_for(edit app, 'l', "in the lobby") is some(turn) {
    _ = app.record(:arrived(board.party_id(turn)))
  }

  if pressed_for(edit app, 'c', "check in") is some(turn) { check_in(edit app, board, turn) }
}

fn guests(edit app: App, board: Board) {
  room_width: Size = max(9, 2 * board.plan.number_width() + "+".size)
  columns(room_width, ["Wait", "Guest", "Due", "Needs", "Room", "When"], styles.muted, styles.muted)
  picked = app.picked_turn()
  if board.ranked.find_where(turn => turn == picked) is some(before) {
    selected = ui.list("picked", board.ranked.size, before, row => {
      arrival(board, app.advisor, board.ranked[row], room_width)
    })

    if selected != before { app.picked_party = board.party(board.ranked[selected]).name }
  } else {
    // A `list` always marks a row.
    ui.scroll_list("unpicked", board.ranked.size, takes_focus: false, row => {
      arrival(board, app.advisor, board.ranked[row], room_width)
    })

    ui.scroll_to("unpicked", 0)
    if ui.is_pressed(:up) or ui.is_pressed(:down) {
      app.picked_party = board.party(board.ranked[0]).name
    }
  }
}

// Returns the picked guest if this key was pressed. With nobody picked, the key is refused.
fn pressed_for(edit app: App, key: Char, help: Str) -> Turn? {
  if not ui.is_pressed(:char(key), help: help) { return none }
  picked = app.picked_turn()
  if picked is none { app.notice = :refused("pick a guest first") }
  picked
}

fn apply_suggestion(edit app: App, turn: Turn) {
  if app.advisor.answer(turn) is :suggested(advice) {
    if app.follow(advice) { app.picked_party = none }
  } else {
    app.notice = :refused("there's no suggestion for this guest")
  }
}

fn check_in(edit app: App, board: Board, turn: Turn) {
  if board.forecast.given.promises[turn] is some(offer) {
    (name, party) = (board.party(turn).name, board.party_id(turn))
    _ = app.record(:checked_in(CheckIn { rooms: offer.rooms.list(), name, party }))
  } else {
    app.notice = :refused("there's no room for this guest")
  }
}

fn think_about_visible_rows(edit advisor: Advisor, board: Board, picked: Turn?) {
  // This range is from the last frame, when the list may have been longer.
  (first, end) = ui.visible_items(if picked is none { "unpicked" } else { "picked" })
  turns = [picked else board.ranked[0]] + board.ranked.first_items(end).last_items(end - first)
  if advisor.next_question(board.forecast, turns) is not none and ui.every("think", 1ms) {
    advisor.think(board.forecast, turns)
  }
}

// Only the last column stretches, so that a scroll bar doesn't shift the rows under the heading.
fn columns(room_width: Size, cells: [Text; 6], wait_style: Style, style: Style) {
  ui.row(gap: 1, () => {
    ui.label(cells[0], style: wait_style, align: :right, width: :fixed(8))
    ui.label(" {cells[1]}", style: style, width: :fixed(22))
    ui.label(cells[2], style: style, width: :fixed(9))
    ui.label(cells[3], style: style, width: :fixed(18))
    ui.label(cells[4], style: style, width: :fixed(room_width))
    ui.label(cells[5], style: style, width: :fill)
  })
}

fn arrival(board: Board, advisor: Advisor, turn: Turn, room_width: Size) {
  (party, wait) = (board.party(turn), board.forecast.wait(turn))
  promise = board.forecast.given.promises[turn]
  is_here = board.house().parties[board.party_id(turn)] is :in_lobby(_)
  columns(
    room_width,
    [
      wording.wait(wait),
      party.name,
      if is_here { "in lobby" } else { minutes.show(party.expected) },
      party.need.describe(),
      promise.map(offer => board.plan.numbers(offer.rooms.list())) else "",
      wording.ready_time(promise?.ready, board.now()),
    ],
    styles.for_wait(wait),
    Style { bold: is_here },
  )

  if wait == 0 { return }
  (text, style): (Text, Style) = match advisor.answer(turn) {
    :suggested(advice) => (wording.suggestion(board, turn, advice), styles.advice)
    :nothing => ("found no change in cleaning order that helps", styles.muted)
    :thinking => ("…", styles.muted)
  }

  ui.row(gap: 1, () => {
    ui.label("↳", style: style, align: :right, width: :fixed(11))
    ui.text(text, style: style, width: :fill)
  })
}

fn details(board: Board, advisor: Advisor, picked: Turn?) {
  height: ui.Length = :fixed(6)
  turn = picked else return ui.panel(
    "",
    height: height,
    () => ui.label("↑ or ↓ picks a guest.", style: styles.muted),
  )

  party = board.party(turn)
  ui.panel("{party.name}: {party.need.describe()}", height: height, () => {
    if board.forecast.given.promises[turn] is some(offer) {
      for room in offer.rooms.list() { room_details(board, room) }
    } else {
      ui.text(wording.no_room_reason(board, turn))
    }

    if advisor.answer(turn) is :suggested(advice) {
      ui.text(wording.side_effects(board, turn, advice), style: styles.advice)
    }
  })
}

fn room_details(board: Board, room: RoomId) {
  status = board.house().rooms[room]
  facts: List<Text> = [
    wording.status(status),
    wording.cleaner(board, room) else "",
    wording.ready_time(board.forecast.ready[room], board.now()),
  ]
  ui.styled_text(
    [
      Run { text: "{board.plan.number(room)}  ", style: styles.heading },
      Run {
        text: facts.filter(fact => not fact.is_empty()).join(" · "),
        style: styles.for_status(status),
      },
    ],
    wraps: false,
  )
}
