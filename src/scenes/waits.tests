// The waits, their suggestions and the pages that show them.
import server/scenarios { write_file }
import ../helpers { log_text }
import ../main
import ./driver { begin_day, down, open_board, press, see }
import ./hotels { with_101_due_out }

test "a wait is at the top with its suggestion, until the log says otherwise" with scenarios {
  scenarios.run(main.main, autostart: false, () => {
    begin_day("")
    board = open_board()
    see(board, """
      25 min Lee 13:15 suite 103 ~13:40
      ↳ Ana cleans 103 before 102 → no wait
      no wait Okafors 15:00 king + twin 101+102 ~13:10
      """)

    write_file("log", log_text("11:00 departed 103; 12:00 inspected 103; 12:00 departed 999"))
    see(board, "no wait Lee 13:15 suite 103 ready")
    see(board, "Skipped 1 line of the log.")
    board.type_text("q")
    expect board.wait_for_exit(1s) == 0
  })
}

const example_plan: [u8] = embed "../../example/plan.txt"
const example_log: [u8] = embed "../../example/log.txt"

test "the example in README.md runs as shown" with scenarios {
  scenarios.run(main.main, autostart: false, () => {
    write_file("plan", example_plan)
    write_file("log", example_log)
    board = open_board("--at 12:00")
    at_first = """
      Wait Guest Due Needs Room When
      100 min Mrs Whitlock 12:50 accessible 108 ~14:30 ┃
      ↳ Maria cleans 108 before 105 → 22 min ┃
      89 min Nguyen family 14:00 king + twin 207+208 ~15:29 ┃
      ↳ Dmitri cleans 207 and 208 before 205 → 19 min ┃
      """
    see(board, at_first)
    press(board, down, "The change affects nobody else's wait.")
    press(board, "a", "Rehearsed: 2027-01-08 12:00 moved 108 before 105")
    see(board, "\n22 min Mrs Whitlock 12:50 accessible 108 ~13:12")
    press(board, "u", at_first)
    press(board, "+", "2027-01-08 12:05")
  })
}

test "a suggestion is worked out again whenever the board changes" with scenarios {
  scenarios.run(main.main, autostart: false, () => {
    begin_day("")
    board = open_board()
    see(board, "↳ Ana cleans 103 before 102 → no wait")
    write_file("log", log_text("12:00 departed 103; 12:00 arrived Lee"))
    see(board, "↳ Ana cleans 103 before 101 → 40 min")
    press(board, "2s1", "↳ Ana cleans 103 before 102 → 70 min")
    press(board, "{down}a", "70 min Lee in lobby")
    press(board, "uu", "↳ Ana cleans 103 before 101 → 40 min")
  })
}

test "a guest whom no room suits is at the top, and has no suggestion to apply" with scenarios {
  scenarios.run(main.main, autostart: false, () => {
    begin_day("", "{with_101_due_out()}; guest 12:00 Kim: cot")
    board = open_board()
    see(board, "When\nno room Kim 12:00 cot\n↳ found no change in cleaning order that helps")
    press(board, down, "Nothing in the plan suits them.")
    press(board, "a", "Not done: there's no suggestion for this guest")
  })
}

test "a family still has its only pair after a flexible guest has checked in" with scenarios {
  scenarios.run(main.main, autostart: false, () => {
    log =
      "11:00 inspected 101; 11:00 inspected 103; 11:00 inspected 104; 11:50 leaving 102 at 13:45"
    begin_day(log, """
      room 101: king; room 102: twin; room 103: king view; room 104: twin view; connect 101 102
      attendant Maria: 102; shift Maria: 08:00 to 14:00
      guest 12:00 Smith: king; guest 15:00 Jones: view; guest 15:00 Okafor family: king + twin
      """)
    board = open_board()
    see(board, "no room Okafor family")
    press(board, "{down}{down}c", "checked-in 103 Smith")
    write_file("log", log_text("{log}; 12:00 checked-in 103 Smith; 12:00 off Maria at 14:30"))
    see(board, "no wait Okafor family 15:00 king + twin 101+102 ~14:25")
    see(board, "no wait Jones 15:00 view 104 ready")
  })
}

test "pages 2 to 4 show the rooms, the attendants and the log" with scenarios {
  scenarios.run(main.main, autostart: false, () => {
    begin_day("11:30 started 101; 11:50 started 102; 11:55 inspected 103")
    board = open_board()
    press(
      board,
      "2",
      """
        101 king awaiting inspection Ana ~12:01 Okafors
        102 twin cleaning since 11:50 Ana ~12:23 Okafors
        103 suite occupied, due out 11:00 Ana ~12:46 Lee
        """,
    )
    press(board, "3", "Ana 23 min a room, 1 timed\n▸102\u{a0}~12:23 103\u{a0}~12:46")
    press(
      board,
      "4",
      """
        Skipped line 3, as a guest is in that room: 2027-06-01 11:55 inspected 103
        11:50 started 102
        11:30 started 101
        """,
    )
  })
}
