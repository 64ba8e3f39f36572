// What the keys for guests and rooms do, and whom they act on.
import server/scenarios { write_file }
import ../helpers { log_text }
import ../main
import ./driver { begin_day, down, open_board, press, see, up }
import ./hotels { with_101_due_out }

const two_early_kings = """
  room 101: king; room 102: king; attendant Maria: 101 102
  guest 14:00 Smith: king; guest 15:00 Jones: king
  """

const both_pass = "11:00 inspected 101; 11:00 inspected 102"

test "keys take a guest from a likely wait to their room" with scenarios {
  scenarios.run(main.main, autostart: false, () => {
    begin_day("")
    scenarios.remove_file("log")
    board = open_board()
    see(board, "↳ Ana cleans 103 before 102")
    press(board, "{down}a", "no wait Lee 13:15 suite 103 ~13:10")
    press(board, "{down}l", "70 min Lee in lobby")
    press(board, "2\x1b[Fi", "Not done: a guest is in that room")
    press(board, "ds", "103 suite cleaning since 12:00")
    press(board, "f", "103 suite to be cleaned Ana ~12:20")
    press(board, "1c", "Not done: 103 hasn't passed inspection")
    press(board, "2i1", "no wait Lee in lobby suite 103 ready")
    press(board, "c2", "103 suite checked in Lee")
    press(board, "u", "103 suite inspected at 12:00 ready Lee")
    board.signal(:kill)

    written = log_text(
      "12:00 moved 103 before 102; 12:00 arrived Lee; 12:00 departed 103; 12:00 started 103 Ana"
        + "; 12:00 failed 103; 12:00 inspected 103; 12:00 checked-in 103 Lee"
    )
    expect scenarios.read_file("log") == "{written}undo {log_text("12:00 checked-in 103 Lee")}"
    see(open_board(), "no wait Lee in lobby suite 103 ready")
  })
}

test "a key that makes no sense for its room is refused, and logs nothing" with scenarios {
  morning = "11:30 inspected 102; 11:50 started 103"
  (log, keys, reason) = each(
    (morning, "{down}d", "102 is empty"),
    (morning, "{down}i", "102 has already passed"),
    (morning, "{down}{down}s", "103 is being cleaned"),
    ("", "{down}f", "102 hasn't been cleaned"),
  )
  scenarios.run(main.main, autostart: false, () => {
    begin_day(log, with_101_due_out())
    press(open_board(), "2{keys}", "Not done: {reason}")
    expect scenarios.read_file("log") == log_text(log)
  })
}

test "a family can't check in until both rooms have passed" with scenarios {
  scenarios.run(main.main, autostart: false, () => {
    begin_day("11:00 inspected 102; 11:59 arrived Okafors")
    (reception, office) = (open_board(), open_board())
    press(reception, "{down}c", "Not done: 101 hasn't passed inspection")
    press(office, "2i", "Logged")
    see(reception, "no wait Okafors in lobby king + twin 101+102 ready")
    press(reception, "c", "checked-in 101+102 Okafors")
  })
}

test "the selection stays with its guest as the list is reordered" with scenarios {
  scenarios.run(main.main, autostart: false, () => {
    begin_day("")
    board = open_board()
    press(board, down + down, "Okafors: king + twin")
    write_file("log", log_text("12:00 arrived Okafors"))
    see(board, "When\n70 min Okafors in lobby")
    see(board, "Okafors: king + twin")
  })
}

test "c checks in the guest who was picked, and nobody else" with scenarios {
  scenarios.run(main.main, autostart: false, () => {
    begin_day(both_pass, two_early_kings)
    board = open_board()
    press(board, "c", "Not done: pick a guest first")
    expect scenarios.read_file("log") == log_text(both_pass)

    press(board, down, "Smith: king")
    log = "{both_pass}; 12:00 arrived Jones"
    write_file("log", log_text(log))
    see(board, "When\nno wait Jones in lobby")
    press(board, "c", "checked-in 102 Smith")
    press(board, "c", "Not done: pick a guest first")
    see(board, "When\nno wait Jones in lobby")
    expect scenarios.read_file("log") == log_text("{log}; 12:00 checked-in 102 Smith")
  })
}

test "nobody is picked once another desk has checked the picked guest in" with scenarios {
  key = each("c", "l", "a")
  scenarios.run(main.main, autostart: false, () => {
    begin_day(both_pass, two_early_kings)
    board = open_board()
    press(board, up, "Smith: king")
    log = log_text("{both_pass}; 12:00 checked-in 101 Smith")
    write_file("log", log)
    see(board, "When\nno wait Jones")
    press(board, key, "Not done: pick a guest first")
    expect scenarios.read_file("log") == log
  })
}
