// These tests run the whole program on a simulated machine, and read its screen.
import unix { SignalKind }
import server/scenarios { CommandResult, becomes_true, run_command, write_file }
import ./helpers { log_text, plan_text }
import ./scenes/driver { begin_day, down, open_board, press, screen, see, up }
import ./scenes/hotels { with_101_due_out }

const two_early_kings = """
  room 101: king; room 102: king; attendant Maria: 101 102
  guest 14:00 Smith: king; guest 15:00 Jones: king
  """

test "a wait is at the top with its suggestion, until the log says otherwise" with scenarios {
  scenarios.run(main, autostart: false, () => {
    begin_day("")
    board = open_board()
    see(board, """
      25 min Lee 13:15 suite 103 ~13:40
      ↳ Ana cleans 103 before 102 → no wait
      no wait Okafors 15:00 king + twin 101+102 ~13:10
      """)

    write_file("log", log_text("11:00 departed 103; 12:00 inspected 103; 12:00 departed 999"))
    see(board, "no wait Lee 13:15 suite 103 ready")
    see(board, "Skipped 1 line of the log.")
    board.type_text("q")
    expect board.wait_for_exit(1s) == 0
  })
}

test "a suggestion is worked out again whenever the board changes" with scenarios {
  scenarios.run(main, autostart: false, () => {
    begin_day("")
    board = open_board()
    see(board, "↳ Ana cleans 103 before 102 → no wait")
    write_file("log", log_text("12:00 departed 103; 12:00 arrived Lee"))
    see(board, "↳ Ana cleans 103 before 101 → 40 min")
    press(board, "2s1", "↳ Ana cleans 103 before 102 → 70 min")
    press(board, "{down}a", "70 min Lee in lobby")
    press(board, "uu", "↳ Ana cleans 103 before 101 → 40 min")
  })
}

test "the selection stays with its guest as the list is reordered" with scenarios {
  scenarios.run(main, autostart: false, () => {
    begin_day("")
    board = open_board()
    press(board, down + down, "Okafors: king + twin")
    write_file("log", log_text("12:00 arrived Okafors"))
    see(board, "When\n70 min Okafors in lobby")
    see(board, "Okafors: king + twin")
  })
}

test "pages 2 to 4 show the rooms, the attendants and the log" with scenarios {
  scenarios.run(main, autostart: false, () => {
    begin_day("11:30 started 101; 11:50 started 102; 11:55 inspected 103")
    board = open_board()
    press(
      board,
      "2",
      """
        101 king awaiting inspection Ana ~12:01 Okafors
        102 twin cleaning since 11:50 Ana ~12:23 Okafors
        103 suite occupied, due out 11:00 Ana ~12:46 Lee
        """,
    )
    press(board, "3", "Ana 23 min a room, 1 timed\n▸102\u{a0}~12:23 103\u{a0}~12:46")
    press(
      board,
      "4",
      """
        Skipped line 3, as a guest is in that room: 2027-06-01 11:55 inspected 103
        11:50 started 102
        11:30 started 101
        """,
    )
  })
}

test "keys take a guest from a likely wait to their room" with scenarios {
  scenarios.run(main, autostart: false, () => {
    begin_day("")
    scenarios.remove_file("log")
    board = open_board()
    see(board, "↳ Ana cleans 103 before 102")
    press(board, "{down}a", "no wait Lee 13:15 suite 103 ~13:10")
    press(board, "{down}l", "70 min Lee in lobby")
    press(board, "2\x1b[Fi", "Not done: a guest is in that room")
    press(board, "ds", "103 suite cleaning since 12:00")
    press(board, "f", "103 suite to be cleaned Ana ~12:20")
    press(board, "1c", "Not done: 103 hasn't passed inspection")
    press(board, "2i1", "no wait Lee in lobby suite 103 ready")
    press(board, "c2", "103 suite checked in Lee")
    press(board, "u", "103 suite inspected at 12:00 ready Lee")
    board.signal(:kill)

    written = log_text(
      "12:00 moved 103 before 102; 12:00 arrived Lee; 12:00 departed 103; 12:00 started 103 Ana"
        + "; 12:00 failed 103; 12:00 inspected 103; 12:00 checked-in 103 Lee"
    )
    expect scenarios.read_file("log") == "{written}undo {log_text("12:00 checked-in 103 Lee")}"
    see(open_board(), "no wait Lee in lobby suite 103 ready")
  })
}

test "a family can't check in until both rooms have passed" with scenarios {
  scenarios.run(main, autostart: false, () => {
    begin_day("11:00 inspected 102; 11:59 arrived Okafors")
    (reception, office) = (open_board(), open_board())
    press(reception, "{down}c", "Not done: 101 hasn't passed inspection")
    press(office, "2i", "Logged")
    see(reception, "no wait Okafors in lobby king + twin 101+102 ready")
    press(reception, "c", "checked-in 101+102 Okafors")
  })
}

test "a rehearsal plays the log as its clock is moved, and writes nothing" with scenarios {
  scenarios.run(main, autostart: false, () => {
    begin_day("09:03 inspected 101")
    board = open_board("--at 9:00")
    press(board, "2s", "101 king cleaning since 09:00")
    press(board, "+", "101 king inspected at 09:03 ready")
    expect scenarios.read_file("log") == log_text("09:03 inspected 101")
  })
}

test "Ctrl-C isn't a success" with scenarios {
  scenarios.run(main, autostart: false, () => {
    begin_day("")
    board = open_board()
    board.type_text("\x03")
    expect board.wait_for_exit(1s) == 130
  })
}

test "a signal stops the board, which gives back the screen and keeps its log" with scenarios {
  (signal, exit_code) = each((SignalKind.term, 143), (SignalKind.hup, 129))
  scenarios.run(main, autostart: false, () => {
    begin_day("")
    board = open_board()
    press(board, "{down}l", "Logged")
    board.signal(signal)
    expect board.wait_for_exit(1s) == exit_code
    expect screen(board).is_blank() and board.stderr() == ""
    expect scenarios.read_file("log") == log_text("12:00 arrived Lee")
  })
}

test "the program says why it can't start" with scenarios {
  scenarios.run(main, autostart: false, () => {
    begin_day("")
    expect run_command("plan log").stderr.contains("can't use the terminal")
    expect run_command("plan log --at noon").exit_code == 2
    expect run_command("missing log").stderr.contains("can't read the plan")
    write_file("plan", plan_text("connect 1 2"))
    expect run_command("plan log") == CommandResult {
      exit_code: 1,
      stderr: "rooms: can't use the plan: line 2: there's no room 1 above this line\n",
    }
  })
}

const both_pass = "11:00 inspected 101; 11:00 inspected 102"

test "c checks in the guest who was picked, and nobody else" with scenarios {
  scenarios.run(main, autostart: false, () => {
    begin_day(both_pass, two_early_kings)
    board = open_board()
    press(board, "c", "Not done: pick a guest first")
    expect scenarios.read_file("log") == log_text(both_pass)

    press(board, down, "Smith: king")
    log = "{both_pass}; 12:00 arrived Jones"
    write_file("log", log_text(log))
    see(board, "When\nno wait Jones in lobby")
    press(board, "c", "checked-in 102 Smith")
    press(board, "c", "Not done: pick a guest first")
    see(board, "When\nno wait Jones in lobby")
    expect scenarios.read_file("log") == log_text("{log}; 12:00 checked-in 102 Smith")
  })
}

test "nobody is picked once another desk has checked the picked guest in" with scenarios {
  key = each("c", "l", "a")
  scenarios.run(main, autostart: false, () => {
    begin_day(both_pass, two_early_kings)
    board = open_board()
    press(board, up, "Smith: king")
    log = log_text("{both_pass}; 12:00 checked-in 101 Smith")
    write_file("log", log)
    see(board, "When\nno wait Jones")
    press(board, key, "Not done: pick a guest first")
    expect scenarios.read_file("log") == log
  })
}

test "a family still has its only pair after a flexible guest has checked in" with scenarios {
  scenarios.run(main, autostart: false, () => {
    log =
      "11:00 inspected 101; 11:00 inspected 103; 11:00 inspected 104; 11:50 leaving 102 at 13:45"
    begin_day(log, """
      room 101: king; room 102: twin; room 103: king view; room 104: twin view; connect 101 102
      attendant Maria: 102; shift Maria: 08:00 to 14:00
      guest 12:00 Smith: king; guest 15:00 Jones: view; guest 15:00 Okafor family: king + twin
      """)
    board = open_board()
    see(board, "no room Okafor family")
    press(board, "{down}{down}c", "checked-in 103 Smith")
    write_file("log", log_text("{log}; 12:00 checked-in 103 Smith; 12:00 off Maria at 14:30"))
    see(board, "no wait Okafor family 15:00 king + twin 101+102 ~14:25")
    see(board, "no wait Jones 15:00 view 104 ready")
  })
}

test "a key that makes no sense for its room is refused, and logs nothing" with scenarios {
  morning = "11:30 inspected 102; 11:50 started 103"
  (log, keys, reason) = each(
    (morning, "{down}d", "102 is empty"),
    (morning, "{down}i", "102 has already passed"),
    (morning, "{down}{down}s", "103 is being cleaned"),
    ("", "{down}f", "102 hasn't been cleaned"),
  )
  scenarios.run(main, autostart: false, () => {
    begin_day(log, with_101_due_out())
    press(open_board(), "2{keys}", "Not done: {reason}")
    expect scenarios.read_file("log") == log_text(log)
  })
}

test "a guest whom no room suits is at the top, and has no suggestion to apply" with scenarios {
  scenarios.run(main, autostart: false, () => {
    begin_day("", "{with_101_due_out()}; guest 12:00 Kim: cot")
    board = open_board()
    see(board, "When\nno room Kim 12:00 cot\n↳ found no change in cleaning order that helps")
    press(board, down, "Nothing in the plan suits them.")
    press(board, "a", "Not done: there's no suggestion for this guest")
  })
}

test "a rehearsal runs on past midnight, and then warns that the plan isn't today's"
    with scenarios {
  scenarios.run(main, autostart: false, () => {
    begin_day("", with_101_due_out())
    board = open_board("--at 23:55")
    see(board, "40 min Jones 12:00 twin 102 ~00:35+1")
    expect not screen(board).contains("isn't today") and not screen(board).contains("Page ")
    press(board, "+", "Rooms Ready 2027-06-02 00:00")
    see(board, "This plan is for 2027-06-01, which isn't today.")
    see(board, "40 min Jones 12:00 twin 102 ~00:40+1")
  })
}

test "the board says that it's out of date for as long as the plan is spoiled" with scenarios {
  scenarios.run(main, autostart: false, () => {
    begin_day("11:30 inspected 102", with_101_due_out())
    board = open_board()
    write_file("plan", "")
    see(board, "Out of date: can't use the plan: it's empty")
    see(board, "no wait Jones 12:00 twin 102 ready")
    write_file("plan", plan_text(with_101_due_out()))
    expect becomes_true(2s, () => not screen(board).contains("Out of date"))
    see(board, "no wait Jones 12:00 twin 102 ready")
  })
}
