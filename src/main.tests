// Starting, rehearsing and stopping the program. scenes/ has the other tests that run all of it.
import unix { SignalKind }
import server/scenarios { CommandResult, becomes_true, run_command, write_file }
import ./helpers { log_text, plan_text }
import ./scenes/driver { begin_day, down, open_board, press, screen, see }
import ./scenes/hotels { with_101_due_out }

test "the program says why it can't start" with scenarios {
  scenarios.run(main, autostart: false, () => {
    begin_day("")
    expect run_command("plan log").stderr.contains("can't use the terminal")
    expect run_command("plan log --at noon").exit_code == 2
    expect run_command("missing log").stderr.contains("can't read the plan")
    write_file("plan", plan_text("connect 1 2"))
    expect run_command("plan log") == CommandResult {
      exit_code: 1,
      stderr: "rooms: can't use the plan: line 2: there's no room 1 above this line\n",
    }
  })
}

test "the board says that it's out of date for as long as the plan is spoiled" with scenarios {
  scenarios.run(main, autostart: false, () => {
    begin_day("11:30 inspected 102", with_101_due_out())
    board = open_board()
    write_file("plan", "")
    see(board, "Out of date: can't use the plan: it's empty")
    see(board, "no wait Jones 12:00 twin 102 ready")
    write_file("plan", plan_text(with_101_due_out()))
    expect becomes_true(2s, () => not screen(board).contains("Out of date"))
    see(board, "no wait Jones 12:00 twin 102 ready")
  })
}

test "a rehearsal plays the log as its clock is moved, and writes nothing" with scenarios {
  scenarios.run(main, autostart: false, () => {
    begin_day("09:03 inspected 101")
    board = open_board("--at 9:00")
    press(board, "2s", "101 king cleaning since 09:00")
    press(board, "+", "101 king inspected at 09:03 ready")
    expect scenarios.read_file("log") == log_text("09:03 inspected 101")
  })
}

test "a rehearsal runs on past midnight, and then warns that the plan isn't today's"
    with scenarios {
  scenarios.run(main, autostart: false, () => {
    begin_day("", with_101_due_out())
    board = open_board("--at 23:55")
    see(board, "40 min Jones 12:00 twin 102 ~00:35+1")
    expect not screen(board).contains("isn't today") and not screen(board).contains("Page ")
    press(board, "+", "Rooms Ready 2027-06-02 00:00")
    see(board, "This plan is for 2027-06-01, which isn't today.")
    see(board, "40 min Jones 12:00 twin 102 ~00:40+1")
  })
}

test "Ctrl-C isn't a success" with scenarios {
  scenarios.run(main, autostart: false, () => {
    begin_day("")
    board = open_board()
    board.type_text("\x03")
    expect board.wait_for_exit(1s) == 130
  })
}

test "a signal stops the board, which gives back the screen and keeps its log" with scenarios {
  (signal, exit_code) = each((SignalKind.term, 143), (SignalKind.hup, 129))
  scenarios.run(main, autostart: false, () => {
    begin_day("")
    board = open_board()
    press(board, "{down}l", "Logged")
    board.signal(signal)
    expect board.wait_for_exit(1s) == exit_code
    expect screen(board).is_blank() and board.stderr() == ""
    expect scenarios.read_file("log") == log_text("12:00 arrived Lee")
  })
}
