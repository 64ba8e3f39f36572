// Guests who leave, and guests who stay late.
import server/scenarios { write_file }
import ../helpers { log_text, plan_text }
import ../main
import ./driver { begin_day, down, open_board, press, see, see_times }
import ./hotels { one_king, smith_checks_in, with_101_due_out }

test "last night's departure doesn't empty the next guest's room" with scenarios {
  earlier = each("", "09:50 departed 101")
  scenarios.run(main.main, autostart: false, () => {
    begin_day("{smith_checks_in}; 11:45 departed 101; {earlier}", one_king)
    board = open_board()
    see(board, "no room Jones 12:00 king\n↳ found no change in cleaning order that helps")
    see(board, "Skipped 1 line of the log.")
    press(board, "2", "101 king checked in Smith")
    press(board, "4", "Skipped line 4, as that room is checked in (to empty it, log `vacated`")
  })
}

test "d vacates a room that's checked in, and u gives it back" with scenarios {
  scenarios.run(main.main, autostart: false, () => {
    morning = "{smith_checks_in}; 11:45 departed 101"
    begin_day(morning, one_king)
    board = open_board()
    press(board, "2d", "101 king to be cleaned on no list")
    expect scenarios.read_file("log") == log_text("{morning}; 12:00 vacated 101")
    press(board, "1", "no room Jones 12:00 king\n↳ Maria takes 101 next → 43 min")
    press(board, "u2", "101 king checked in Smith")
  })
}

test "a late checkout is cleaned after the time last given, or once its guest has left"
    with scenarios {
  (line, times) = each(
    ("11:55 leaving 101 at 12:45", "13:40, 12:40, 13:10"),
    ("11:55 departed 101", "12:40, 13:10, 13:40"),
  )
  scenarios.run(main.main, autostart: false, () => {
    begin_day("", with_101_due_out())
    board = open_board()
    see_times(board, "13:10, 12:40, 13:40")
    write_file("log", log_text("11:50 leaving 101 at 14:00"))
    see_times(board, "14:40, 12:40, 13:10")
    see(board, "101 king occupied, due out 14:00")
    press(board, "1", "160 min Smith")
    write_file("log", log_text("11:50 leaving 101 at 14:00; {line}"))
    see_times(board, times)
  })
}

test "a room whose guest is found in it goes back on the list of whoever had started it"
    with scenarios {
  scenarios.run(main.main, autostart: false, () => {
    begin_day("11:40 started 101; 11:50 leaving 101 at 12:20", with_101_due_out())
    board = open_board()
    see_times(board, "13:40, 12:40, 13:10")
    press(board, "3", "Maria 30 min a room, 0 timed\n102!\u{a0}~12:40 103!\u{a0}~13:10 101!")

    write_file("plan", plan_text("{with_101_due_out()}; attendant Bo:"))
    write_file("log", log_text("11:40 started 101 Bo; 11:50 leaving 101 at 12:20"))
    see(board, "Bo 30 min a room, 0 timed\n101!\u{a0}~13:00")
  })
}

test "a ready room whose guest is still there can't be let or inspected" with scenarios {
  scenarios.run(main.main, autostart: false, () => {
    log = "11:00 departed 101; 11:30 inspected 101; 11:50 leaving 101 at 12:15"
    begin_day(log, with_101_due_out())
    board = open_board()
    press(board, down, "Smith: king")
    press(board, "c", "Not done: 101 hasn't passed inspection")
    see_times(board, "13:40, 12:40, 13:10")
    press(board, "i", "Not done: a guest is in that room")
    press(board, "3", "102!\u{a0}~12:40 103!\u{a0}~13:10 101!\u{a0}~13:40")
    expect scenarios.read_file("log") == log_text(log)
  })
}

test "a late checkout needs a whole cleaning, even if the room had failed" with scenarios {
  scenarios.run(main.main, autostart: false, () => {
    begin_day("11:00 failed 103", with_101_due_out())
    board = open_board()
    see_times(board, "12:55, 13:25, 12:25")
    write_file("log", log_text("11:00 failed 103; 11:30 leaving 103 at 11:45"))
    see_times(board, "13:40, 12:40, 13:10")
  })
}

test "a checkout that's too late for its attendant's shift is left over" with scenarios {
  scenarios.run(main.main, autostart: false, () => {
    begin_day("11:50 leaving 101 at 13:30", "{with_101_due_out()}; shift Maria: 08:00 to 14:00")
    board = open_board()
    see_times(board, "14:10, 12:40, 13:10")
    write_file("log", log_text("11:50 leaving 101 at 13:31"))
    see_times(board, "left over, 12:40, 13:10")
    press(board, "1", "no room Smith")
    press(board, "3", "Left over: 101. Maria would have to stay until 14:01.")
  })
}

test "a checkout may be after midnight" with scenarios {
  scenarios.run(main.main, autostart: false, () => {
    begin_day("11:50 leaving 101 at 00:30+1", with_101_due_out())
    board = open_board()
    see_times(board, "01:10+1, 12:40, 13:10")
    see(board, "101 king occupied, due out 00:30+1 Maria")
  })
}

test "page 4 says why a late checkout can't be read" with scenarios {
  (line, reason) = each(
    ("11:50 leaving 101", "expected `leaving 204 at 14:00`"),
    ("11:50 leaving 101 at 25:00", "`25:00` isn't a time such as 17:30"),
    ("11:50 leaving 999 at 14:00", "the plan has no room 999"),
  )
  scenarios.run(main.main, autostart: false, () => {
    begin_day(line, with_101_due_out())
    board = open_board()
    see_times(board, "13:10, 12:40, 13:40")
    press(board, "4", "Skipped line 1, as {reason}:")
  })
}

test "a late checkout doesn't put a room that's checked in back on offer" with scenarios {
  scenarios.run(main.main, autostart: false, () => {
    begin_day("{smith_checks_in}; 11:50 leaving 101 at 14:00", one_king)
    board = open_board()
    see(board, "no room Jones 12:00 king\n↳ found no change in cleaning order that helps")
    press(board, "2", "101 king checked in Smith")
    press(board, "t", "Not done: 101 is checked in")
    press(board, "4", "Skipped line 4, as that room is checked in")
  })
}

test "each t gives the guest 30 minutes more, and u takes back the last" with scenarios {
  scenarios.run(main.main, autostart: false, () => {
    begin_day("", with_101_due_out())
    board = open_board()
    press(board, "2t", "Logged: 2027-06-01 12:00 leaving 101 at 12:30")
    press(board, "tt", "101 king occupied, due out 13:30")
    see_times(board, "14:10, 12:40, 13:10")
    expect scenarios.read_file("log") == log_text(
      "12:00 leaving 101 at 12:30; 12:00 leaving 101 at 13:00; 12:00 leaving 101 at 13:30"
    )
    press(board, "u", "101 king occupied, due out 13:00")
    see_times(board, "13:40, 12:40, 13:10")
  })
}

test "t counts from now for a room that has no due-out time" with scenarios {
  scenarios.run(main.main, autostart: false, () => {
    begin_day("", with_101_due_out())
    board = open_board()
    press(board, "2{down}t", "102 twin occupied, due out 12:30")
    see_times(board, "13:10, 13:40, 12:40")
    expect scenarios.read_file("log") == log_text("12:00 leaving 102 at 12:30")
  })
}
