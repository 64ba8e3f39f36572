// Shifts, breaks, and the rooms that they leave over.
import server/scenarios { run_command, write_file }
import ../helpers { log_text, plan_text }
import ../main
import ./driver { begin_day, down, open_board, press, screen, see, see_times, up }
import ./hotels { three_guests, with_101_due_out }

fn with_lunch_until(end: Str) -> Text {
  "{three_guests}; shift Maria: 08:00 to {end}; break Maria: 12:45 to 13:15"
}

test "a shift that's just long enough leaves nothing over" with scenarios {
  (end, log) = each(("14:00", ""), ("13:59", "11:00 off Maria; 11:30 off Maria at 14:00"))
  scenarios.run(main.main, autostart: false, () => {
    begin_day(log, with_lunch_until(end))
    board = open_board()
    see_times(board, "12:40, 13:40, 14:10")
    expect not screen(board).contains("left over")
  })
}

test "a late shift begins early if a room is started, and can't run backwards" with scenarios {
  scenarios.run(main.main, autostart: false, () => {
    plan = three_guests.replace("room 101:", "room 101 out 12:45:")
    begin_day("", "{plan}; shift Maria: 13:00 to 16:00")
    board = open_board()
    see_times(board, "13:40, 14:10, 14:40")
    write_file("log", log_text("11:50 started 102"))
    see_times(board, "13:30, 12:30, 13:00")

    write_file("plan", plan_text("{plan}; shift Maria: 16:00 to 13:00"))
    refused = run_command("plan log")
    expect refused.exit_code == 1 and refused.stderr.contains("line 9: 13:00 isn't after 16:00")
  })
}

test "the room in hand is still promised hours after its attendant has gone" with scenarios {
  scenarios.run(main.main, autostart: false, () => {
    begin_day("11:55 started 102; 11:56 off Maria", with_101_due_out())
    scenarios.move_clock(3h)
    board = open_board()
    see(board, "11 min Jones 12:00 twin 102 ~15:11")
    see(board, "2 rooms left over.")
    see(board, "no room Smith")
    see(board, "no room Lee")
  })
}

test "a break doesn't slow an attendant's pace" with scenarios {
  scenarios.run(main.main, autostart: false, () => {
    begin_day("10:50 started 101; 11:50 started 102", "{three_guests}; break Maria: 11:00 to 11:30")
    board = open_board()
    see_times(board, "12:01, 12:30, 13:00")
    press(board, "3", "Maria 30 min a room, 1 timed")
    write_file("plan", plan_text(three_guests))
    see(board, "Maria 53 min a room, 1 timed")
  })
}

test "an attendant is on a break until she's back or starts a room" with scenarios {
  (line, times) =
    each(("11:55 back Maria", "12:40, 13:10, 13:40"), ("11:55 started 101", "12:35, 13:05, 13:35"))
  scenarios.run(main.main, autostart: false, () => {
    begin_day("", "{three_guests}; break Maria: 11:45 to 12:15")
    board = open_board()
    see_times(board, "12:55, 13:25, 13:55")
    press(board, "3", "0 timed on a break\nall day · break 11:45 to 12:15")
    write_file("log", log_text(line))
    see(board, "0 timed\nall day · break 11:45 to 11:55")
    see_times(board, times)
  })
}

test "b takes a planned break early, once, and u puts it back" with scenarios {
  scenarios.run(main.main, autostart: false, () => {
    begin_day("", "{three_guests}; break Maria: 13:00 to 13:30")
    board = open_board()
    see_times(board, "12:40, 13:10, 14:10")
    press(board, "3b", "Logged: 2027-06-01 12:00 break Maria")
    see_times(board, "13:10, 13:40, 14:10")
    press(board, "3b", "Not done: that attendant is already on a logged break")
    expect scenarios.read_file("log") == log_text("12:00 break Maria")
    press(board, "u", "Logged: undo")
    see_times(board, "12:40, 13:10, 14:10")
  })
}

test "b adds a short break if the planned one is over an hour away" with scenarios {
  scenarios.run(main.main, autostart: false, () => {
    begin_day("", "{three_guests}; break Maria: 13:01 to 13:31")
    board = open_board()
    press(board, "3b", "on a break")
    see_times(board, "12:55, 13:55, 14:25")
  })
}

test "b, w and o act on the selected attendant, and u undoes each" with scenarios {
  scenarios.run(main.main, autostart: false, () => {
    begin_day("", "{three_guests}; attendant Bo:")
    (board, other_desk) = (open_board(), open_board())
    press(board, "3{down}b", "Bo 30 min a room, 0 timed on a break")
    press(other_desk, "3{down}b", "Not done: that attendant is already on a logged break")
    press(board, "w", "Bo 30 min a room, 0 timed\nno rooms left")
    press(board, "{up}o", "Maria 30 min a room, 0 timed gone")
    expect scenarios.read_file("log") == log_text("12:00 break Bo; 12:00 back Bo; 12:00 off Maria")
    press(board, "uu", "Bo 30 min a room, 0 timed on a break")
    expect not screen(board).contains("gone")
  })
}

test "a left-over room is counted on every page, and promised to nobody" with scenarios {
  scenarios.run(main.main, autostart: false, () => {
    begin_day("", with_lunch_until("13:59"))
    board = open_board()
    see(board, "no room Lee 12:00 suite\n↳ found no change in cleaning order that helps")
    press(board, down, "Whatever suits them is left over")
    see_times(board, "12:40, 13:40, left over")
    for (key, text) in [("1", "Wait Guest"), ("2", "Room Has"), ("3", "Today"), ("4", "Nothing")] {
      press(board, key, text)
      see(board, "\n1 room left over.")
    }
  })
}

test "page 3 says how long an attendant would have to stay for her left-over rooms" with scenarios {
  scenarios.run(main.main, autostart: false, () => {
    begin_day("", with_lunch_until("13:59"))
    board = open_board()
    press(
      board,
      "3",
      """
        Maria 30 min a room, 0 timed
        shift 08:00 to 13:59 · break 12:45 to 13:15
        101!\u{a0}~12:40 102!\u{a0}~13:40
        Left over: 103. Maria would have to stay until 14:00.
        """,
    )
    write_file("log", log_text("11:00 off Maria"))
    see(board, "gone\nshift 08:00 to 11:00 · break 12:45 to 13:15\nLeft over: 101 102 103. Maria")
  })
}

test "a guest in the lobby gets a left-over room at a later guest's cost, and keeps it"
    with scenarios {
  scenarios.run(main.main, autostart: false, () => {
    begin_day("11:58 arrived Lee", with_lunch_until("13:59"))
    board = open_board()
    see(board, "↳ Maria cleans 103 before 102 → 100 min, leaves 1 room over, leaves 1")
    expect screen(board).replace("\n", " ").contains("leaves 1 guest with no room")
    press(board, "{down}a", "100 min Lee in lobby suite 103")
    see(board, "1 with no room")
    see(board, "no room Jones 12:00 twin\n↳ found no change in cleaning order that helps")
  })
}

test "a change only counts the rooms that it leaves over itself" with scenarios {
  scenarios.run(main.main, autostart: false, () => {
    rooms = "room 101: king; room 102: twin; room 103: suite; attendant Maria: 101 102 103"
    begin_day("", "{rooms}; guest 12:00 Jones: twin; shift Maria: 08:00 to 12:45")
    board = open_board()
    see(
      board,
      "no room Jones 12:00 twin\n↳ Maria cleans 102 before 101 → 40 min, leaves 1 room over\n",
    )
    see_times(board, "12:40, left over, left over")
    write_file("log", log_text("11:00 failed 103; 11:05 moved 103 to Maria"))
    see_times(board, "12:40, left over, 12:55")
  })
}

test "once o sends an attendant home, her rooms are offered to one who is still here"
    with scenarios {
  gone = List.filled_by(6, at => "attendant G{at}:; shift G{at}: 06:00 to 11:00").join(";")
  scenarios.run(main.main, autostart: false, () => {
    begin_day(
      "11:45 started 104; 11:50 started 101",
      "{three_guests}; room 104: single; {gone}; attendant Bo: 104",
    )
    board = open_board()
    press(board, "3o", "Logged: 2027-06-01 12:00 off Maria")
    see_times(board, "12:30, left over, left over")
    press(board, "1", "no room Jones 12:00 twin\n↳ Bo takes 102 next → 55 min\n")
    see(board, "30 min Smith 12:00 king 101 ~12:30")
  })
}
