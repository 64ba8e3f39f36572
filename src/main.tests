// These tests run the whole program on a simulated machine, and read its screen.
import unix { SignalKind }
import server/scenarios { CommandResult, becomes_true, run_command, write_file }
import ./helpers { log_text, plan_text }
import ./scenes/driver { begin_day, down, open_board, press, screen, see, up }
import ./scenes/hotels { with_101_due_out }

const two_kings = """
  room 101 out 11:00: king; room 102: king; attendant Maria: 101 102
  guest 11:30 Smith: king; guest 12:00 Jones: king
  """

const two_early_kings = """
  room 101: king; room 102: king; attendant Maria: 101 102
  guest 14:00 Smith: king; guest 15:00 Jones: king
  """

const one_pair = """
  room 101: king; room 102: twin; connect 101 102; attendant Maria: 101 102
  guest 11:30 Okafor: king + twin; guest 12:00 Jones: twin
  """

test "a wait is at the top with its suggestion, until the log says otherwise" with scenarios {
  scenarios.run(main, autostart: false, () => {
    begin_day("")
    board = open_board()
    see(board, """
      25 min Lee 13:15 suite 103 ~13:40
      ↳ Ana cleans 103 before 102 → no wait
      no wait Okafors 15:00 king + twin 101+102 ~13:10
      """)

    write_file("log", log_text("11:00 departed 103; 12:00 inspected 103; 12:00 departed 999"))
    see(board, "no wait Lee 13:15 suite 103 ready")
    see(board, "Skipped 1 line of the log.")
    board.type_text("q")
    expect board.wait_for_exit(1s) == 0
  })
}

test "a suggestion is worked out again whenever the board changes" with scenarios {
  scenarios.run(main, autostart: false, () => {
    begin_day("")
    board = open_board()
    see(board, "↳ Ana cleans 103 before 102 → no wait")
    write_file("log", log_text("12:00 departed 103; 12:00 arrived Lee"))
    see(board, "↳ Ana cleans 103 before 101 → 40 min")
    press(board, "2s1", "↳ Ana cleans 103 before 102 → 70 min")
    press(board, "{down}a", "70 min Lee in lobby")
    press(board, "uu", "↳ Ana cleans 103 before 101 → 40 min")
  })
}

test "the selection stays with its guest as the list is reordered" with scenarios {
  scenarios.run(main, autostart: false, () => {
    begin_day("")
    board = open_board()
    press(board, down + down, "Okafors: king + twin")
    write_file("log", log_text("12:00 arrived Okafors"))
    see(board, "When\n70 min Okafors in lobby")
    see(board, "Okafors: king + twin")
  })
}

test "pages 2 to 4 show the rooms, the attendants and the log" with scenarios {
  scenarios.run(main, autostart: false, () => {
    begin_day("11:30 started 101; 11:50 started 102; 11:55 inspected 103")
    board = open_board()
    press(
      board,
      "2",
      """
        101 king awaiting inspection Ana ~12:01 Okafors
        102 twin cleaning since 11:50 Ana ~12:23 Okafors
        103 suite occupied, due out 11:00 Ana ~12:46 Lee
        """,
    )
    press(board, "3", "Ana 23 min a room, 1 timed\n▸102\u{a0}~12:23 103\u{a0}~12:46")
    press(
      board,
      "4",
      """
        Skipped line 3, as a guest is in that room: 2027-06-01 11:55 inspected 103
        11:50 started 102
        11:30 started 101
        """,
    )
  })
}

test "keys take a guest from a likely wait to their room" with scenarios {
  scenarios.run(main, autostart: false, () => {
    begin_day("")
    scenarios.remove_file("log")
    board = open_board()
    see(board, "↳ Ana cleans 103 before 102")
    press(board, "{down}a", "no wait Lee 13:15 suite 103 ~13:10")
    press(board, "{down}l", "70 min Lee in lobby")
    press(board, "2\x1b[Fi", "Not done: a guest is in that room")
    press(board, "ds", "103 suite cleaning since 12:00")
    press(board, "f", "103 suite to be cleaned Ana ~12:20")
    press(board, "1c", "Not done: 103 hasn't passed inspection")
    press(board, "2i1", "no wait Lee in lobby suite 103 ready")
    press(board, "c2", "103 suite checked in Lee")
    press(board, "u", "103 suite inspected at 12:00 ready Lee")
    board.signal(:kill)

    written = log_text(
      "12:00 moved 103 before 102; 12:00 arrived Lee; 12:00 departed 103; 12:00 started 103 Ana"
        + "; 12:00 failed 103; 12:00 inspected 103; 12:00 checked-in 103 Lee"
    )
    expect scenarios.read_file("log") == "{written}undo {log_text("12:00 checked-in 103 Lee")}"
    see(open_board(), "no wait Lee in lobby suite 103 ready")
  })
}

test "a family can't check in until both rooms have passed" with scenarios {
  scenarios.run(main, autostart: false, () => {
    begin_day("11:00 inspected 102; 11:59 arrived Okafors")
    (reception, office) = (open_board(), open_board())
    press(reception, "{down}c", "Not done: 101 hasn't passed inspection")
    press(office, "2i", "Logged")
    see(reception, "no wait Okafors in lobby king + twin 101+102 ready")
    press(reception, "c", "checked-in 101+102 Okafors")
  })
}

test "a room isn't offered again because its check-in also names an unknown one" with scenarios {
  scenarios.run(main, autostart: false, () => {
    begin_day("11:00 departed 103; 11:30 inspected 103; 11:45 checked-in 103+999 Smith; 11:50 oops")
    board = open_board()
    see(board, "The log has 1 check-in to correct.")
    press(board, "{down}c", "Not done: there's no room for this guest")
    press(board, "2", "103 suite checked in Smith")
    see(board, "Skipped 1 line of the log.")
    press(board, "4", "Line 3 counts, but the plan has no room 999:")
    see(board, "11:45 checked-in 103+999 Smith\n11:30 inspected 103\n11:00 departed 103")
  })
}

test "a room that a check-in may have taken is held until it's inspected again" with scenarios {
  scenarios.run(main, autostart: false, () => {
    begin_day("11:00 inspected 101; 11:45 checked-in 102 101 Smiths")
    board = open_board()
    press(board, "4", "Line 2 counts, but it also mentions 101:")
    press(board, "2", "101 king held, see page 4")
    press(board, "i", "101 king inspected at 12:00 ready")
  })
}

test "a rehearsal plays the log as its clock is moved, and writes nothing" with scenarios {
  scenarios.run(main, autostart: false, () => {
    begin_day("09:03 inspected 101")
    board = open_board("--at 9:00")
    press(board, "2s", "101 king cleaning since 09:00")
    press(board, "+", "101 king inspected at 09:03 ready")
    expect scenarios.read_file("log") == log_text("09:03 inspected 101")
  })
}

test "Ctrl-C isn't a success" with scenarios {
  scenarios.run(main, autostart: false, () => {
    begin_day("")
    board = open_board()
    board.type_text("\x03")
    expect board.wait_for_exit(1s) == 130
  })
}

test "a signal stops the board, which gives back the screen and keeps its log" with scenarios {
  (signal, exit_code) = each((SignalKind.term, 143), (SignalKind.hup, 129))
  scenarios.run(main, autostart: false, () => {
    begin_day("")
    board = open_board()
    press(board, "{down}l", "Logged")
    board.signal(signal)
    expect board.wait_for_exit(1s) == exit_code
    expect screen(board).is_blank() and board.stderr() == ""
    expect scenarios.read_file("log") == log_text("12:00 arrived Lee")
  })
}

test "the program says why it can't start" with scenarios {
  scenarios.run(main, autostart: false, () => {
    begin_day("")
    expect run_command("plan log").stderr.contains("can't use the terminal")
    expect run_command("plan log --at noon").exit_code == 2
    expect run_command("missing log").stderr.contains("can't read the plan")
    write_file("plan", plan_text("connect 1 2"))
    expect run_command("plan log") == CommandResult {
      exit_code: 1,
      stderr: "rooms: can't use the plan: line 2: there's no room 1 above this line\n",
    }
  })
}

const both_pass = "11:00 inspected 101; 11:00 inspected 102"

test "c checks in the guest who was picked, and nobody else" with scenarios {
  scenarios.run(main, autostart: false, () => {
    begin_day(both_pass, two_early_kings)
    board = open_board()
    press(board, "c", "Not done: pick a guest first")
    expect scenarios.read_file("log") == log_text(both_pass)

    press(board, down, "Smith: king")
    log = "{both_pass}; 12:00 arrived Jones"
    write_file("log", log_text(log))
    see(board, "When\nno wait Jones in lobby")
    press(board, "c", "checked-in 102 Smith")
    press(board, "c", "Not done: pick a guest first")
    see(board, "When\nno wait Jones in lobby")
    expect scenarios.read_file("log") == log_text("{log}; 12:00 checked-in 102 Smith")
  })
}

test "nobody is picked once another desk has checked the picked guest in" with scenarios {
  key = each("c", "l", "a")
  scenarios.run(main, autostart: false, () => {
    begin_day(both_pass, two_early_kings)
    board = open_board()
    press(board, up, "Smith: king")
    log = log_text("{both_pass}; 12:00 checked-in 101 Smith")
    write_file("log", log)
    see(board, "When\nno wait Jones")
    press(board, key, "Not done: pick a guest first")
    expect scenarios.read_file("log") == log
  })
}

const pair_passes = "10:00 inspected 101; 10:40 inspected 102"

test "the other half of a family's pair is held" with scenarios {
  rooms = each("101", "101+999", "101+101")
  scenarios.run(main, autostart: false, () => {
    begin_day("{pair_passes}; 11:30 checked-in {rooms} Okafor", one_pair)
    board = open_board()
    see(board, "no room Jones")
    see(board, "The log has 1 check-in to correct.")
    expect not screen(board).contains("Okafor")
    press(board, "2", "102 twin held, see page 4")
    press(board, "4", "Okafor has only 101")
  })
}

test "a second room settles a family's check-in, and an inspection only ends the hold"
    with scenarios {
  (line, row, is_settled) = each(
    ("11:32 checked-in 102 Okafor", "102 twin checked in Okafor", true),
    ("11:40 inspected 102", "102 twin inspected at 11:40 ready Jones", false),
  )
  scenarios.run(main, autostart: false, () => {
    begin_day("{pair_passes}; 11:30 checked-in 101 Okafor; {line}", one_pair)
    board = open_board()
    press(board, "2", "101 king checked in Okafor\n{row}")
    expect screen(board).contains("Page 4 says why") == not is_settled
    expect screen(board).contains("1 check-in to correct") == not is_settled
  })
}

test "page 4 says how to end a hold that has outlasted its warning" with scenarios {
  scenarios.run(main, autostart: false, () => {
    begin_day(
      "11:00 inspected 103; 11:30 checked-in 101 Okafor; 11:32 checked-in 102 Okafor",
      "{one_pair}; room 103: twin; connect 101 103",
    )
    board = open_board()
    press(board, "2", "103 twin held, see page 4")
    press(board, "4", "Held until inspected again, or the line is corrected: 103\n11:32")
  })
}

test "a party that's checked in to a mistyped room keeps its place until that's mended"
    with scenarios {
  is_mended_by_key = each(false, true)
  scenarios.run(main, autostart: false, () => {
    begin_day("11:00 inspected 102; 11:40 checked-in 120 Smith", two_kings)
    board = open_board()
    see(board, "no wait Smith in lobby king 102 ready")
    see(board, "50 min Jones 12:00 king 101 ~12:50")
    see(board, "The log has 1 check-in to correct.")
    press(board, "4", "Line 2 counts, but the plan has no room 120:")

    if is_mended_by_key {
      press(board, "1{down}{down}c", "12:00 checked-in 102 Smith")
    } else {
      write_file("log", log_text("11:00 inspected 102; 11:40 checked-in 102 Smith"))
    }

    press(board, "2", "102 king checked in Smith")
    press(board, "1", "50 min Jones 12:00 king 101 ~12:50")
    expect not screen(board).contains("Smith in lobby")
    expect screen(board).contains("Page 4 says why") == is_mended_by_key
  })
}

test "a second party in one room is warned of, with both names" with scenarios {
  scenarios.run(main, autostart: false, () => {
    begin_day(
      "11:00 inspected 102; 11:40 checked-in 102 Smith; 11:45 checked-in 102 Jones",
      two_kings,
    )
    board = open_board()
    see(board, "No more guests are expected.")
    see(board, "The log has 1 check-in to correct.")
    press(board, "4", "Line 3 counts, but Jones is in 102 with Smith:")
  })
}

test "a check-in that's repeated under the same name isn't warned of" with scenarios {
  name = each("Smith", "SMITH")
  scenarios.run(main, autostart: false, () => {
    begin_day(
      "11:00 inspected 102; 11:40 checked-in 102 Smith; 11:45 checked-in 102 {name}",
      two_kings,
    )
    board = open_board()
    see(board, "50 min Jones 12:00 king 101 ~12:50")
    expect not screen(board).contains("Page 4 says why")
  })
}

test "a family still has its only pair after a flexible guest has checked in" with scenarios {
  scenarios.run(main, autostart: false, () => {
    log =
      "11:00 inspected 101; 11:00 inspected 103; 11:00 inspected 104; 11:50 leaving 102 at 13:45"
    begin_day(log, """
      room 101: king; room 102: twin; room 103: king view; room 104: twin view; connect 101 102
      attendant Maria: 102; shift Maria: 08:00 to 14:00
      guest 12:00 Smith: king; guest 15:00 Jones: view; guest 15:00 Okafor family: king + twin
      """)
    board = open_board()
    see(board, "no room Okafor family")
    press(board, "{down}{down}c", "checked-in 103 Smith")
    write_file("log", log_text("{log}; 12:00 checked-in 103 Smith; 12:00 off Maria at 14:30"))
    see(board, "no wait Okafor family 15:00 king + twin 101+102 ~14:25")
    see(board, "no wait Jones 15:00 view 104 ready")
  })
}

const twin_and_suite_pass = "11:30 inspected 102; 11:30 inspected 103"

test "a room is held whatever space or punctuation its number touches" with scenarios {
  line = each(
    log_text("11:40 failed 102—stain"),
    log_text("11:40 failed 102’s shower"),
    log_text("11:40 failed “102”"),
    log_text("11:40 leaving 102—2pm"),
    log_text("11:40,failed,102"),
    "2027-06-01,11:40,failed,102\n",
    log_text("11:40 checked-in 102\u{a0}Brown"),
  )
  scenarios.run(main, autostart: false, () => {
    begin_day("", with_101_due_out())
    write_file("log", log_text(twin_and_suite_pass) + line)
    board = open_board()
    press(board, "2", "102 twin held, see page 4\n103 suite inspected at 11:30 ready Lee")
    press(board, "1{down}", "Jones: twin")
    press(board, "c", "Not done: there's no room for this guest")
  })
}

test "a dash sets two numbers apart, but a longer number is still another room's" with scenarios {
  (line, held) = each(("11:40 checked-in 102–103 Okafor", 2), ("11:40 failed 1020—stain", 0))
  scenarios.run(main, autostart: false, () => {
    begin_day("{twin_and_suite_pass}; {line}", with_101_due_out())
    board = open_board()
    press(board, "2", "103 suite")
    see(board, "Room Has Status")
    expect screen(board).count("held, see page 4") == held
  })
}

// Checks what page 2 says of 102 at 13:10, live or in a rehearsal.
fn see_102_after(log: Str, is_rehearsal: Bool, expected: Str) {
  begin_day(log, with_101_due_out())
  scenarios.move_clock(70m)
  press(open_board(if is_rehearsal { "--at 13:10" } else { "" }), "2", "102 twin {expected}")
}

test "a line that can't be read comes after the inspection above it, whatever time it gives"
    with scenarios {
  line = each(
    "1:05 PM failed 102",
    "1:05 pm checked-in 102 Brown",
    "1:05 PM leaving 102 at 16:00",
    "12:20 failed 102 stain",
  )
  (below, expected) = each(("", "held"), ("13:08 inspected 102", "inspected at 13:08 ready Jones"))
  is_rehearsal = each(false, true)
  scenarios.run(main, autostart: false, () => {
    see_102_after("12:30 inspected 102; {line}; {below}", is_rehearsal, expected)
  })
}

test "a bad line's own time decides whether an inspection below it ends the hold" with scenarios {
  (clock, expected) = each(("12:20", "inspected at 12:30 ready Jones"), ("13:05", "held"))
  is_rehearsal = each(false, true)
  scenarios.run(main, autostart: false, () => {
    see_102_after("{clock} failed 102 stain; 12:30 inspected 102", is_rehearsal, expected)
  })
}

test "a bad line holds its room in a rehearsal that hasn't reached the inspection above it"
    with scenarios {
  scenarios.run(main, autostart: false, () => {
    see_102_after("12:00 inspected 102; 14:00 inspected 102; 12:20 failed 102 stain", true, "held")
  })
}

test "a key that makes no sense for its room is refused, and logs nothing" with scenarios {
  morning = "11:30 inspected 102; 11:50 started 103"
  (log, keys, reason) = each(
    (morning, "{down}d", "102 is empty"),
    (morning, "{down}i", "102 has already passed"),
    (morning, "{down}{down}s", "103 is being cleaned"),
    ("", "{down}f", "102 hasn't been cleaned"),
  )
  scenarios.run(main, autostart: false, () => {
    begin_day(log, with_101_due_out())
    press(open_board(), "2{keys}", "Not done: {reason}")
    expect scenarios.read_file("log") == log_text(log)
  })
}

test "a guest whom no room suits is at the top, and has no suggestion to apply" with scenarios {
  scenarios.run(main, autostart: false, () => {
    begin_day("", "{with_101_due_out()}; guest 12:00 Kim: cot")
    board = open_board()
    see(board, "When\nno room Kim 12:00 cot\n↳ found no change in cleaning order that helps")
    press(board, down, "Nothing in the plan suits them.")
    press(board, "a", "Not done: there's no suggestion for this guest")
  })
}

test "an unfinished line holds its room, before and after a key cuts it off" with scenarios {
  scenarios.run(main, autostart: false, () => {
    begin_day("", with_101_due_out())
    write_file("log", log_text("11:30 inspected 102; 11:40 failed 102").trim())
    board = open_board()
    press(board, "2", "102 twin held, see page 4")
    press(board, "4", "Skipped line 2, as it doesn't end in a newline yet")
    press(board, "3b", "Logged")
    press(board, "2", "102 twin held, see page 4")
    press(
      board,
      "4",
      "Skipped line 2, as it was never finished: 2027-06-01 11:40 failed 102 [cut off]",
    )
  })
}

test "page 4 says why each impossible line was skipped, and then lists the rest, newest first"
    with scenarios {
  scenarios.run(main, autostart: false, () => {
    begin_day(
      "11:40 moved 102 before 102; 11:41 started 103; 11:42 moved 103 before 101"
        + "; 11:43 arrived Lee; 11:44 arrived Lee",
      with_101_due_out(),
    )
    press(
      open_board(),
      "4",
      """
        Skipped line 1, as the room to go before isn't on a list: 2027-06-01 11:40
        moved 102 before 102
        Skipped line 3, as that room isn't waiting to be cleaned: 2027-06-01 11:42
        moved 103 before 101
        Skipped line 5, as that guest is already here: 2027-06-01 11:44 arrived Lee
        11:43 arrived Lee
        11:41 started 103
        """,
    )
  })
}

test "a rehearsal runs on past midnight, and then warns that the plan isn't today's"
    with scenarios {
  scenarios.run(main, autostart: false, () => {
    begin_day("", with_101_due_out())
    board = open_board("--at 23:55")
    see(board, "40 min Jones 12:00 twin 102 ~00:35+1")
    expect not screen(board).contains("isn't today") and not screen(board).contains("Page ")
    press(board, "+", "Rooms Ready 2027-06-02 00:00")
    see(board, "This plan is for 2027-06-01, which isn't today.")
    see(board, "40 min Jones 12:00 twin 102 ~00:40+1")
  })
}

test "the board says that it's out of date for as long as the plan is spoiled" with scenarios {
  scenarios.run(main, autostart: false, () => {
    begin_day("11:30 inspected 102", with_101_due_out())
    board = open_board()
    write_file("plan", "")
    see(board, "Out of date: can't use the plan: it's empty")
    see(board, "no wait Jones 12:00 twin 102 ready")
    write_file("plan", plan_text(with_101_due_out()))
    expect becomes_true(2s, () => not screen(board).contains("Out of date"))
    see(board, "no wait Jones 12:00 twin 102 ready")
  })
}

test "a bad line holds no room whose number touches a letter, or that's inspected after it"
    with scenarios {
  log = each(
    "11:30 inspected 102; 11:40 failed rm102",
    "11:10 started 102; 11:40 Checked-in 102 Brown; 11:45 inspected 102",
  )
  scenarios.run(main, autostart: false, () => {
    begin_day(log, with_101_due_out())
    board = open_board()
    see(board, "Skipped 1 line of the log.")
    see(board, "no wait Jones 12:00 twin 102 ready")
  })
}
