// Lines of the log that are skipped, and the rooms that are held for them.
import server/scenarios { write_file }
import ../helpers { log_text }
import ../main
import ./driver { begin_day, down, open_board, press, screen, see }
import ./hotels { with_101_due_out }

const twin_and_suite_pass = "11:30 inspected 102; 11:30 inspected 103"

// Checks what page 2 says of 102 at 13:10, live or in a rehearsal.
fn see_102_after(log: Str, is_rehearsal: Bool, expected: Str) {
  begin_day(log, with_101_due_out())
  scenarios.move_clock(70m)
  press(open_board(if is_rehearsal { "--at 13:10" } else { "" }), "2", "102 twin {expected}")
}

test "page 4 says why each impossible line was skipped, and then lists the rest, newest first"
    with scenarios {
  scenarios.run(main.main, autostart: false, () => {
    begin_day(
      "11:40 moved 102 before 102; 11:41 started 103; 11:42 moved 103 before 101"
        + "; 11:43 arrived Lee; 11:44 arrived Lee",
      with_101_due_out(),
    )
    press(
      open_board(),
      "4",
      """
        Skipped line 1, as the room to go before isn't on a list: 2027-06-01 11:40
        moved 102 before 102
        Skipped line 3, as that room isn't waiting to be cleaned: 2027-06-01 11:42
        moved 103 before 101
        Skipped line 5, as that guest is already here: 2027-06-01 11:44 arrived Lee
        11:43 arrived Lee
        11:41 started 103
        """,
    )
  })
}

test "an unfinished line holds its room, before and after a key cuts it off" with scenarios {
  scenarios.run(main.main, autostart: false, () => {
    begin_day("", with_101_due_out())
    write_file("log", log_text("11:30 inspected 102; 11:40 failed 102").trim())
    board = open_board()
    press(board, "2", "102 twin held, see page 4")
    press(board, "4", "Skipped line 2, as it doesn't end in a newline yet")
    press(board, "3b", "Logged")
    press(board, "2", "102 twin held, see page 4")
    press(
      board,
      "4",
      "Skipped line 2, as it was never finished: 2027-06-01 11:40 failed 102 [cut off]",
    )
  })
}

test "a room is held whatever space or punctuation its number touches" with scenarios {
  line = each(
    log_text("11:40 failed 102—stain"),
    log_text("11:40 failed 102’s shower"),
    log_text("11:40 failed “102”"),
    log_text("11:40 leaving 102—2pm"),
    log_text("11:40,failed,102"),
    "2027-06-01,11:40,failed,102\n",
    log_text("11:40 checked-in 102\u{a0}Brown"),
  )
  scenarios.run(main.main, autostart: false, () => {
    begin_day("", with_101_due_out())
    write_file("log", log_text(twin_and_suite_pass) + line)
    board = open_board()
    press(board, "2", "102 twin held, see page 4\n103 suite inspected at 11:30 ready Lee")
    press(board, "1{down}", "Jones: twin")
    press(board, "c", "Not done: there's no room for this guest")
  })
}

test "a dash sets two numbers apart, but a longer number is still another room's" with scenarios {
  (line, held) = each(("11:40 checked-in 102–103 Okafor", 2), ("11:40 failed 1020—stain", 0))
  scenarios.run(main.main, autostart: false, () => {
    begin_day("{twin_and_suite_pass}; {line}", with_101_due_out())
    board = open_board()
    press(board, "2", "103 suite")
    see(board, "Room Has Status")
    expect screen(board).count("held, see page 4") == held
  })
}

test "a bad line holds no room whose number touches a letter, or that's inspected after it"
    with scenarios {
  log = each(
    "11:30 inspected 102; 11:40 failed rm102",
    "11:10 started 102; 11:40 Checked-in 102 Brown; 11:45 inspected 102",
  )
  scenarios.run(main.main, autostart: false, () => {
    begin_day(log, with_101_due_out())
    board = open_board()
    see(board, "Skipped 1 line of the log.")
    see(board, "no wait Jones 12:00 twin 102 ready")
  })
}

test "a line that can't be read comes after the inspection above it, whatever time it gives"
    with scenarios {
  line = each(
    "1:05 PM failed 102",
    "1:05 pm checked-in 102 Brown",
    "1:05 PM leaving 102 at 16:00",
    "12:20 failed 102 stain",
  )
  (below, expected) = each(("", "held"), ("13:08 inspected 102", "inspected at 13:08 ready Jones"))
  is_rehearsal = each(false, true)
  scenarios.run(main.main, autostart: false, () => {
    see_102_after("12:30 inspected 102; {line}; {below}", is_rehearsal, expected)
  })
}

test "a bad line's own time decides whether an inspection below it ends the hold" with scenarios {
  (clock, expected) = each(("12:20", "inspected at 12:30 ready Jones"), ("13:05", "held"))
  is_rehearsal = each(false, true)
  scenarios.run(main.main, autostart: false, () => {
    see_102_after("{clock} failed 102 stain; 12:30 inspected 102", is_rehearsal, expected)
  })
}

test "a bad line holds its room in a rehearsal that hasn't reached the inspection above it"
    with scenarios {
  scenarios.run(main.main, autostart: false, () => {
    see_102_after("12:00 inspected 102; 14:00 inspected 102; 12:20 failed 102 stain", true, "held")
  })
}
