// Check-ins that have a slip in them, and the warnings and holds that they bring.
import server/scenarios { write_file }
import ../helpers { log_text }
import ../main
import ./driver { begin_day, down, open_board, press, screen, see }

const two_kings = """
  room 101 out 11:00: king; room 102: king; attendant Maria: 101 102
  guest 11:30 Smith: king; guest 12:00 Jones: king
  """

const one_pair = """
  room 101: king; room 102: twin; connect 101 102; attendant Maria: 101 102
  guest 11:30 Okafor: king + twin; guest 12:00 Jones: twin
  """

const pair_passes = "10:00 inspected 101; 10:40 inspected 102"

test "a room isn't offered again because its check-in also names an unknown one" with scenarios {
  scenarios.run(main.main, autostart: false, () => {
    begin_day("11:00 departed 103; 11:30 inspected 103; 11:45 checked-in 103+999 Smith; 11:50 oops")
    board = open_board()
    see(board, "The log has 1 check-in to correct.")
    press(board, "{down}c", "Not done: there's no room for this guest")
    press(board, "2", "103 suite checked in Smith")
    see(board, "Skipped 1 line of the log.")
    press(board, "4", "Line 3 counts, but the plan has no room 999:")
    see(board, "11:45 checked-in 103+999 Smith\n11:30 inspected 103\n11:00 departed 103")
  })
}

test "a party that's checked in to a mistyped room keeps its place until that's mended"
    with scenarios {
  is_mended_by_key = each(false, true)
  scenarios.run(main.main, autostart: false, () => {
    begin_day("11:00 inspected 102; 11:40 checked-in 120 Smith", two_kings)
    board = open_board()
    see(board, "no wait Smith in lobby king 102 ready")
    see(board, "50 min Jones 12:00 king 101 ~12:50")
    see(board, "The log has 1 check-in to correct.")
    press(board, "4", "Line 2 counts, but the plan has no room 120:")

    if is_mended_by_key {
      press(board, "1{down}{down}c", "12:00 checked-in 102 Smith")
    } else {
      write_file("log", log_text("11:00 inspected 102; 11:40 checked-in 102 Smith"))
    }

    press(board, "2", "102 king checked in Smith")
    press(board, "1", "50 min Jones 12:00 king 101 ~12:50")
    expect not screen(board).contains("Smith in lobby")
    expect screen(board).contains("Page 4 says why") == is_mended_by_key
  })
}

test "a room that a check-in may have taken is held until it's inspected again" with scenarios {
  scenarios.run(main.main, autostart: false, () => {
    begin_day("11:00 inspected 101; 11:45 checked-in 102 101 Smiths")
    board = open_board()
    press(board, "4", "Line 2 counts, but it also mentions 101:")
    press(board, "2", "101 king held, see page 4")
    press(board, "i", "101 king inspected at 12:00 ready")
  })
}

test "a second party in one room is warned of, with both names" with scenarios {
  scenarios.run(main.main, autostart: false, () => {
    begin_day(
      "11:00 inspected 102; 11:40 checked-in 102 Smith; 11:45 checked-in 102 Jones",
      two_kings,
    )
    board = open_board()
    see(board, "No more guests are expected.")
    see(board, "The log has 1 check-in to correct.")
    press(board, "4", "Line 3 counts, but Jones is in 102 with Smith:")
  })
}

test "a check-in that's repeated under the same name isn't warned of" with scenarios {
  name = each("Smith", "SMITH")
  scenarios.run(main.main, autostart: false, () => {
    begin_day(
      "11:00 inspected 102; 11:40 checked-in 102 Smith; 11:45 checked-in 102 {name}",
      two_kings,
    )
    board = open_board()
    see(board, "50 min Jones 12:00 king 101 ~12:50")
    expect not screen(board).contains("Page 4 says why")
  })
}

test "the other half of a family's pair is held" with scenarios {
  rooms = each("101", "101+999", "101+101")
  scenarios.run(main.main, autostart: false, () => {
    begin_day("{pair_passes}; 11:30 checked-in {rooms} Okafor", one_pair)
    board = open_board()
    see(board, "no room Jones")
    see(board, "The log has 1 check-in to correct.")
    expect not screen(board).contains("Okafor")
    press(board, "2", "102 twin held, see page 4")
    press(board, "4", "Okafor has only 101")
  })
}

test "a second room settles a family's check-in, and an inspection only ends the hold"
    with scenarios {
  (line, row, is_settled) = each(
    ("11:32 checked-in 102 Okafor", "102 twin checked in Okafor", true),
    ("11:40 inspected 102", "102 twin inspected at 11:40 ready Jones", false),
  )
  scenarios.run(main.main, autostart: false, () => {
    begin_day("{pair_passes}; 11:30 checked-in 101 Okafor; {line}", one_pair)
    board = open_board()
    press(board, "2", "101 king checked in Okafor\n{row}")
    expect screen(board).contains("Page 4 says why") == not is_settled
    expect screen(board).contains("1 check-in to correct") == not is_settled
  })
}

test "page 4 says how to end a hold that has outlasted its warning" with scenarios {
  scenarios.run(main.main, autostart: false, () => {
    begin_day(
      "11:00 inspected 103; 11:30 checked-in 101 Okafor; 11:32 checked-in 102 Okafor",
      "{one_pair}; room 103: twin; connect 101 103",
    )
    board = open_board()
    press(board, "2", "103 twin held, see page 4")
    press(board, "4", "Held until inspected again, or the line is corrected: 103\n11:32")
  })
}
