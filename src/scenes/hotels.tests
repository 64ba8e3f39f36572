// The plans that the scenes of several subjects share.

pub const pair_and_suite = """
  room 101: king; room 102: twin; room 103 out 11:00: suite; connect 101 102
  attendant Ana: 101 102 103
  guest 15:00 Okafors: king + twin; guest 13:15 Lee: suite
  """

pub const one_king = """
  room 101 out 11:00: king; attendant Maria: 101
  guest 11:30 Smith: king; guest 12:00 Jones: king
  """

pub const three_guests = """
  room 101: king; room 102: twin; room 103: suite; attendant Maria: 101 102 103
  guest 12:00 Smith: king; guest 12:00 Jones: twin; guest 12:00 Lee: suite
  """

pub fn with_101_due_out() -> Text { three_guests.replace("room 101:", "room 101 out 11:00:") }

// A morning's log for `one_king`.
pub const smith_checks_in = "10:00 started 101; 10:40 inspected 101; 11:30 checked-in 101 Smith"
