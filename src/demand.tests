import ./helpers { at_noon, hotel }

test "the lobby is served first, a late guest is due now, and one who has checked in is left out" {
  plan = hotel("""
    room 1: king
    guest 14:00 Later: king; guest 13:00 Soon: any; guest 11:00 Late: king
    guest 16:00 Early: king; guest 10:00 Housed: king
    """)
  situation = at_noon(plan, "10:00 checked-in 1 Housed; 11:55 arrived Early").situation
  demand = Demand(plan, situation.house.parties, situation.now)
  expect demand.requests.map(next => "{plan.parties[next.party].name} {minutes.show(next.due)}")
    == ["Early 12:00", "Late 12:00", "Soon 13:00", "Later 14:00"]
  expect demand.kinds.size == 2
}
