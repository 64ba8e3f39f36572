// Random hotels at noon, with more guests coming than there are clean rooms.
import random
import ./helpers { hotel }
import ./plan { Plan }
import ./minutes

const kinds = ["king", "king", "twin", "twin", "king view", "twin accessible", "suite"]

pub fn busy_hotel(seed: Int, room_count: Int) -> Plan { hotel(busy_hotel_lines(seed, room_count)) }

pub fn busy_hotel_lines(seed: Int, room_count: Int) -> Text {
  var rng = random.new(seed), lines = List<Text>()
  for room in 0..room_count {
    out = if rng.below(4) == 0 { " out {minutes.show(720 + rng.below(90))}" } else { "" }
    kind = kinds[rng.below(kinds.size)]
    lines.push("room {room}{out}: {kind}")
    if room % 4 == 1 { lines.push("connect {room - 1} {room}") }

    need: Text = match rng.below(12) {
      0 => "any + any"
      1..=2 => "any"
      3..=8 => kind
      else => continue
    }

    lines.push("guest {minutes.show(740 + rng.below(150))} Guest {room}: {need}")
  }

  for first in 0..room_count by 8 {
    rooms = List.filled_by(min(8, room_count - first), at => "{first + at}")
    lines.push("attendant A{first / 8}: {rooms.join(" ")}")
  }

  lines.join(";")
}

// Each attendant is partway through a first room.
pub fn morning_log(plan: Plan) -> Text {
  plan.attendants.map(one => "11:{35 + one.rooms[0] % 23} started {one.rooms[0]}").join(";")
}
