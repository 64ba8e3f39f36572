// Random hotels with a guest for every room. Each party is made for rooms of its own, so nobody
// need wait.
import random
import ./helpers { at, hotel }
import ./minutes { Minute }
import ./plan { Attendant, Features, Need, Party, Plan, Room, RoomId }
import ./small_hotels { SmallHotel }

// How many times in ten a party asks for a feature of its own rooms.
data Tastes { family: Int, single: Int }

// Nothing is clean at noon. The first two of every eight rooms connect, and half of those pairs are
// for families.
pub fn sold_out_hotel(seed: Int, room_count: Size) -> Plan {
  var rng = random.new(seed), plan = empty_hotel(room_count, 8, edit rng)
  var rooms: List<RoomId> = List.filled_by(room_count, room => room)
  var ready: List<Minute> = List.filled(room_count, 0)
  rng.shuffle(edit rooms)
  for list in rooms.chunks(10) {
    plan.attendants.push(Attendant { name: "A{plan.attendants.size}", rooms: list })
    for place, room in list { ready[room] = at("12:40") + 30 * place }
  }

  pairs = rng.sample(plan.doors, plan.doors.size.ceil_div(2))
  with_guests(plan, ready, pairs, Tastes { family: 6, single: 6 }, edit rng)
}

// It has 8 to 13 rooms, most of them for easy-going families, and its single guests are choosy.
pub fn small_sold_out_hotel(seed: Int, door_spacing: Int) -> SmallHotel {
  var rng = random.new(seed), pairs = List<(RoomId, RoomId)>()
  plan = empty_hotel(8 + rng.below(6), door_spacing, edit rng)
  for door in plan.doors {
    if rng.below(10) < 7 and pairs.last()?.1 != door.0 { pairs.push(door) }
  }

  spread = [1, 4][rng.below(2)]
  ready = List.filled_by(plan.rooms.size, _ => 10 * rng.below(spread))
  SmallHotel {
    plan: with_guests(plan, ready, pairs, Tastes { family: 2, single: 9 }, edit rng),
    ready: ready.map(minute => some(minute)),
  }
}

// Adds suites that connect in twos, with a guest for each. They're of this many different kinds.
pub fn with_suites(take small: SmallHotel, count: Size, kinds: Int) -> SmallHotel {
  for suite in 0..count {
    room = small.plan.rooms.size
    features: Features = ["suite{suite % kinds}"]
    small.plan.rooms.push(Room { number: "{room}", features, due_out: none })
    small.ready.push(0)
    if suite % 2 == 1 { small.plan.doors.push((room - 1, room)) }
    small.plan.parties.push(Party {
      name: "G{room}",
      expected: suite % 60,
      need: Need { first: features },
    })
  }

  small
}

fn empty_hotel(room_count: Size, door_spacing: Int, edit rng: random.Rng) -> Plan {
  var plan = hotel("")
  for room in 0..room_count {
    var features: Features = [if rng.below(2) == 0 { "king" } else { "twin" }]
    if rng.below(10) < 3 { features.push("view") }
    plan.rooms.push(Room { number: "{room}", features, due_out: none })
    if room % door_spacing == 0 and room + 1 < room_count { plan.doors.push((room, room + 1)) }
  }

  plan
}

// Each party is due up to 20 minutes after its own rooms are ready.
fn with_guests(
  take plan: Plan,
  ready: [Minute],
  pairs: [(RoomId, RoomId)],
  tastes: Tastes,
  edit rng: random.Rng,
) -> Plan {
  for (a, b) in pairs {
    need = Need {
      first: wishes(plan.rooms[a], tastes.family, edit rng),
      second: wishes(plan.rooms[b], tastes.family, edit rng),
    }

    plan.parties.push(Party {
      name: "F{a}",
      expected: max(ready[a], ready[b]) + rng.below(21),
      need,
    })
  }

  for room in 0..plan.rooms.size {
    if pairs.any(((a, b)) => a == room or b == room) { continue }
    need = Need { first: wishes(plan.rooms[room], tastes.single, edit rng) }
    plan.parties.push(Party { name: "G{room}", expected: ready[room] + rng.below(21), need })
  }

  plan
}

fn wishes(room: Room, tenths: Int, edit rng: random.Rng) -> Features {
  room.features.filter(_ => rng.below(10) < tenths)
}
