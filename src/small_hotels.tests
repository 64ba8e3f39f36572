// Small random hotels, and a model that tries every way to give out their rooms.
import random
import ./demand { Demand, Market }
import ./helpers { hotel }
import ./house { Presence }
import ./minutes { Minute }
import ./plan { Need, Party, Plan, Room }

// The parties are in order of arrival, and it's minute 0.
pub data SmallHotel { plan: Plan, ready: List<Minute?> }

pub fn SmallHotel.new(seed: Int) -> SmallHotel {
  var rng = random.new(seed), plan = hotel(""), ready = List<Minute?>(), clock = 0
  for room in 0..2 + rng.below(7) {
    plan.rooms.push(Room { number: "{room}", features: features(edit rng, 60), due_out: none })
    ready.push(if rng.below(12) == 0 { none } else { 10 * rng.below(6) })
    for other in max(room - 2, 0)..room {
      if rng.below(5) < 2 { plan.doors.push((other, room)) }
    }
  }

  for party in 0..1 + rng.below(5) {
    clock += 10 * rng.below(2)
    second = if rng.below(3) == 0 { some(features(edit rng, 15)) } else { none }
    need = Need { first: features(edit rng, 25), second }
    plan.parties.push(Party { name: "{party}", expected: clock, need })
  }

  SmallHotel { plan, ready }
}

fn features(edit rng: random.Rng, percent: Int) -> List<Text> {
  var chosen = List<Text>()
  for feature in ["king", "view", "accessible"] {
    if rng.below(100) < percent { chosen.push(feature) }
  }

  chosen
}

pub fn SmallHotel.market(self) -> Market {
  Demand(@plan, List.filled(@plan.parties.size, Presence.expected), 0).market(@ready)
}

// Returns when each party gets in, under the best of all allocations.
pub fn SmallHotel.best_times(self) -> List<Minute?> { @best_from(0, []) }

fn SmallHotel.best_from(self, first_party: Int, used: [Int]) -> List<Minute?> {
  party = @plan.parties.get(first_party) else return []
  nowhere: List<Minute?> = [none]
  var best = nowhere + @best_from(first_party + 1, used)
  for rooms in @choices(party.need) {
    if rooms.any(room => used.has(room) or @ready[room] is none) { continue }
    served: List<Minute?> = [(rooms.filter_map(room => @ready[room]) + [party.expected]).max()]
    times = served + @best_from(first_party + 1, used + rooms)
    if rank(times) < rank(best) { best = times }
  }

  best
}

fn rank(times: [Minute?]) -> (List<Bool>, List<Minute>) {
  (times.map(served => served is none), times.filter_map(served => served))
}

fn SmallHotel.choices(self, need: Need) -> List<List<Int>> {
  var found = List<List<Int>>()
  for a, room in @plan.rooms {
    if not need.first.all(feature => room.features.has(feature)) { continue }
    if need.second is none { found.push([a]) }
    for b, other in @plan.rooms {
      if need.second is some(wanted)
          and wanted.all(feature => other.features.has(feature))
          and @plan.doors.has((min(a, b), max(a, b))) {
        found.push([a, b])
      }
    }
  }

  found
}

// Whether the rooms could be given out so that everybody who has a time gets in by then, with none
// of the barred rooms.
pub fn SmallHotel.can_do_without(
  self,
  barred: [Int],
  times: [Minute?],
  first_party: Int = 0,
) -> Bool {
  party = @plan.parties.get(first_party) else return true
  served = times[first_party] else return @can_do_without(barred, times, first_party + 1)
  for rooms in @choices(party.need) {
    is_open = rooms.all(room => not barred.has(room) and @ready[room] is some(at) and at <= served)
    if is_open and @can_do_without(barred + rooms, times, first_party + 1) { return true }
  }

  false
}
