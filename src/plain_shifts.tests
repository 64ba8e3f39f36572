// Random mornings with shifts, breaks and late checkouts, and a plain model of them that goes a
// minute at a time. The model uses none of the program's code.
import random

const noon = 720
const needs = ["king", "twin", "suite", "any"]

data Pause { from: Int, to: Int, length: Int, is_logged: Bool }

data Start { room: Int, at: Int, is_touch_up: Bool, is_dropped: Bool = false }

pub data Worker {
  list: List<Int> = [],
  from: Int = 0,
  to: Int = 9999,
  pauses: List<Pause> = [],
  starts: List<Start> = [],
}

// Each attendant is named for her position, as in A0, and so is each room.
pub data Morning {
  plan: Text = "",
  log: Text = "",
  workers: List<Worker> = [],
  empty_at: List<Int> = [],
  failed: Set<Int> = Set(),
}

fn clock(minute: Int) -> Text { "{minute / 60}:{(minute % 60).zero_pad(2)}" }

// Most times are multiples of five minutes, so that there are many ties.
fn near(edit rng: random.Rng, first: Int, steps: Int) -> Int {
  first + 5 * rng.below(steps) + if rng.below(6) == 0 { 1 } else { 0 }
}

pub fn Morning.new(seed: Int) -> Morning {
  var rng = random.new(seed)
  var morning = Morning { workers: List.filled(1 + rng.below(3), Worker {}) }
  for room in 0..8 { morning.add_room(room, edit rng) }
  morning.plan.add("connect 0 1; guest {clock(near(edit rng, noon, 30))} Fam: any + any;")
  for who in 0..morning.workers.size { morning.add_hours(who, edit rng) }
  var now = 630
  while now <= noon {
    morning.step(rng.below(morning.workers.size), now, edit rng)
    now = near(edit rng, now, 6)
  }

  morning
}

fn Morning.add_room(edit self, room: Int, edit rng: random.Rng) {
  due = if rng.below(4) == 0 { some(near(edit rng, 700, 20)) } else { none }
  @plan.add("room {room}{due.map(at => " out {clock(at)}") else ""}: {needs[rng.below(3)]};")
  @empty_at.push(due.map(at => max(at, noon + 10)) else noon)
  @workers[rng.below(@workers.size)].list.push(room)
  if rng.below(2) == 0 {
    @plan.add("guest {clock(near(edit rng, noon, 30))} G{room}: {needs[rng.below(4)]};")
  }
}

fn Morning.add_hours(edit self, who: Int, edit rng: random.Rng) {
  edit worker = @workers[who]
  @plan.add("attendant A{who}: {worker.list.map(room => "{room}").join(" ")};")
  if rng.below(4) > 0 {
    worker.from = near(edit rng, 600, 32)
    worker.to = near(edit rng, max(worker.from + 5, 700), 36)
    @plan.add("shift A{who}: {clock(worker.from)} to {clock(worker.to)};")
  }

  var to = 620
  for _ in 0..rng.below(4) {
    from = near(edit rng, to, 20)
    to = near(edit rng, from + 5, 8)
    worker.pauses.push(Pause { from, to, length: to - from, is_logged: false })
    @plan.add("break A{who}: {clock(from)} to {clock(to)};")
  }
}

fn Morning.step(edit self, who: Int, now: Int, edit rng: random.Rng) {
  edit worker = @workers[who]
  room = rng.choice(worker.list) else -1
  line: Text = match rng.below(14) {
    0..=2 => {
      worker.take_break(now)
      "break A{who}"
    }
    3..=4 => {
      worker.come_back(now)
      "back A{who}"
    }
    5 => {
      is_at_once = rng.below(3) == 0
      worker.to = if is_at_once { now } else { near(edit rng, 700, 36) }
      if is_at_once { "off A{who}" } else { "off A{who} at {clock(worker.to)}" }
    }
    6 if room >= 0 and @empty_at[room] == noon => {
      worker.list = [room] + worker.list.filter(other => other != room)
      @failed.add(room)
      "failed {room}"
    }
    7..=9 if room >= 0 => {
      worker.come_back(now)
      worker.from = min(worker.from, now)
      worker.list.retain(other => other != room)
      worker.starts.push(Start { room, at: now, is_touch_up: @failed.has(room) })
      "started {room}"
    }
    10..=11 => {
      hers = worker.list + worker.starts.map(start => start.room)
      late = rng.choice(hers) else return
      due = near(edit rng, 700, 20)
      worker.list.push_unique(late)
      if edit worker.starts.last() is some(start) and start.room == late { start.is_dropped = true }
      @failed.swap_remove(late)
      @empty_at[late] = max(due, noon + 10)
      "leaving {late} at {clock(due)}"
    }
    else => return
  }

  @log.add("{clock(now)} {line};")
}

fn Worker.take_break(edit self, now: Int) {
  if @pauses.any(pause => pause.is_logged and pause.from <= now < pause.to) { return }
  for distance in 0..=60 {
    for from in [now - distance, now + distance] {
      at = @pauses.find_where(pause => not pause.is_logged and pause.from == from) else continue
      length = @pauses[at].length
      @pauses[at] = Pause { from: now, to: now + length, length, is_logged: true }
      return
    }
  }

  @pauses.push(Pause { from: now, to: now + 15, length: 15, is_logged: true })
}

fn Worker.come_back(edit self, now: Int) {
  for edit pause in @pauses {
    if pause.from <= now < pause.to { pause.to = now }
  }
}

fn Worker.is_resting(self, minute: Int) -> Bool {
  @pauses.any(pause => pause.from <= minute < pause.to)
}

fn Worker.done_at(self, from: Int, length: Int) -> Int {
  var now = from, left = length
  while left > 0 {
    if not @is_resting(now) { left -= 1 }
    now += 1
  }

  now
}

// Returns the length of each cleaning that counts towards her pace.
pub fn Morning.timings(self, who: Int) -> List<Int> {
  var lengths = List<Int>()
  worker = @workers[who]
  for next in 1..worker.starts.size {
    (start, to) = (worker.starts[next - 1], worker.starts[next].at)
    length =
      List.filled_by(to - start.at, at => start.at + at).count(at => not worker.is_resting(at))
    if length > 0 and not start.is_touch_up and not start.is_dropped { lengths.push(length) }
  }

  lengths
}

fn Morning.length(self, room: Int, pace: Int) -> Int {
  if @failed.has(room) { (pace + 1) / 2 } else { pace }
}

// Returns when she'd finish the room in hand, and each other that she gets to by `end`.
pub fn Morning.finishes(self, who: Int, pace: Int, end: Int) -> List<(Int, Int)> {
  worker = @workers[who]
  var now = noon, list = copy worker.list, finishes = List<(Int, Int)>()
  if worker.starts.last() is some(start) and not start.is_dropped {
    now = max(worker.done_at(start.at, @length(start.room, pace)), noon + 1)
    finishes.push((start.room, now))
  }

  while not list.is_empty() {
    next = list.find_where(room => @empty_at[room] <= now)
    if now >= worker.from and not worker.is_resting(now) and next is some(at) {
      room = list.remove(at)
      done = worker.done_at(now, @length(room, pace))
      if done > end { continue }
      finishes.push((room, done))
      now = done
    } else {
      now += 1
    }
  }

  finishes
}
