// The rooms that are still to be started, and who will clean them in what order.
import ./plan { Attendant, AttendantId, RoomId }

pub data Job { room: RoomId, attendant: AttendantId }

// All the lists, interleaved. Only the order among one attendant's jobs means anything.
pub type Rota { pub readonly jobs: List<Job> }

pub type Place = before(RoomId) | end_of(AttendantId)
pub data Move { room: RoomId, place: Place }

pub fn Rota.new(attendants: [Attendant]) -> Rota {
  var jobs = List<Job>()
  for id, attendant in attendants {
    for room in attendant.rooms { jobs.push(Job { room, attendant: id }) }
  }

  Rota { jobs }
}

pub fn Rota.list(self, attendant: AttendantId) -> List<RoomId> {
  @jobs.filter(job => job.attendant == attendant).map(job => job.room)
}

pub fn Rota.has(self, room: RoomId) -> Bool { @jobs.any(job => job.room == room) }

pub fn Rota.attendant_for(self, room: RoomId) -> AttendantId? {
  @jobs.first_where(job => job.room == room)?.attendant
}

pub fn Rota.attendant_at(self, place: Place) -> AttendantId? {
  match place {
    :before(next) => @attendant_for(next)
    :end_of(attendant) => attendant
  }
}

pub fn Rota.remove(edit self, room: RoomId) { @jobs.retain(job => job.room != room) }

pub fn Rota.put_first(edit self, job: Job) {
  @remove(job.room)
  @jobs.insert(0, job)
}

pub fn Rota.put_last(edit self, job: Job) {
  @remove(job.room)
  @jobs.push(job)
}

// Moves a room, which needn't be on a list yet. Returns false if there's no such place.
fn Rota.apply(edit self, move: Move) -> Bool {
  // It's only refused if the room to go before isn't another listed one.
  claim result
    == if move.place is :before(next) { next != move.room and (old self).has(next) } else { true }
  claim if result { @has_made(move) }

  // The room is then listed once, and every other room keeps its attendant and its order.
  claim if result { @jobs.count(job => job.room == move.room) == 1 } else { @jobs == old @jobs }
  claim @jobs.filter(job => job.room != move.room)
    == (old @jobs).filter(job => job.room != move.room)

  others = @jobs.filter(job => job.room != move.room)
  (at, attendant) = match move.place {
    :before(next) => {
      position = others.find_where(job => job.room == next) else return false
      (position, others[position].attendant)
    }
    :end_of(owner) => (others.size, owner)
  }

  @jobs = others[..at] + [Job { room: move.room, attendant }] + others[at..]
  true
}

spec fn Rota.has_made(self, move: Move) -> Bool {
  match move.place {
    :end_of(attendant) => @jobs.last() == Job { room: move.room, attendant }
    :before(next) => any at in 1..@jobs.size {
      @jobs[at].room == next
        and @jobs[at - 1] == Job { room: move.room, attendant: @jobs[at].attendant }
    }
  }
}

// Returns none unless all the moves can be made.
pub fn Rota.after(self, moves: [Move]) -> Rota? {
  claim if result is some(changed) {
    (every job in @jobs { changed.has(job.room) })
      and if moves.last() is some(last) { changed.has_made(last) }
  }

  var changed = copy self
  for move in moves {
    if not changed.apply(move) { return none }
  }

  changed
}

test "a room moves within a list, between lists or on to one" {
  var rota = Rota([Attendant { name: "A", rooms: [0, 1, 2] }, Attendant { name: "B", rooms: [3] }])
  expect rota.apply(Move { room: 2, place: :before(0) }) and rota.list(0) == [2, 0, 1]
  expect rota.apply(Move { room: 0, place: :before(3) })
  expect rota.apply(Move { room: 9, place: :end_of(0) })
  expect not rota.apply(Move { room: 1, place: :before(each(1, 7)) })
  expect rota.list(0) == [2, 1, 9] and rota.list(1) == [0, 3]
}
