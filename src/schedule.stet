// Projects when each room will be ready.
import ./house { House, Status }
import ./minutes { Minute }
import ./pace { Pace }
import ./plan { AttendantId, RoomId }

// A guest who is still in a room is assumed to need at least this many minutes to leave.
const minutes_to_leave = 10

// All that a projection depends on.
pub data Situation { house: House, pace: Pace, now: Minute }

pub data Finish { room: RoomId, began: Minute, at: Minute }

// Returns when each room can be let. That's none if it's taken, or if nobody is going to clean it.
pub fn Situation.ready_times(self) -> List<Minute?> {
  claim result.size == @house.rooms.size
  claim every room, ready in result { is_honest(ready, @house.rooms[room], @now) }
  claim every room, ready in result {
    if ready is some(at) and @house.rooms[room] is :occupied(_) | :dirty { @has_time(room, at) }
  }

  finishes = @finish_times()
  List.filled_by(@house.rooms.size, room => @ready_time(@house.rooms[room], finishes[room]))
}

// A room that hasn't passed inspection is always still to come, however overdue it is.
pub spec fn is_honest(ready: Minute?, status: Status, now: Minute) -> Bool {
  at = ready else return status is not :ready(_)
  status is not :held | :taken(_) and (at <= now) == (status is :ready(_))
}

// Whether the room is on the list of somebody who can clean it in her working hours, and leave time
// for its inspection.
pub spec fn Situation.has_time(self, room: RoomId, ready: Minute) -> Bool {
  any finish: Finish {
    finish.room == room and finish.at + @pace.inspection <= ready and @is_planned(finish)
  }
}

// Whether all of that can be done without beginning before `from`.
pub spec fn Situation.has_time_after(self, from: Minute, room: RoomId, ready: Minute) -> Bool {
  any finish: Finish {
    finish.room == room
      and from <= finish.began
      and finish.at + @pace.inspection <= ready
      and @is_planned(finish)
  }
}

spec fn Situation.is_planned(self, finish: Finish) -> Bool {
  @now <= finish.began and any job in @house.rota.jobs {
    job.room == finish.room
      and @house.hours.get(job.attendant) is some(hours)
      and @fits(job.attendant, finish, hours.end)
  }
}

// Whether a cleaning lies between the start of her shift and `end`, doesn't begin before the room's
// guest is due out, and has all the minutes that it needs besides any breaks.
spec fn Situation.fits(self, attendant: AttendantId, finish: Finish, end: Minute?) -> Bool {
  @house.hours.get(attendant) is some(hours)
    and (hours.start else finish.began) <= finish.began <= finish.at <= (end else finish.at)
    and (if @house.rooms.get(finish.room) is some(:occupied(due_out)) { due_out <= finish.began })
    and @pace.cleaning.get(attendant) is some(usual)
    and hours.free_minutes(finish.began, finish.at)
      == if @house.sent_back.has(finish.room) { usual.ceil_div(2) } else { usual }
}

// Lists the rooms that are on a list and still have no time, as a shift ends too soon.
pub fn Situation.left_over(self, ready: [Minute?]) -> List<RoomId> {
  @house.rota.jobs.map(job => job.room).filter(room => ready[room] is none)
}

fn Situation.ready_time(self, status: Status, finish: Minute?) -> Minute? {
  match status {
    :held | :taken(_) => none
    :ready(_) => @now
    else => @inspection_time(try finish)
  }
}

pub fn Situation.inspection_time(self, finish: Minute) -> Minute {
  max(finish + @pace.inspection, @now + 1)
}

fn Situation.finish_times(self) -> List<Minute?> {
  claim result.size == @house.rooms.size
  claim every room, time in result {
    if time is some(at) and @house.rooms[room] is :occupied(_) | :dirty {
      any finish: Finish {
        finish.room == room and finish.at == at and @is_planned(finish)
      }
    }
  }

  var finishes = List.filled_by(@house.rooms.size, room => @finish_if_started(room))
  for attendant in 0..@pace.cleaning.size {
    for finish in @work_through(attendant, @free_at(attendant), @house.rota.list(attendant)) {
      finishes[finish.room] = finish.at
    }
  }

  finishes
}

fn Situation.finish_if_started(self, room: RoomId) -> Minute? {
  match @house.rooms[room] {
    :cleaning(attendant, since) => {
      length = @minutes_to_clean(room, attendant)
      due = attendant.map(known => @house.hours[known].finish(since, length)) else (since + length)
      max(due, @now + 1)
    }
    :cleaned(_, since) => since
    else => none
  }
}

pub fn Situation.free_at(self, attendant: AttendantId) -> Minute {
  room = @house.room_in_hand(attendant) else return @now
  @finish_if_started(room) else panic("a room in hand has been started")
}

// A room that she wouldn't finish within her shift is left over, and isn't in the result.
pub fn Situation.work_through(
  self,
  attendant: AttendantId,
  start: Minute,
  take rooms: List<RoomId>,
) -> List<Finish> {
  @work_until(attendant, start, @house.hours[attendant].end, rooms)
}

// Returns when she'd finish her whole list if she stayed on, unless it's empty.
pub fn Situation.end_of_list(self, attendant: AttendantId) -> Minute? {
  @work_until(attendant, @free_at(attendant), none, @house.rota.list(attendant)).last()?.at
}

// Once she's at work, an attendant takes the first room on the list that's empty, and waits only if
// none is.
fn Situation.work_until(
  self,
  attendant: AttendantId,
  start: Minute,
  end: Minute?,
  take rooms: List<RoomId>,
) -> List<Finish> {
  claim every finish in result {
    (old rooms).has(finish.room) and start <= finish.began and @fits(attendant, finish, end)
  }

  // She does one room at a time.
  claim every next in 1..result.size { result[next - 1].at <= result[next].began }

  hours = @house.hours[attendant]
  var clock = start, finishes = List<Finish>()
  while rooms.find_min_by(room => hours.next_at_work(max(@vacant_at(room), clock))) is some(next) {
    room = rooms.remove(next)
    began = hours.next_at_work(max(@vacant_at(room), clock))
    at = hours.finish(began, @minutes_to_clean(room, attendant))
    if end is some(limit) and at > limit { continue }
    finishes.push(Finish { room, began, at })
    clock = at
  }

  finishes
}

fn Situation.vacant_at(self, room: RoomId) -> Minute {
  if @house.rooms[room] is :occupied(due) { max(due, @now + minutes_to_leave) } else { @now }
}

fn Situation.minutes_to_clean(self, room: RoomId, attendant: AttendantId?) -> Int {
  usual = if attendant is some(known) { @pace.cleaning[known] } else { @pace.overall }
  if @house.sent_back.has(room) { usual.ceil_div(2) } else { usual }
}
