// Dates the holds that a line which can't be read leaves on the rooms that it mentions.
import ./house { Entry }
import ./log_file { Record }
import ./mentions
import ./minutes { Minute }
import ./plan { Plan, RoomId }

// A line's time may be misread, as 1:05 PM is, so it's also taken to follow the inspections above
// it. Its `stated` time still counts, since a rehearsal may not have reached those yet.
pub fn for_line(
  plan: Plan,
  line: Str,
  line_number: Int,
  stated: Minute?,
  above: [Record],
) -> List<Record> {
  claim every passed in above { is_held_after(plan, passed.entry, line, line_number, result) }

  // This saves searching the earlier days at the top of a long log.
  if stated is none and above.is_empty() { return [] }

  rooms = mentions.rooms_in(plan, line)
  if rooms.is_empty() { return [] }
  times: List<Minute> = match (stated, last_inspection(above, rooms)) {
    (some(own), some(passed)) if own < passed => [own, passed]
    (some(at), _) | (none, some(at)) => [at]
    (none, none) => []
  }

  times.map(at => Record { line_number, entry: Entry { at, event: :hold(rooms) } })
}

fn last_inspection(records: [Record], rooms: [RoomId]) -> Minute? {
  claim every record in records {
    if record.entry.event is :inspected(room) and rooms.has(room) {
      result is some(last) and record.entry.at <= last
    }
  }

  records
    .filter_map(record => {
      if record.entry.event is :inspected(room) and rooms.has(room) {
        some(record.entry.at)
      } else {
        none
      }
    })
    .max()
}

// If `passed` is an inspection of a room that the line mentions, whether the line has left a hold
// that's no earlier.
pub spec fn is_held_after(
  plan: Plan,
  passed: Entry,
  line: Str,
  line_number: Int,
  records: [Record],
) -> Bool {
  if passed.event is :inspected(room)
      and mentions.rooms_in(plan, line) returns rooms
      and rooms.has(room) {
    any hold in records {
      hold.line_number == line_number
        and hold.entry.at >= passed.at
        and hold.entry.event == :hold(rooms)
    }
  }
}
