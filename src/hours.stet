// When one attendant is at work.
import ./minutes { Minute, Span }
import ./plan { Attendant }

// A shift has no start or no end if nothing has given it one. The breaks are in order of starting.
pub type Hours { pub readonly start: Minute?, pub readonly end: Minute?, breaks: List<Span> }

pub fn Hours.new(attendant: Attendant) -> Hours {
  Hours {
    start: attendant.shift?.start,
    end: attendant.shift?.end,
    breaks: attendant.breaks.sorted_by(span => span.start),
  }
}

// Returns the first minute from this one on when her shift has begun and she isn't on a break.
pub fn Hours.next_at_work(self, from: Minute) -> Minute {
  var clock = max(from, @start else from)
  for span in @breaks {
    if span.has(clock) { clock = span.end }
  }

  clock
}

// Returns when this many minutes of work would be done. It pauses for breaks, and ignores the
// shift.
pub fn Hours.finish(self, from: Minute, length: Int) -> Minute {
  var clock = from, left = length
  for span in @breaks {
    if span.end <= clock { continue }
    if clock + left <= span.start { break }
    left -= max(span.start - clock, 0)
    clock = span.end
  }

  clock + left
}
