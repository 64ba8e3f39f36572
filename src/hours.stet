// When one attendant is at work: what was planned, as the log has changed it.
import ./minutes { Minute, Span }
import ./plan { Attendant }

// A logged break replaces a planned one that starts within this many minutes of it.
const replacing_distance = 60
const extra_break_minutes = 15

// A planned break keeps its length for the one that may replace it, even if it's cut short.
type Source = planned(length: Int) | logged
data Break { span: Span, source: Source }

// A shift has no start or no end if nothing has given it one. A logged break may overlap others.
pub type Hours { pub readonly start: Minute?, pub readonly end: Minute?, breaks: List<Break> }
  claim every later, pause in @breaks {
    every earlier in @breaks[..later] { earlier.span.start <= pause.span.start }
  }

pub type Whereabouts = not_in_yet | at_work | on_a_break | gone

pub fn Hours.new(attendant: Attendant) -> Hours {
  Hours {
    start: attendant.shift?.start,
    end: attendant.shift?.end,
    breaks: attendant.breaks
      .map(span => Break { span, source: :planned(span.end - span.start) })
      .sorted_by(pause => pause.span.start),
  }
}

pub fn Hours.whereabouts(self, now: Minute) -> Whereabouts {
  if @end is some(end) and end <= now { return :gone }
  if @start is some(start) and now < start { return :not_in_yet }
  if @breaks.any(pause => pause.span.has(now)) { :on_a_break } else { :at_work }
}

// This leaves out any that ended as soon as they began.
pub fn Hours.break_times(self) -> List<Span> {
  @breaks.map(pause => pause.span).filter(span => span.start < span.end)
}

pub fn Hours.is_on_logged_break(self, now: Minute) -> Bool {
  @breaks.any(pause => pause.source is :logged and pause.span.has(now))
}

pub fn Hours.begin_break(edit self, now: Minute) {
  length = @remove_planned_break(now) else extra_break_minutes
  @breaks.push(Break { span: Span { start: now, end: now + length }, source: :logged })
  @breaks.sort_by(pause => pause.span.start)
}

// Removes the planned break that one starting now replaces, and returns its length.
fn Hours.remove_planned_break(edit self, now: Minute) -> Int? {
  // A tie goes to the first, which is the earlier.
  at = try @breaks.find_min_by(pause => (pause.source is :logged, (pause.span.start - now).abs()))
  :planned(length) = @breaks[at].source else return none
  if (@breaks[at].span.start - now).abs() > replacing_distance { return none }
  _ = @breaks.remove(at)
  length
}

pub fn Hours.end_break(edit self, now: Minute) {
  for edit pause in @breaks {
    if pause.span.has(now) { pause.span.end = now }
  }
}

pub fn Hours.end_shift(edit self, end: Minute) { @end = end }

// Starting a room is believed at any hour.
pub fn Hours.start_work(edit self, now: Minute) {
  @end_break(now)
  @start = @start.map(planned => min(planned, now))
}

// Returns the first minute from this one on when her shift has begun and she isn't on a break.
pub fn Hours.next_at_work(self, from: Minute) -> Minute {
  claim from <= result and if @start is some(start) { start <= result }

  var clock = max(from, @start else from)
  for pause in @breaks {
    if pause.span.has(clock) { clock = pause.span.end }
  }

  clock
}

// Returns when this many minutes of work would be done. It pauses for breaks, and ignores the
// shift.
pub fn Hours.finish(self, from: Minute, length: Int) -> Minute {
  require length >= 0
  claim from <= result and @free_minutes(from, result) == length

  var clock = from, left = length
  for pause in @breaks {
    invariant from <= clock and left >= 0 and @free_minutes(from, clock) + left == length

    span = pause.span
    if span.end <= clock { continue }
    if clock + left <= span.start { break }
    proof counts_all(self, from, clock, max(span.start, clock))
    left -= max(span.start - clock, 0)
    clock = span.end
  }

  proof counts_all(self, from, clock, clock + left)
  clock + left
}

// Counts the minutes of a span that aren't in any break.
pub fn Hours.minutes_worked(self, within: Span) -> Int {
  claim result == @free_minutes(within.start, within.end)

  var clock = within.start, worked = 0
  for at, pause in @breaks {
    invariant within.start <= clock
      and worked == @free_minutes(within.start, min(clock, within.end))
    invariant every earlier in @breaks[..at] { earlier.span.end <= clock }

    if pause.span.start >= within.end { break }
    spec paused = min(max(pause.span.start, clock), within.end)
    proof counts_all(self, within.start, min(clock, within.end), paused)
    worked += max(pause.span.start - clock, 0)
    clock = max(clock, pause.span.end)
  }

  proof counts_all(self, within.start, min(clock, within.end), within.end)
  worked + max(within.end - clock, 0)
}

spec fn Hours.is_break(self, minute: Int) -> Bool {
  any pause in @breaks { pause.span.start <= minute < pause.span.end }
}

// Counts the minutes from one time up to another that aren't in any break, one at a time.
pub spec fn Hours.free_minutes(self, from: Int, to: Int) -> Int {
  decreases max(to - from, 0)

  if to <= from { return 0 }
  @free_minutes(from, to - 1) + if @is_break(to - 1) { 0 } else { 1 }
}

proof fn counts_all(day: Hours, from: Int, start: Int, end: Int) {
  require from <= start <= end, every minute in start..end { not day.is_break(minute) }
  claim day.free_minutes(from, end) == day.free_minutes(from, start) + end - start
  decreases end - start

  if start < end { counts_all(day, from, start, end - 1) }
}
