// Learns how long cleaning and inspection are taking today.
import ./house { Delay, Timing }
import ./minutes { Minute }
import ./plan { Plan }

// All of these are in minutes. `cleaning` has an item for each attendant.
pub data Pace { overall: Int, cleaning: List<Int>, inspection: Int }

// The plan's figure is one more timing for the hotel, and the hotel's pace is one more for each
// attendant. So an estimate starts from what's known of the others, and soon becomes their own.
pub fn learn(plan: Plan, timings: [Timing], delays: [Delay], now: Minute) -> Pace {
  // A failure that's dated later than now counts, but its time is wrong.
  cleanings = timings.filter(timing => timing.ended <= now)
  inspection_delays = delays.filter(delay => delay.ended <= now).map(delay => delay.minutes)

  overall = median(plan.cleaning_minutes, cleanings.map(timing => timing.minutes))
  cleaning = List.filled_by(plan.attendants.size, attendant => {
    own = cleanings.filter(timing => timing.attendant == attendant)
    median(overall, own.map(timing => timing.minutes))
  })

  Pace { overall, cleaning, inspection: median(plan.inspection_minutes, inspection_delays) }
}

// A mean would be thrown by the room whose timing includes a break that nobody planned or logged.
fn median(assumed: Int, seen: [Int]) -> Int {
  sorted = (seen + [assumed]).sorted()
  (sorted[(sorted.size - 1) / 2] + sorted[sorted.size / 2]).ceil_div(2)
}
