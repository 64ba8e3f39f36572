// Works out suggestions a little at a time, for the waits that are on the screen.
import ./advice { Inquiry, Suggestion }
import ./demand { Turn }
import ./forecast { Forecast }

// A trial's cost grows with about the square of the number of rooms. This much takes some 30 ms.
const work_per_slice = 200_000

pub type Answer = thinking | nothing | suggested(Suggestion)

// An Advisor is for one forecast.
pub type Advisor { inquiries: Map<Turn, Inquiry> = Map() }

pub fn Advisor.new() -> Advisor { Advisor {} }

pub fn Advisor.answer(self, turn: Turn) -> Answer {
  inquiry = @inquiries.get(turn) else return :thinking
  if not inquiry.is_over() { return :thinking }
  if inquiry.best is some(best) { :suggested(best) } else { :nothing }
}

pub fn Advisor.next_question(self, forecast: Forecast, turns: [Turn]) -> Turn? {
  turns.first_where(turn => forecast.wait(turn) != 0 and @answer(turn) is :thinking)
}

pub fn Advisor.think(edit self, forecast: Forecast, turns: [Turn]) {
  for _ in 0..=work_per_slice / (1 + forecast.ready.size.pow(2)) {
    turn = @next_question(forecast, turns) else return
    @inquiries.get_or_insert(turn, Inquiry(turn)).step(forecast)
  }
}
