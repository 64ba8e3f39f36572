// Picks the change in cleaning order to suggest for a wait.
import ./demand { Turn }
import ./forecast { Forecast, Outcome, Wait }
import ./reorderings { Effort }
import ./rota { Move }

// An inquiry stops at the first of these counts if it has found something, and else at the second.
const enough_trials = 24
const most_trials = 300

pub type Suggestion { pub readonly moves: List<Move>, pub readonly outcome: Outcome }
  // A room is only moved to somebody who would finish it.
  claim every move in @moves { not @outcome.left_over.has(move.room) }

// Looks for the change that shortens one party's wait and is best for the whole lobby. It goes a
// trial at a time, so that the screen of a large hotel can answer keys in between.
pub type Inquiry {
  turn: Turn,
  efforts_left: List<Effort> = [:thorough, :quick],
  proposals: List<List<Move>> = [],
  tried: Size = 0,
  pub readonly best: Suggestion? = none,
}

pub fn Inquiry.new(turn: Turn) -> Inquiry { Inquiry { turn } }

pub fn Inquiry.is_over(self) -> Bool {
  is_spent = @tried == @proposals.size
  if @best is not none { return is_spent or @tried >= enough_trials }
  (is_spent and @efforts_left.is_empty()) or @tried >= most_trials
}

pub fn Inquiry.step(edit self, forecast: Forecast) {
  // Whatever it takes as the best has the outcome that it says, and shortens this party's.
  claim if @best is some(suggestion) and not identical(@best, old @best) {
    forecast.outcome_of(suggestion.moves) == suggestion.outcome
      and suggestion.outcome.waits[@turn] is some(after)
      and if forecast.wait(@turn) is some(before) { after < before }
  }

  // Nobody who is served earlier loses their room.
  claim if @best is some(suggestion) and not identical(@best, old @best) {
    keeps_rooms_before(@turn, forecast.waits, suggestion.outcome.waits)
  }

  moves = @proposals.get(@tried) else return @widen(forecast)
  @tried += 1
  found = try_out(forecast, @turn, moves) else return
  if @best is some(best) and best.cost(forecast, @turn) <= found.cost(forecast, @turn) { return }
  @best = found
}

fn Inquiry.widen(edit self, forecast: Forecast) {
  effort = @efforts_left.pop() else return
  @proposals = Set.of(@proposals + reorderings.propose(forecast, @turn, effort)).keys()
}

// This is the only way to make a Suggestion.
fn try_out(forecast: Forecast, turn: Turn, moves: [Move]) -> Suggestion? {
  claim if result is some(suggestion) {
    forecast.outcome_of(suggestion.moves) == suggestion.outcome
      and suggestion.outcome.waits[turn] is some(after)
      and if forecast.wait(turn) is some(before) { after < before }
  }

  claim if result is some(suggestion) {
    keeps_rooms_before(turn, forecast.waits, suggestion.outcome.waits)
  }

  outcome = try forecast.outcome_of(moves)
  if moves.any(move => outcome.left_over.has(move.room)) { return none }
  if not is_shorter(outcome.waits[turn], forecast.wait(turn)) { return none }
  suggestion = Suggestion { moves, outcome }
  if suggestion.stranded(forecast).any(other => other < turn) { none } else { suggestion }
}

spec fn keeps_rooms_before(turn: Turn, before: [Wait], after: [Wait]) -> Bool {
  every earlier in 0..turn {
    if before.get(earlier) is some(some(_)) { after.get(earlier) is some(some(_)) }
  }
}

fn is_shorter(wait: Wait, other: Wait) -> Bool {
  length = wait else return false
  length < (other else return true)
}

// Lists the parties that would wait longer, or lose their rooms.
pub fn Suggestion.worse_off(self, forecast: Forecast) -> List<Turn> {
  turns: List<Turn> = List.filled_by(@outcome.waits.size, turn => turn)
  turns.filter(turn => is_shorter(forecast.wait(turn), @outcome.waits[turn]))
}

// Lists the parties that have a room, and would have none.
pub fn Suggestion.stranded(self, forecast: Forecast) -> List<Turn> {
  @worse_off(forecast).filter(turn => @outcome.waits[turn] is none)
}

// Counts the rooms that would be left over, and aren't now.
pub fn Suggestion.rooms_dropped(self, forecast: Forecast) -> Int {
  @outcome.left_over.count(room => not forecast.left_over.has(room))
}

// Costs are compared a field at a time, from the top, and the lowest is suggested. The rule is that
// the least waiting for everybody wins, where having no room is worse than any wait, and that of
// two changes with the same waits the one that leaves fewer rooms over wins. That fixes the first
// two fields, and that `rooms_left_over` comes before `handovers`. The other tie-breaks may be
// tuned.
data Cost {
  parties_without_rooms: Int,
  total_wait: Int,
  parties_worse_off: Int,
  own_wait: Int,
  rooms_left_over: Int,
  handovers: Int,  // rooms that go to another attendant
}

Cost is Ordered

fn Suggestion.cost(self, forecast: Forecast, turn: Turn) -> Cost {
  rota = forecast.situation.house.rota
  Cost {
    parties_without_rooms: @outcome.waits.count(wait => wait is none),
    total_wait: @outcome.waits.filter_map(wait => wait).sum(),
    parties_worse_off: @worse_off(forecast).size,
    own_wait: @outcome.waits[turn] else panic("a suggestion gets its party a room"),
    rooms_left_over: @outcome.left_over.size,
    handovers: @moves.count(move => rota.attendant_for(move.room) != rota.attendant_at(move.place)),
  }
}
