// Everything that the screen shows. It follows from the plan, the log and the clock alone.
import ./demand { Turn }
import ./forecast { Forecast, Wait }
import ./house { Entry, House }
import ./log_file { Journal, Record, Warning }
import ./minutes { Minute }
import ./plan { Party, PartyId, Plan }

pub type Board {
  pub readonly plan: Plan,
  pub readonly forecast: Forecast,
  pub readonly ranked: List<Turn>,
  pub readonly history: List<Record>,
  pub readonly skipped: List<Warning>,
  // Lines that count, though something is wrong with them.
  pub readonly doubts: List<Warning>,
}

// The parties in the order that they're served, and how long each waits.
pub data Outlook { parties: List<PartyId>, waits: List<Wait> }

pub fn Board.new(take plan: Plan, journal: Journal, now: Minute) -> Board {
  past = journal.records.filter(record => has_happened(record.entry, now))
  forecast = Forecast(plan, past.map(record => record.entry), now)

  var history = List<Record>(), skipped = journal.skipped
  for at, record in past {
    match forecast.refusals[at] {
      none => history.push(record)
      some(refusal) => skipped.push(warning(plan, record, refusal.message))
    }
  }

  for record in journal.records {
    if not has_happened(record.entry, now) {
      skipped.push(warning(plan, record, "its time hasn't come yet"))
    }
  }

  skipped.sort_by(line => line.line_number)
  doubts =
    history.filter_map(record => warning(plan, record, try log_file.doubt(record.entry.event)))
  Board { ranked: forecast.worst_first(), plan, forecast, history, skipped, doubts }
}

// A clock that's set back mustn't free a room that has been let, or has failed its inspection.
fn has_happened(entry: Entry, now: Minute) -> Bool {
  entry.at <= now or entry.event is :checked_in(_) | :failed(_)
}

fn warning(plan: Plan, record: Record, reason: Str) -> Warning {
  Warning { line_number: record.line_number, text: log_file.line(plan, record.entry), reason }
}

pub fn Board.now(self) -> Minute { @forecast.situation.now }

pub fn Board.house(self) -> read House { @forecast.situation.house }

pub fn Board.outlook(self) -> Outlook {
  Outlook {
    parties: @forecast.market.requests.map(request => request.party),
    waits: @forecast.waits,
  }
}

pub fn Board.party_id(self, turn: Turn) -> PartyId { @forecast.market.requests[turn].party }

pub fn Board.party(self, turn: Turn) -> read Party { @plan.parties[@party_id(turn)] }
