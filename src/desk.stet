// Keeps a board up to date with the two files and the clock, and adds to the log.
import io
import zone { Zone }
import ./advice { Suggestion }
import ./board { Board }
import ./house { Entry, Event }
import ./log_file { Journal }
import ./log_wording
import ./minutes { Minute }
import ./objections
import ./plan { Plan, RoomId }
import ./plan_file

// Other programs write to the log, and their clocks may be this many minutes ahead.
const clock_slack = 5
const lock_wait = 2s

// In a rehearsal the clock only moves when it's told to, and nothing is written to the log.
pub type Mode = live(Zone) | rehearsal(start: Minute)

pub data Sources { plan: Path, log: Path, mode: Mode }

pub data Trouble { message: Text }

// What a board is made from.
data Inputs { plan: Plan, log: Text, clock: Minute }

type Action =
  | record(Event)
  | give_more_time(RoomId)
  | follow(Suggestion, made_for: Frozen<Board>)
  | undo(Written)

// `copies` is how many of the log's entries said the same just after the line was written.
data Written { line: Text, copies: Int }

// A line that hasn't been written yet, and what reading the log will give once it has.
data Draft { line: Text, inputs: Inputs, board: Board }

pub type Desk {
  sources: Frozen<Sources>,
  inputs: Frozen<Inputs>,
  pub readonly board: Frozen<Board>,
  // The lines that this board has written and could undo.
  recorded: List<Written> = [],
  // This changes whenever the board does.
  pub readonly revision: Int = 0,
  // Why the board may be out of date.
  pub readonly troubles: List<Text> = [],
}
  // The board is never out of step with what was last read or written.
  claim identical(@board.value, @inputs.board(@sources.mode))

pub fn Desk.open(sources: Sources) -> Desk {
  plan = read_plan(sources)
  check_files_differ(sources)
  inputs = Inputs {
    log: read_log(sources, may_be_missing: true),
    clock: read_clock(sources, plan),
    plan,
  }

  Desk {
    sources: Frozen.of(sources),
    board: Frozen.of(inputs.board(sources.mode)),
    inputs: Frozen.of(inputs),
  }
}

pub fn Desk.is_rehearsal(self) -> Bool { @sources.mode is :rehearsal(_) }

pub fn Desk.skip_ahead(edit self, length: Int) {
  require @is_rehearsal()

  @update(Inputs { plan: @inputs.plan, log: @inputs.log, clock: @inputs.clock + length })
}

// If a file can't be used, the board carries on with what it last read from that one.
pub fn Desk.refresh(edit self) {
  if @is_rehearsal() { return }
  @troubles.clear()
  plan = read_plan(@sources) catch trouble {
    @troubles.push(trouble.message)
    @inputs.plan
  }

  log = read_log(@sources, may_be_missing: @inputs.log.is_empty()) catch trouble {
    @troubles.push(trouble.message)
    @inputs.log
  }

  @update(Inputs { clock: read_clock(@sources, plan), plan, log })
}

// Returns the line that was added to the log.
pub fn Desk.record(edit self, event: Event) -> Text {
  claim if succeeds and not @is_rehearsal() { is_saved(result) }
  claim if succeeds and event is :inspected(room) {
    @board.house().rooms.get(room) is some(:ready(_))
  }

  @append_and_remember(:record(event))
}

// Records a late checkout. Its time is only worked out as the line is drafted, so that it can't cut
// short what another desk has just given.
pub fn Desk.give_more_time(edit self, room: RoomId) -> Text {
  claim if succeeds and not @is_rehearsal() { is_saved(result) }

  @append_and_remember(:give_more_time(room))
}

// Records the moves of a suggestion that was made for the current board.
pub fn Desk.follow(edit self, suggestion: Suggestion) -> Text {
  claim if succeeds and not @is_rehearsal() { is_saved(result) }

  // With the line read back, the same parties wait as long as it said, and the rooms that it said
  // are left over. `objections.to_suggestion` checks this.
  claim if succeeds {
    @board.forecast.waits == suggestion.outcome.waits
      and @board.forecast.left_over == suggestion.outcome.left_over
      and @board.queue() == (old @board).queue()
  }

  @append_and_remember(:follow(suggestion, @board))
}

pub fn Desk.undo(edit self) -> Text {
  claim if succeeds and not @is_rehearsal() { is_saved(result) }

  last = @recorded.last() else fail Trouble { message: "there's nothing to undo" }
  line = @append(:undo(last))
  _ = @recorded.pop()
  line
}

// Adds the action's line to the log, and remembers it for `undo`.
fn Desk.append_and_remember(edit self, action: Action) -> Text {
  claim if succeeds and not @is_rehearsal() { is_saved(result) }

  line = @append(action)
  @recorded.push(Written { line, copies: @copies_of(line) })
  line
}

fn Desk.copies_of(self, line: Str) -> Int { log_file.count_copies(@inputs.plan, @inputs.log, line) }

fn Desk.append(edit self, action: Action) -> Text {
  claim if (old self).is_rehearsal() { io.open_appender never called }
  claim if succeeds and not (old self).is_rehearsal() { is_saved(result) }

  if @is_rehearsal() { return @adopt(@draft(action)) }

  // Opening a log that has vanished would start an empty one.
  _ = read_log(@sources, may_be_missing: @inputs.log.is_empty())
  @append_to_file(action) catch io.Error(e) { fail Trouble { message: "can't write the log: {e}" } }
}

// The line is drafted under the log's lock, so it takes account of what other boards have done.
fn Desk.append_to_file(edit self, action: Action) -> Text {
  claim if succeeds { is_saved(result) }
  claim before io.Appender.add(_, _) { Desk.draft(_, action) returned _ }
  claim before io.Appender.sync(_) { io.Appender.add returned _ }
  claim io.Appender.add.calls.size <= 1

  var appender = io.open_appender(@sources.log, wait: lock_wait, append_only: true)
  log = appender.file.read_all().utf8_lossy()
  @update(Inputs { plan: @inputs.plan, log, clock: read_clock(@sources, @inputs.plan) })

  draft = @draft(action)
  appender.add(log_wording.continuation(log, draft.line))
  appender.sync()
  @adopt(draft)
}

// Whether the line has been added to the log, with its newline, and synced.
spec fn is_saved(line: Str) -> Bool {
  io.Appender.sync returned _
    and any io.Appender.add(_, added) returned _ { added.ends_with(line.bytes + ['\n']) }
}

fn Desk.draft(self, action: Action) -> Draft {
  claim if succeeds and action is :record(:checked_in(check_in)) {
    every room in check_in.rooms { @board.house().rooms.get(room) is some(:ready(_)) }
  }

  match action {
    :record(event) => @draft_event(event)
    :give_more_time(room) => @draft_event(:leaving(room, @board.later_checkout(room)))
    :follow(suggestion, made_for) => @draft_suggestion(suggestion, made_for)
    :undo(written) => @draft_undo(written)
  }
}

fn Desk.draft_suggestion(self, suggestion: Suggestion, made_for: Board) -> Draft {
  draft = @draft_event(:moved(suggestion.moves))
  if objections.to_suggestion(suggestion, made_for, @board, draft.board) is some(message) {
    fail Trouble { message }
  }

  draft
}

// An undo strikes out the last entry that says the same, so that has to be ours.
fn Desk.draft_undo(self, written: Written) -> Draft {
  copies = @copies_of(written.line)
  if copies < written.copies { fail Trouble { message: "that line no longer counts" } }
  if copies > written.copies {
    fail Trouble { message: "somebody else has logged the same thing since" }
  }

  @read_back(log_wording.undo_line(written.line))
}

fn Desk.draft_event(self, event: Event) -> Draft {
  if objections.to_event(@board, event) is some(message) { fail Trouble { message } }
  entry = Entry { at: @board.time_for(event), event }
  draft = @read_back(log_wording.line(@board.plan, entry))
  if objections.to_line(draft.board, entry, draft.line) is some(message) {
    fail Trouble { message }
  }

  draft
}

fn Desk.read_back(self, take line: Text) -> Draft {
  log = @inputs.log + log_wording.continuation(@inputs.log, line)
  inputs = Inputs { plan: @inputs.plan, log, clock: @inputs.clock }
  Draft { line, board: inputs.board(@sources.mode), inputs }
}

fn Desk.adopt(edit self, take draft: Draft) -> Text {
  proved require identical(draft.board, draft.inputs.board(@sources.mode))

  Draft { line, inputs, board } = take draft
  @board = Frozen.of(board)
  @inputs = Frozen.of(inputs)
  @revision += 1
  line
}

fn Desk.update(edit self, take inputs: Inputs) {
  latest = Frozen.of(inputs)
  if latest == @inputs { return }
  @board = Frozen.of(latest.board(@sources.mode))
  @inputs = latest
  @revision += 1
}

fn Inputs.board(self, mode: Mode) -> Board {
  // Only a rehearsal leaves out any of the log.
  claim if mode is :live(_) {
    identical(result, Board(@plan, log_file.parse(@plan, @log), result.now()))
  }

  claim @clock <= result.now() <= @clock + 5

  var journal = log_file.parse(@plan, @log)
  if mode is :rehearsal(_) { journal.records.retain(record => record.entry.at <= @clock) }
  Board(@plan, journal, caught_up(@clock, journal))
}

// A line from a desk whose clock is a little fast counts at once, and our next one sorts after it.
fn caught_up(clock: Minute, journal: Journal) -> Minute {
  last =
    journal.records.last_where(record => record.entry.at <= clock + clock_slack) else return clock
  max(clock, last.entry.at)
}

fn read_clock(sources: Sources, plan: Plan) -> Minute {
  match sources.mode {
    :rehearsal(start) => start
    :live(local_zone) => {
      local = local_zone.to_local(Clock.now())
      minutes.on_date(plan.day, local.date, local.time.hour * 60 + local.time.minute)
    }
  }
}

fn check_files_differ(sources: Sources) {
  are_same = io.is_same_file(sources.plan, sources.log) catch e {
    fail Trouble { message: "can't read the log: {e}" }
  }

  if are_same {
    fail Trouble { message: "the plan and the log are the same file" }
  }
}

fn read_plan(sources: Sources) -> Plan {
  text = io.read_text(sources.plan) catch e { fail Trouble { message: "can't read the plan: {e}" } }
  plan_file.parse(text) catch e { fail Trouble { message: "can't use the plan: {e.message}" } }
}

fn read_log(sources: Sources, may_be_missing: Bool) -> Text {
  bytes = io.read(sources.log) catch e {
    if may_be_missing and e.reason is :missing { return "" }
    fail Trouble { message: "can't read the log: {e}" }
  }

  bytes.utf8_lossy()
}
