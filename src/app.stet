// The state of one screen.
import ./advice { Suggestion }
import ./advisor { Advisor }
import ./demand { Turn }
import ./desk { Desk, Trouble }
import ./house { Event }
import ./plan { RoomId }

pub table Page | key: Char | title: Str {
  arrivals     | '1'       | "Arrivals"
  rooms        | '2'       | "Rooms"
  attendants   | '3'       | "Attendants"
  log          | '4'       | "Log"
}

pub data App {
  desk: Desk,
  advisor: Advisor = Advisor(),
  page: Page = :arrivals,
  selected_room: Size = 0,
  selected_attendant: Size = 0,
  // The list is always being reordered, so the guest that the arrows picked is kept by name.
  picked_party: Text? = none,
  notice: Notice? = none,
}

// What became of the last key.
pub type Notice = done(Text) | refused(Text)

pub fn App.picked_turn(self) -> Turn? {
  (name, board) = (try @picked_party, @desk.board)
  board.ranked.first_where(turn => board.party(turn).name == name)
}

pub fn App.refresh(edit self) {
  revision = @desk.revision
  @desk.refresh()
  @catch_up_from(revision)
}

pub fn App.skip_ahead(edit self, length: Int) {
  revision = @desk.revision
  @desk.skip_ahead(length)
  @catch_up_from(revision)
}

// Returns whether the event was recorded.
pub fn App.record(edit self, event: Event) -> Bool { @write((edit desk) => desk.record(event)) }

pub fn App.give_more_time(edit self, room: RoomId) {
  _ = @write((edit desk) => desk.give_more_time(room))
}

pub fn App.follow(edit self, suggestion: Suggestion) -> Bool {
  @write((edit desk) => desk.follow(suggestion))
}

pub fn App.undo(edit self) { _ = @write((edit desk) => desk.undo()) }

fn App.write(edit self, add_line: fn(edit Desk) -> Text fails Trouble) -> Bool {
  revision = @desk.revision
  @notice = Notice.done(add_line(edit @desk)) catch trouble { Notice.refused(trouble.message) }
  @catch_up_from(revision)
  @notice is some(:done(_))
}

// A guest who leaves the board isn't picked again by coming back to it.
fn App.catch_up_from(edit self, revision: Int) {
  if @desk.revision == revision { return }
  @advisor = Advisor()
  if @picked_turn() is none { @picked_party = none }
}
