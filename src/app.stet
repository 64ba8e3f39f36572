// The state of one screen.
import ./advisor { Advisor }
import ./desk { Desk, Sources }

pub table Page | key: Char | title: Str {
  arrivals     | '1'       | "Arrivals"
  rooms        | '2'       | "Rooms"
  attendants   | '3'       | "Attendants"
  log          | '4'       | "Log"
}

pub data App {
  desk: Desk,
  advisor: Advisor = Advisor(),
  page: Page = :arrivals,
  selected_room: Size = 0,
  // The list is always being reordered, so the selection is a name. With none, it's the top row.
  selected_party: Text? = none,
}

pub fn App.refresh(edit self, sources: Sources) {
  revision = @desk.revision
  @desk.refresh(sources)
  if @desk.revision != revision { @advisor = Advisor() }
}
