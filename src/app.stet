// The state of one screen.
import ./advisor { Advisor }
import ./desk { Desk, Sources }

pub data App {
  desk: Desk,
  advisor: Advisor = Advisor(),
  // The list is always being reordered, so the selection is a name. With none, it's the top row.
  selected_party: Text? = none,
}

pub fn App.refresh(edit self, sources: Sources) {
  revision = @desk.revision
  @desk.refresh(sources)
  if @desk.revision != revision { @advisor = Advisor() }
}
