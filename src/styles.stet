import extra/tui { Style }
import ./forecast { Wait }
import ./house { Status }

pub const plain = Style {}
pub const heading = Style { bold: true }
pub const open_tab = Style { color: :cyan, bold: true, underline: true }
pub const muted = Style { dim: true }
pub const alarm = Style { color: :red, bold: true }
pub const caution = Style { color: :yellow }
pub const good = Style { color: :green }
pub const advice = Style { color: :cyan }

pub fn for_wait(wait: Wait) -> Style {
  match wait {
    some(0) => muted
    some(1..=15) => caution
    else => alarm
  }
}

pub fn for_status(status: Status) -> Style {
  match status {
    :ready(_) => good
    :cleaning(_, _) | :cleaned(_, _) => caution
    :dirty | :occupied(_) => plain
    :held => alarm
    :taken(_) => muted
  }
}
