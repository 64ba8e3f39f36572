// Finds the check-ins to correct. They count all the same, since setting one aside would offer its
// rooms to somebody else.
import ./house { Entry }
import ./log_file
import ./plan { Plan }
import ./register { Register, Share, Stay }

// Says for each entry all that's wrong with it, if anything is.
pub fn find(plan: Plan, entries: [Entry]) -> List<Text?> {
  var register = Register(), clashes = List<List<Stay>>(), shares = List<Share?>()
  for entry in entries {
    clashes.push(register.clashes(entry.event))
    register.note(entry.event)
    shares.push(register.share(plan, entry.event))
  }

  List.filled_by(entries.size, at => {
    :checked_in(check_in) = entries[at].event else return none
    var reasons = List<Text>()
    if log_file.doubt(plan, entries[at].event) is some(slip) { reasons.push(slip) }
    for stay in clashes[at] {
      reasons.push_unique(
        "{who(check_in.name)} is in {plan.number(stay.room)} with {who(stay.name)}"
      )
    }

    if shares[at] is some(:half(room)) and not is_made_whole(entries, shares, at) {
      reasons.push("{check_in.name} has only {plan.number(room)}, and needs two rooms")
    }

    if reasons.is_empty() { none } else { reasons.join(", and ") }
  })
}

fn who(name: Str) -> Str {
  if name.is_empty() { "an unnamed guest" } else { name }
}

// Whether a later check-in gives this one's family a second room.
fn is_made_whole(entries: [Entry], shares: [Share?], at: Size) -> Bool {
  :checked_in(first) = entries[at].event else return false
  for later in at + 1..entries.size {
    if shares[later] is some(:whole)
        and entries[later].event is :checked_in(second)
        and second.party == first.party {
      return true
    }
  }

  false
}
