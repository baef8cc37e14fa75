// Who may see and do what. The barn's tables are private to this module, and reads.stet and
// writes.stet give them only to those who pass these tests.
part of state

// Someone who has been let in. Only this module can make one, so a query can't skip the test.
pub check Viewer {}

pub fn viewer(user: User) -> Viewer {
  claim succeeds == (user.role >= Role.viewer.rank())

  if user.role < Role.viewer.rank() {
    fail calls.forbidden("You've joined. Now ask the lead framer to let you in.")
  }

  Viewer {}
}

// A viewer who is also a lead.
pub fn lead(user: User) -> Viewer {
  claim succeeds == (user.role >= Role.lead.rank())

  check_is_lead(user.role)
  Viewer {}
}

fn check_is_lead(rank: Int) {
  if rank < Role.lead.rank() { fail calls.forbidden("Only a lead can do that.") }
}

fn can_hold_timbers(tx: saved_state.Tx, id: Str) -> Bool {
  tx.members.get(id) is some(member)
    and member.role >= Role.carpenter.rank()
    and not member.disabled
}
