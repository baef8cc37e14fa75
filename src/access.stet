// Who may see and do what. The barn's tables are private to this module, and reads.stet and
// writes.stet give them only to those who pass these tests.
part of state

// The rules and the exports' claims compare ranks for themselves, since they check these two.
pub fn may_work(rank: Int) -> Bool {
  claim result == (roles.with_rank(rank) is :carpenter | :lead)

  rank >= Role.carpenter.rank()
}

pub fn may_lead(rank: Int) -> Bool {
  claim result == (roles.with_rank(rank) is :lead)

  rank >= Role.lead.rank()
}

fn check_may_work(rank: Int) {
  if not may_work(rank) { fail calls.forbidden("Only a carpenter can do that.") }
}

fn check_may_lead(rank: Int) {
  if not may_lead(rank) { fail calls.forbidden("Only a lead can do that.") }
}

fn can_hold_timbers(tx: saved_state.Tx, id: Str) -> Bool {
  tx.members.get(id) is some(member) and may_work(member.role) and not member.disabled
}

// Someone who has been let in. Only this module can make one, so a query can't skip the test.
pub check Viewer {}

pub fn viewer(user: User) -> Viewer {
  claim succeeds == (user.role >= Role.viewer.rank())

  if user.role < Role.viewer.rank() {
    fail calls.forbidden("You've joined. Now ask the lead framer to let you in.")
  }

  Viewer {}
}

// A viewer who is also a lead.
pub fn lead(user: User) -> Viewer {
  claim succeeds == may_lead(user.role)

  check_may_lead(user.role)
  Viewer {}
}
