// Who may see and do what. The barn's tables are private to this module, so queries and mutations
// get their rows from these functions, and don't test the caller themselves.
part of state

// Someone who has been let in. Only `viewer` makes one, so a query can't skip the test.
pub check Viewer {}

pub fn viewer(user: User) -> Viewer {
  claim succeeds == (user.role >= Role.viewer.rank())

  if user.role < Role.viewer.rank() {
    fail calls.forbidden("You've joined. Now ask the lead framer to let you in.")
  }

  Viewer {}
}

pub fn State.barn_on_board(self, _: Viewer) -> Barn? { @barns.get(try @current_barn) }
