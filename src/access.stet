// Who may see and do what. The barn's tables are private to this module, so queries and mutations
// get their rows from these functions, and don't test the caller themselves.
part of state

pub fn State.barn_on_board(self, _user: User) -> Barn? { @barns.get(try @current_barn) }
