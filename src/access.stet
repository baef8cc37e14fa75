// Who may see and do what. The barn's tables are private to this module, so queries and mutations
// get their rows from these functions, and don't test the caller themselves.
part of state

// Someone who has been let in. Only `viewer` makes one, so a query can't skip the test.
pub check Viewer {}

pub fn viewer(user: User) -> Viewer {
  claim succeeds == (user.role >= Role.viewer.rank())

  if user.role < Role.viewer.rank() {
    fail calls.forbidden("You've joined. Now ask the lead framer to let you in.")
  }

  Viewer {}
}

fn check_is_lead(rank: Int) {
  if rank < Role.lead.rank() { fail calls.forbidden("Only a lead can do that.") }
}

// ## Reading

// The barn that's on the board, with its id and its frame.
pub fn State.on_board(self, _: Viewer) -> (Text, Barn, Frame)? {
  id = try @current_barn
  (id, try @barns.get(id), try @frames.get(id))
}

// What has been done to a frame since it had this revision, oldest first.
pub fn State.log_from(self, _: Viewer, barn_id: Str, revision: Int) -> List<Entry> {
  @log.all().under(barn_id).from((barn_id, revision)).values()
}

pub fn State.names_in(self, _: Viewer, frame: Frame, entries: [Entry]) -> Names {
  var ids = Set.of(frame.timbers.filter_map(timber => timber.holder))
  for joint in frame.joints {
    for stamp in all_steps.filter_map(step => joint.stamp(step)) { ids.add(stamp.by) }
  }

  for entry in entries {
    ids.add(entry.stamp.by)
    if entry.action is :hand(_, some(taker)) { ids.add(taker) }
  }

  var by_id = Map<Text, Text>()
  for id in ids { by_id[id] = @names.get(id) else continue }
  Names { by_id }
}

// ## Changing

pub fn State.add_barn(edit self, edit tx: saved_state.Tx, barn: Barn, frame: Frame) {
  check_is_lead(tx.role)
  id = tx.new_id()
  @barns.insert(id, barn)
  @frames.insert(id, frame)
  @current_barn = id
}
