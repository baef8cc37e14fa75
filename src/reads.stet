// What queries get from the barn's tables. Each takes a Viewer, which only access.stet gives.
part of state

// The barn that's on the board, with its id and its frame.
pub fn State.on_board(self, _: Viewer) -> (Text, Barn, Frame)? {
  claim (result is none) == (@current_barn is none)
  claim if result is some((id, barn, frame)) {
    @current_barn == id and @barns.row(id) == barn and @frames.row(id) == frame
  }

  id = try @current_barn
  barn = @barns.get(id) else panic("the barn on the board is saved")
  (id, barn, @frames.get(id) else panic("every barn has a frame"))
}

// The barns that aren't on the board, with their ids, newest first.
pub fn State.shelved(self, _: Viewer) -> List<(Text, Barn)> {
  newest_first = @barns.all().reversed().map(row => (row.key(), row.value()))
  newest_first.filter(((id, _)) => id != @current_barn)
}

// What has been done to a frame since it had this revision, oldest first.
pub fn State.log_from(self, _: Viewer, barn_id: Str, revision: Int) -> List<Entry> {
  @log.all().under(barn_id).from((barn_id, revision)).values()
}

pub fn State.names_in(self, _: Viewer, frame: Frame, entries: [Entry]) -> Names {
  var ids = Set.of(frame.timbers.filter_map(timber => timber.holder))
  for joint in frame.joints {
    for stamp in all_steps.filter_map(step => joint.stamp(step)) { ids.add(stamp.by) }
  }

  for entry in entries {
    ids.add(entry.stamp.by)
    if entry.action is :hand(_, some(taker)) { ids.add(taker) }
  }

  var by_id = Map.of(sample.crew, member => member)
  for id in ids { by_id[id] = @names.get(id) else continue }
  Names { by_id }
}
