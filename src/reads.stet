// What queries get from the barn's tables. Each takes a Viewer, which only access.stet gives.
part of state

// The barn that's on the board, with its id and its frame.
pub fn State.on_board(self, _: Viewer) -> (Text, Barn, Frame)? {
  claim (result is none) == (@current_barn is none)
  claim if result is some((id, barn, frame)) {
    @current_barn == id and @barns.row(id) == barn and @frames.row(id) == frame
  }

  id = try @current_barn
  barn = @barns.get(id) else panic("the barn on the board is saved")
  (id, barn, @frames.get(id) else panic("every barn has a frame"))
}

// The barns that aren't on the board, with their ids, newest first.
pub fn State.shelved(self, _: Viewer) -> List<(Text, Barn)> {
  newest_first = @barns.all().reversed().map(row => (row.key(), row.value()))
  newest_first.filter(((id, _)) => id != @current_barn)
}

// What was done to a frame between two of its revisions, oldest first.
pub fn State.log_between(self, _: Viewer, barn_id: Str, first: Size, end: Size) -> List<Entry> {
  claim result == range_list(first, end).filter_map(number => @log.row((barn_id, number)))
  claim result.size == max(0, end - first) and every number in first..end {
    identical(@log.row((barn_id, number)), some(result[number - first]))
  }

  @entries_between(barn_id, first, end) else panic("a log has no gaps")
}

// The same, or none if the log has a gap there. The rules use this to see that it has none.
fn State.entries_between(self, id: Str, first: Size, end: Size) -> List<Entry>? {
  claim (result is none) == any number in first..end { @log.row((id, number)) is none }
  claim if result is some(found) {
    found.size == max(0, end - first)
      and every i, entry in found { identical(@log.row((id, first + i)), some(entry)) }
  }

  // One walk is quicker than looking up each revision. A gap leaves it short.
  var entries = List<Entry>()
  spec var next = first  // The revision after the last that was read.
  for row in @log.all().from((id, first)).before((id, end)) {
    invariant first + entries.size <= next <= max(first, end)
    invariant every number in first..end {
      _rest.rows_left().has((id, number)) == (number >= next and @log.row((id, number)) is not none)
    }

    invariant if next == first + entries.size {
      every number in first..next {
        identical(@log.row((id, number)), some(entries[number - first]))
      }
    } else {
      any number in first..next { @log.row((id, number)) is none }
    }

    prove row.key().0 == id and next <= row.key().1 < end
    prove row.key().1 == next or @log.row((id, next)) is none
    spec next = row.key().1 + 1
    entries.push(row.value())
  }

  prove if next < end { @log.row((id, next)) is none }
  if first + entries.size < end { none } else { entries }
}

pub fn State.names_in(self, _: Viewer, frame: Frame, entries: [Entry]) -> Names {
  var ids = Set.of(frame.timbers.filter_map(timber => timber.holder))
  for joint in frame.joints {
    for stamp in all_steps.filter_map(step => joint.stamp(step)) { ids.add(stamp.by) }
  }

  for entry in entries {
    ids.add(entry.stamp.by)
    if entry.action is :hand(_, some(taker)) { ids.add(taker) }
  }

  var by_id = Map.of(sample.crew, member => member)
  for id in ids { by_id[id] = @names.get(id) else continue }
  Names { by_id }
}
