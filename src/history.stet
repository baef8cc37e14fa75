// Parts of the log.
import calls
import server/backend { User }
import ../share/boards { Board, Names }
import ../share/changes { Action, Entry }
import ../share/frames { Frame }
import ../share/joints { TimberId }
import ./clashes { touches_timber }
import ./roles { Role }
import ./state { State, lead, viewer }

const most_for_a_timber = 60

// The board, with only this timber's entries as its latest. It may have no such timber, since the
// screen that asks may belong to another barn.
export query of_timber(user: User, db: State, timber: TimberId) -> Board {
  claim if succeeds { user.role >= Role.viewer.rank() }

  reader = viewer(user)
  (barn_id, barn, frame) = db.on_board(reader) else fail calls.not_found("No barn is on the board.")
  var latest = db.log_between(reader, barn_id, 0, frame.revision).reversed()
  latest.retain(entry => is_in_history(frame, entry.action, timber))
  latest.truncate(shown_count(latest))
  Board { barn_id, barn, names: db.names_in(reader, frame, latest), frame, latest }
}

// The history doesn't end partway through a tap, whose steps all have the same stamp.
fn shown_count(newest_first: [Entry]) -> Size {
  var count = min(newest_first.size, most_for_a_timber)
  while count < newest_first.size and newest_first[count].stamp == newest_first[count - 1].stamp {
    count += 1
  }

  count
}

// A neighbor's condemning is there too, since it clears the test fit that they shared.
fn is_in_history(frame: Frame, action: Action, timber: TimberId) -> Bool {
  touches_timber(frame, action, timber)
    or (action is :condemn(other, _)
      and frame.joints.any(it => it.joins(timber) and it.joins(other)))
}

// The replay's screen awaits this, since only the browser knows when its week begins.
export query barn_to_replay(user: User, db: State) -> Text? {
  claim succeeds == (user.role >= Role.lead.rank())

  db.on_board(lead(user))?.0
}

// The frame as it was at one moment, and the entries that followed.
pub data Stretch { start: Frame, entries: List<Entry>, names: Names }

export query between(user: User, db: State, from: Moment, until: Moment) -> Stretch {
  claim if succeeds { user.role >= Role.lead.rank() }

  reader = lead(user)
  (barn_id, _, frame) = db.on_board(reader) else fail calls.not_found("No barn is on the board.")
  log = db.log_between(reader, barn_id, 0, frame.revision)

  // The log is cut and not filtered, so that no entry is skipped if the clock was ever set back.
  (first, end) = (changes.made_before(log, from), changes.made_before(log, until))
  (start, entries) = (changes.replayed(frame, log[..first]), log[first..max(first, end)])
  Stretch { names: db.names_in(reader, start, entries), start, entries }
}
