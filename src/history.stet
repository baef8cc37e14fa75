// Parts of the log.
import calls
import server/backend { User }
import ../share/boards { Board }
import ../share/joints { TimberId }
import ./clashes { touches_timber }
import ./state { State, viewer }

const most_for_a_timber = 60

// The board, with only this timber's entries as its latest.
export query of_timber(user: User, db: State, timber: TimberId) -> Board {
  reader = viewer(user)
  (barn_id, barn, frame) = db.on_board(reader) else fail calls.not_found("No barn is on the board.")
  if timber >= frame.timbers.size { fail calls.not_found("This barn has no such timber.") }

  var latest = db.log_from(reader, barn_id, 0).reversed()
  latest.retain(entry => touches_timber(frame, entry.action, timber))
  latest.truncate(most_for_a_timber)
  Board { barn_id, barn, names: db.names_in(reader, frame, latest), frame, latest }
}
