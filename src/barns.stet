// The barns that the shop is cutting, and the one that's on the board.
import time
import server/backend { Tx, User }
import ../share/barn { Barn, BarnName }
import ../share/boards { Board }
import ./design { BentCount }
import ./state { State, viewer }

const latest_count = 6

export query board(user: User, db: State) -> Board? {
  reader = viewer(user)
  (barn_id, barn, frame) = try db.on_board(reader)
  latest = db.log_from(reader, barn_id, max(0, frame.revision - latest_count)).reversed()
  Board { barn_id, barn, names: db.names_in(reader, frame, latest), frame, latest }
}

export mutation set_out(
  edit db: State,
  edit tx: Tx,
  name: BarnName,
  crane_day: time.Date?,
  bent_count: BentCount,
  has_doors: Bool,
) {
  db.add_barn(edit tx, Barn { name, crane_day }, design.king_post_barn(bent_count, has_doors))
}
