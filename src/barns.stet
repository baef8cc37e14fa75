// The barns that the shop is cutting, and the one that's on the board.
import calls { Edit }
import time
import server/backend { Tx, User }
import ../share/barn { Barn, BarnName }
import ../share/boards { Board }
import ../share/design { BentCount }
import ../share/frames { Frame }
import ./list_check { checked_rows }
import ./roles { Role }
import ./sample
import ./sheet
import ./state { State, lead, viewer }
import ./timber_rows { frame_of, rows_of }

const latest_count = 6

export query board(user: User, db: State) -> Board? {
  claim succeeds == (user.role >= Role.viewer.rank())

  reader = viewer(user)
  (barn_id, barn, frame) = try db.on_board(reader)
  first = max(0, frame.revision - latest_count)
  latest = db.log_between(reader, barn_id, first, frame.revision).reversed()
  Board { barn_id, barn, names: db.names_in(reader, frame, latest), frame, latest }
}

pub data Shelved { key id: Text, name: Text }

export query shelved(user: User, db: State) -> List<Shelved> {
  claim succeeds == (user.role >= Role.lead.rank())

  db.shelved(lead(user)).map(((id, barn)) => Shelved { id, name: barn.name })
}

export mutation put_on_board(edit db: State, edit tx: Tx, id: Text) { db.put_on_board(tx, id) }

// allow(mass-assignment): A Barn has only what a lead types in.
export mutation update(edit db: State, edit tx: Tx, id: Text, change: Edit<Barn>) -> Barn {
  db.update_barn(tx, id, change)
}

export mutation set_out(
  edit db: State,
  edit tx: Tx,
  name: BarnName,
  crane_day: time.Date?,
  bent_count: BentCount,
  has_doors: Bool,
) {
  db.add_barn(edit tx, Barn { name, crane_day }, design.king_post_barn(bent_count, has_doors))
}

// How many minutes the shop's clock is ahead of UTC.
pub type UtcOffset = Int where -24 * 60 < it < 24 * 60

export mutation load_sample(edit db: State, edit tx: Tx, offset: UtcOffset) {
  today = time.date(tx.now + 1m * offset)
  barn = Barn { name: sample.barn_name, crane_day: today.plus_days(9) }
  db.add_barn(edit tx, barn, sample.frame(), sample.log(today.start_of_day() - 1m * offset))
}

// ## Timber lists

pub type Preview = frame(Frame) | faults(List<Text>)

// What a file would load as. It saves nothing.
export query preview_list(user: User, file: List<u8>) -> Preview {
  claim succeeds == (user.role >= Role.lead.rank())

  _ = lead(user)
  rows = checked_rows(file) catch faults { return :faults(faults.sentences()) }
  :frame(frame_of(rows))
}

// This reads the file again, so that no frame is taken on the page's word.
export mutation load_list(
  user: User,
  edit db: State,
  edit tx: Tx,
  name: BarnName,
  crane_day: time.Date?,
  file: List<u8>,
) {
  _ = lead(user)  // so that nobody else can keep the server reading
  rows = checked_rows(file) catch faults { fail calls.invalid(faults.sentences().join(" ")) }
  db.add_barn(edit tx, Barn { name, crane_day }, frame_of(rows))
}

pub data Download { barn_name: Text, list: Text }

export query download_list(user: User, db: State) -> Download {
  claim if succeeds { user.role >= Role.lead.rank() }

  (_, barn, frame) = db.on_board(lead(user)) else fail calls.not_found("No barn is on the board.")
  Download { barn_name: barn.name, list: sheet.write(rows_of(frame)) }
}
