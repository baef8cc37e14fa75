// The barns that the shop is cutting.
import server/backend { User }
import ../share/barn { Barn }
import ./state { State, viewer }

export query current(user: User, db: State) -> Barn? { db.barn_on_board(viewer(user)) }
