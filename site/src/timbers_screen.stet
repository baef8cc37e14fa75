// The cut list: every timber, to search and to filter.
import fields
import extra/data_table { DataTable }
import ../../share/boards { Board }
import ../../share/frames { Timber }
import ../../share/score
import ../../src/barns
import ./layout { Shell }
import ./no_barn { NoBarn }

data TimberRow {
  id: Int,
  mark: Text,
  name: Text,
  lift: Text,
  needs: Text,
  holder: Text,
  percent_fitted: Int,
  fitted: Text,
}

TimberRow is fields.Fields

fn row_for(board: Board, timber: Timber) -> TimberRow {
  joints = board.frame.joints_of(timber.id)
  fitted_count = score.fitted_count(joints)
  TimberRow {
    id: timber.id,
    mark: timber.mark,
    name: timber.name,
    lift: board.frame.lifts[timber.lift].name,
    needs: match score.piece(board.frame, timber.id, joints).need() {
      some(kind) => kind.needed
      none if fitted_count < joints.size => "A neighbor's cut"
      none => "Nothing"
    },
    holder: timber.holder.map(id => board.names.name(id)) else "Nobody",
    percent_fitted: 100 * fitted_count / joints.size,
    fitted: "{fitted_count} of {joints.size}",
  }
}

view TimbersScreen() at "/timbers" in Shell {
  live board = await Server.barns.board()

  <title>"Timbers"</title>
  if @board is some(board) {
    <main class="flow"><h1>"Timbers"</h1><CutList board={board}/></main>
  } else {
    <NoBarn/>
  }
}

view CutList(board: Board) {
  live rows = board.frame.timbers.map(timber => row_for(board, timber))
  live columns = [
    data_table.column("mark", "Timber", also_shows: ["name"]),
    data_table.column("lift", "Lift", filter: true, cell_class: "wide-only"),
    data_table.column("needs", "Needs", filter: true),
    data_table.column("holder", "Who has it", filter: true),
    data_table.column("percent_fitted", "Joints fitted", cell_class: "card-top", searchable: false),
  ]
  live table = data_table.table(@rows, row => row.mark, @columns)

  <DataTable table={@table} label="Timbers">
    view cell(row, field) {
      match field {
        "mark" => <a class="row-link" href="/timbers/{row.id}?barn={board.barn_id}">
          <span class="mark">{row.mark}</span>" {row.name}"
        </a>
        "percent_fitted" => <span class="badge" class.success={row.percent_fitted == 100}>
          {row.fitted}
        </span>
        else => "{@table.cell_text(row, field)}"
      }
    }
  </DataTable>
}
