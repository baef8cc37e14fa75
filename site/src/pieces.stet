// A list of timbers, with what each needs and who has it.
import avatar { Avatar }
import ../../share/boards { Names }
import ../../share/score { Piece }
import ../../share/step_kinds { StepKind }

// Such as "2 to lay out, 1 to cut".
fn work_left(piece: Piece) -> Text {
  parts = StepKind.all.filter_map(kind => {
    count = piece.steps.count(step => step.kind() == kind)
    if count > 0 { some(kind.left(count)) } else { none }
  })

  if parts.is_empty() { "Cut for this lift" } else { parts.join(", ") }
}

pub view PieceList(barn_id: Str, pieces: [Piece], names: Names, ...ul) {
  <ul class="pieces" ...>
    for piece in pieces key piece.timber.id {
      <li class.wordy={piece.timber.title().char_count() > 24}>
        <a href="/timbers/{piece.timber.id}?barn={barn_id}">
          <span class="mark">{piece.timber.mark}</span>
          <span class="what"><b>{piece.timber.name}</b><small>{work_left(piece)}</small></span>
          if piece.timber.holder is some(holder) {
            <span class="who">
              <Avatar name={names.name(holder)} aria-hidden="true"/>
              <span class="holder">{names.name(holder)}</span>
            </span>
          } else if not piece.steps.is_empty() {
            <span class="who holder nobody">"Nobody has it"</span>
          }
        </a>
      </li>
    }
  </ul>
}
