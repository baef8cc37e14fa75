// The drawings of a lift and of the whole frame. They're made for a dark ground.
import ../../share/frames { Frame, Lift, Timber }
import ../../share/joints { Half, Joint, LiftId, TimberId }
import ../../share/score
import ./projections { Projection }

// The timbers in `flagged` are red, and `chosen` is outlined. With `has_marks`, each timber has a
// tag that links to it.
pub view LiftDrawing(
  frame: Frame,
  lift: Lift,
  flagged: [TimberId] = [],
  chosen: TimberId? = none,
  has_marks: Bool = false,
) {
  live projection = projections.for_lift(frame, lift)
  live joints = frame.joints_in(lift.id)
  live height = if has_marks { 322 } else { 286 }  // That leaves room for the zoom buttons.
  live timbers = projections.timbers_in(frame, lift)

  <svg
    class="drawing"
    viewBox="-34 -280 356 {@height}"
    role={if has_marks { "group" } else { "img" }}
    aria-label="{lift.name}, with {score.fitted_count(@joints)} of {@joints.size} joints fitted"
  >
    <line class="sill" x1="-30" y1="2" x2="318" y2="2"/>
    for timber in @timbers {
      <g
        class="timber"
        class.done={score.piece_for(frame, timber.id, lift.id).need() is :fitting | :nothing}
        class.borrowed={timber.lift != lift.id}
        class.flagged={flagged.has(timber.id)}
        class.chosen={timber.id == chosen}
        data-mark={timber.mark}
      >
        <Stick timber={timber} projection={@projection}/>
      </g>
    }
    for joint in @joints {
      spot = @projection.spot(joint.at)
      <g transform="translate({spot.x} {spot.y})" data-joint={joint.id}><Lamp joint={joint}/></g>
    }
    for timber in @timbers if has_marks {
      spot = @projection.clearest_spot(timber, @joints)
      <a class="tag" href="/timbers/{timber.id}" aria-label={timber.title()}>
        <rect x={spot.x - 12} y={spot.y - 6} width="24" height="12" rx="2"/>
        <text x={spot.x} y={spot.y + 3}>{timber.mark}</text>
      </a>
    }
  </svg>
}

// The lifts in `raised` are standing, and the rest of the frame is an outline.
pub view BarnDrawing(frame: Frame, raised: [LiftId]) {
  live ends = frame.timbers.map(timber => Projection.whole_barn.spot(timber.end))
  live right = (@ends.map(spot => spot.x).max() else 0) + 24
  live top = (@ends.map(spot => spot.y).min() else 0) - 10
  live back_to_front = frame.timbers.sorted_by(it => {
    (raised.has(it.lift), it.start.x + it.end.x - 3 * (it.start.y + it.end.y))
  })

  <svg
    class="drawing whole-barn"
    viewBox="-24 {@top} {@right + 24} {50 - @top}"
    role="img"
    aria-label="The barn, with {raised.size} of its {frame.lifts.size} lifts up"
  >
    for timber in @back_to_front {
      <g class="timber" class.done={raised.has(timber.lift)}>
        <Stick timber={timber} projection={:whole_barn}/>
      </g>
    }
  </svg>
}

view Stick(timber: Timber, projection: Projection) {
  (a, b) = (projection.spot(timber.start), projection.spot(timber.end))

  <line class="edge" x1={a.x} y1={a.y} x2={b.x} y2={b.y} stroke-width={timber.section.depth + 2}/>
  <line class="face" x1={a.x} y1={a.y} x2={b.x} y2={b.y} stroke-width={timber.section.depth}/>
}

// ## Lamps
// A lamp's left half is the mortise and its right is the tenon, until a test fit makes them one.

table Stage | label: Str {
  blank     | "Not begun"
  laid_out  | "Laid out"
  checked   | "Checked"
  cut       | "Cut"
  fitted    | "Test-fitted"
}

fn stage_of(joint: Joint, half: Half) -> Stage {
  if joint.fitted is not none { return :fitted }
  if half.cut is not none { return :cut }
  if half.checked is not none { return :checked }
  if half.laid_out is not none { :laid_out } else { :blank }
}

view Lamp(joint: Joint) {
  <Bulb mortise={stage_of(joint, joint.mortise)} tenon={stage_of(joint, joint.tenon)}/>
}

view Bulb(mortise: Stage, tenon: Stage) {
  if mortise is :fitted {
    <circle class="halo" r="13"/>
    <circle class="bulb fitted" r="8"/>
    <path class="tick" d="M-4 0l3 3l5 -6"/>
  } else {
    <path class="bulb mortise {mortise.name}" d="M0 -8a8 8 0 0 0 0 16z"/>
    <path class="bulb tenon {tenon.name}" d="M0 -8a8 8 0 0 1 0 16z"/>
  }
}

pub view Legend() {
  <ul class="legend">
    for stage in Stage.all {
      <li>
        <svg viewBox="-13 -13 26 26" aria-hidden="true"><Bulb mortise={stage} tenon={stage}/></svg>
        {stage.label}
      </li>
    }
    <li>
      <svg viewBox="-13 -13 26 26" class="key" aria-hidden="true">
        <line class="face" x1="-9" y1="9" x2="9" y2="-9" stroke-width="7"/>
      </svg>
      "Holding up the raising"
    </li>
    <li>"Left half: mortise. Right half: tenon."</li>
  </ul>
}
