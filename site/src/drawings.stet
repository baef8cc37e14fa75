// The drawings of a lift and of the whole frame. They're made for a dark ground.
import ../../share/frames { Frame, Lift, Timber }
import ../../share/joints { Joint, LiftId, Side, TimberId }
import ../../share/score
import ../../share/step_kinds { StepKind }
import ./lamps { full_radius }
import ./papers { Area, Paper }
import ./tags

// A tag has a timber's mark, and is a link to it, so it has to name the barn.
pub type Tagging = untagged | tagged(barn_id: Text)

// The timbers in `flagged` are red, and `chosen` is outlined.
pub view LiftDrawing(
  frame: Frame,
  lift: Lift,
  flagged: [TimberId] = [],
  chosen: TimberId? = none,
  tagging: Tagging = :untagged,
) {
  live has_tags = tagging is :tagged(_)
  live paper = papers.for_lift(frame, lift.id)
  live joints = frame.joints_in(lift.id)
  live lights = lamps.placed(@paper, frame, @joints)
  live area = @paper.area

  // The zoom buttons need room under a drawing that has tags.
  live bottom = @area.bottom + if @has_tags { @area.height() / 10 } else { 0 }

  <svg
    class="drawing"
    class.marked={@has_tags}
    class.heaped={@lights.are_heaped}
    viewBox={Area { ..@area, bottom: @bottom }.view_box()}
    role={if @has_tags { "group" } else { "img" }}
    aria-label="{lift.name}, with {score.fitted_count(@joints)} of {@joints.size} joints fitted"
  >
    if @paper.is_on_the_ground() {
      <line class="sill" x1={@area.left + 4} y1="2" x2={@area.right - 4} y2="2"/>
    }
    for timber in @paper.timbers {
      <g
        class="timber"
        class.done={score.piece_for(frame, timber.id, lift.id).need() is some(:fitted) | none}
        class.borrowed={timber.lift != lift.id}
        class.flagged={flagged.has(timber.id)}
        class.chosen={timber.id == chosen}
        data-mark={timber.mark}
      >
        <Stick timber={timber} paper={@paper} outline={if timber.id == chosen { 8 } else { 2 }}/>
      </g>
    }
    // Where lamps can't be kept apart, those of unfitted joints lie on top.
    for is_fitted in [true, false] {
      for i, joint in @joints key joint.id {
        if (joint.fitted is not none) != is_fitted { continue }
        spot = @lights.spots[i]
        <g transform="translate({spot.x} {spot.y})" data-joint={joint.id}>
          <Lamp joint={joint} radius={@lights.radius} has_halo={@lights.have_halos}/>
        </g>
      }
    }
    if tagging is :tagged(barn) {
      for tag in tags.placed(@paper, @joints, @lights) key tag.timber.id {
        (left, top, width) = (tag.area.left, tag.area.top, tag.area.width())
        <a class="tag" href="/timbers/{tag.timber.id}?barn={barn}" aria-label={tag.timber.title()}>
          <rect x={left} y={top} width={width} height={tag.area.height()} rx="2"/>
          <text x={left + width / 2} y={top + 9}>{tag.timber.mark}</text>
        </a>
      }
    }
  </svg>
}

// The lifts in `raised` are standing, and the rest of the frame is an outline.
pub view BarnDrawing(frame: Frame, raised: [LiftId]) {
  live paper = papers.for_barn(frame)
  live back_to_front = frame.timbers.sorted_by(it => {
    (raised.has(it.lift), it.start.x + it.end.x - 3 * (it.start.y + it.end.y))
  })

  <svg
    class="drawing whole-barn"
    viewBox={@paper.area.view_box()}
    role="img"
    aria-label="The barn, with {raised.size} of its {frame.lifts.size} lifts up"
  >
    for timber in @back_to_front {
      <g class="timber" class.done={raised.has(timber.lift)}>
        <Stick timber={timber} paper={@paper}/>
      </g>
    }
  </svg>
}

view Stick(timber: Timber, paper: Paper, outline: Int = 2) {
  (a, b, thickness) = (paper.spot(timber.start), paper.spot(timber.end), paper.thickness(timber))

  <g class.end-on={a == b}>
    <line class="edge" x1={a.x} y1={a.y} x2={b.x} y2={b.y} stroke-width={thickness + outline}/>
    <line class="face" x1={a.x} y1={a.y} x2={b.x} y2={b.y} stroke-width={thickness}/>
  </g>
}

// ## Lamps
// A lamp's left half is the mortise and its right is the tenon, until a test fit makes them one.

// The last step that's been done to this side, or none if it isn't begun.
fn last_done(joint: Joint, side: Side) -> StepKind? {
  StepKind.all.last_where(kind => joint.has(kind.on(side)))
}

const halo_radius = 13

// A lamp with no room for its halo hides it behind the bulb, where it only shows while lighting up.
view Lamp(joint: Joint, radius: Int, has_halo: Bool) {
  <g transform="scale({F64(radius) / F64(full_radius)})">
    <Bulb
      mortise={last_done(joint, :mortise)}
      tenon={last_done(joint, :tenon)}
      halo={if has_halo { halo_radius } else { full_radius }}
    />
  </g>
}

// It's drawn at full size, and Lamp scales it.
view Bulb(mortise: StepKind?, tenon: StepKind?, halo: Int = halo_radius) {
  r = full_radius

  if mortise == :fitted {
    <circle class="halo" r={halo}/>
    <circle class="bulb fitted" r={r}/>
    <path class="tick" d="M-4 0l3 3l5 -6"/>
  } else {
    <path class="bulb mortise {color_class(mortise)}" d="M0 -{r}a{r} {r} 0 0 0 0 {2 * r}z"/>
    <path class="bulb tenon {color_class(tenon)}" d="M0 -{r}a{r} {r} 0 0 1 0 {2 * r}z"/>
  }
}

fn color_class(done: StepKind?) -> Literal {
  if done is some(kind) { kind.name } else { "blank" }
}

// Each of the legend's pictures has just room for a halo.
const key_box = "-{halo_radius} -{halo_radius} {2 * halo_radius} {2 * halo_radius}"

pub view Legend() {
  <ul class="legend">
    <LampKey done={none}/>
    for kind in StepKind.all { <LampKey done={kind}/> }
    <li>
      <svg viewBox={key_box} class="key" aria-hidden="true">
        <line class="face" x1="-9" y1="9" x2="9" y2="-9" stroke-width="7"/>
      </svg>
      "Holding up the raising"
    </li>
    <li>"Left half: mortise. Right half: tenon."</li>
  </ul>
}

view LampKey(done: StepKind?) {
  <li>
    <svg viewBox={key_box} aria-hidden="true"><Bulb mortise={done} tenon={done}/></svg>
    {done?.title() else "Not begun"}
  </li>
}
