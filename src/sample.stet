// The sample barn, and six days of work on it. Its log is made of ordinary actions, which all obey
// the shop's rules.
import ../share/changes { Action, Entry }
import ../share/frames { Frame }
import ../share/joints { Joint, Side, Stamp, TimberId }
import ../share/design

pub const barn_name = "Hollis Farm hay barn"

// Their ids and names. They have no accounts, and the first is their lead.
pub const crew: List<(Text, Text)> = [
  ("sample-ruth", "Ruth Yoder"),
  ("sample-mara", "Mara Lindqvist"),
  ("sample-tomas", "Tomás Reyes"),
  ("sample-eli", "Eli Okafor"),
  ("sample-june", "June Whitlock"),
]

pub fn is_crew(id: Str) -> Bool { id.starts_with("sample-") }

// The times here are minutes of shop time, which runs from 8 to 4 on each day.
const day_count = 6
const minutes_a_day = 8 * 60
const wait_for_check = 150
const wait_for_cut = 330
const wait_for_fit = 420

// When the work on each lift begins. Bent 4 is cut ahead of its turn, so a lead who moves it up
// gains a lift.
const lift_starts = [0, 330, 600, 1250, 2150, 1500, 2620]

data Planned { minute: Int, by: Text, action: Action }

pub fn frame() -> Frame { design.king_post_barn(4, has_doors: true) }

// `midnight` is the start of today, and the work ends on the afternoon before it.
pub fn log(midnight: Moment) -> List<Entry> {
  var current = frame(), entries = List<Entry>()
  for planned in plan_week(current).sorted_by(it => it.minute) {
    if planned.minute >= day_count * minutes_a_day or is_left_undone(current, planned.action) {
      continue
    }

    // This leaves out whatever would have followed the work that's left undone.
    is_lead = planned.by == crew[0].0
    if changes.refusal(current, planned.action, planned.by, is_lead) is not none { continue }

    stamp = Stamp { by: planned.by, at: clock_time(midnight, planned.minute) }
    entry = Entry { stamp, action: planned.action }
    current = changes.after(current, entry)
    entries.push(entry)
  }

  entries
}

fn clock_time(midnight: Moment, minute: Int) -> Moment {
  midnight - 24h * (day_count - minute / minutes_a_day) + 8h + 1m * (minute % minutes_a_day)
}

// Bent 3 is left with a strut to check, a rafter to cut and a pair to fit.
fn is_left_undone(barn: Frame, action: Action) -> Bool {
  :record(id, step) = action else return false
  joint = barn.joints[id]
  match step {
    :laid_out(_) => false
    :checked(side) => barn.timbers[joint.half(side).timber].mark == "3-10"
    :cut(side) => barn.timbers[joint.half(side).timber].mark == "3-09"
    :fitted => joint.joins(marked(barn, "3-03")) and joint.joins(marked(barn, "3-04"))
  }
}

fn plan_week(barn: Frame) -> List<Planned> {
  var plan = barn.lifts.flat_map(lift => plan_joints(barn.joints_in(lift.id), lift_starts[lift.id]))

  // Bent 4's posts are mortised for Bay C before the rest of that bay is begun.
  (bent_4, bay_c) = (barn.timbers[marked(barn, "4-01")].lift, barn.lifts.size - 1)
  plan.append(plan_joints(barn.joints_in(bay_c), lift_starts[bent_4]).filter(planned => {
    planned.action is :record(id, step)
      and step.side() is some(side)
      and barn.timbers[barn.joints[id].half(side).timber].lift == bent_4
  }))

  // One brace is condemned and recut in midweek, and another is lost on the last afternoon.
  (recut, lost, lead) = (marked(barn, "2-08"), marked(barn, "3-05"), crew[0].0)
  plan.push(Planned { minute: 1700, by: lead, action: :condemn(recut, "Shake through the tenon") })
  plan.append(plan_joints(barn.joints_of(recut), 1710))
  plan.push(Planned { minute: 2870, by: lead, action: :condemn(lost, "Cut an inch short") })
  plan
}

// The timbers are begun one after another, and each is checked by the carpenter at the next horses.
fn plan_joints(joints: [Joint], start: Int) -> List<Planned> {
  var timbers = List<TimberId>(), plan = List<Planned>()
  for position, joint in joints {
    var last_begun = 0
    for side in Side.all {
      timber = joint.half(side).timber
      if not timbers.has(timber) { timbers.push(timber) }
      begun = start + 18 * (timbers.find(timber) else never) + 3 * position
      last_begun = max(last_begun, begun)
      plan.extend([
        turn(timber, begun, :record(joint.id, :laid_out(side))),
        turn(timber + 1, begun + wait_for_check, :record(joint.id, :checked(side))),
        turn(timber, begun + wait_for_cut, :record(joint.id, :cut(side))),
      ])
    }

    plan.push(turn(joint.tenon.timber, last_begun + wait_for_fit, :record(joint.id, :fitted)))
  }

  plan
}

fn turn(number: Int, minute: Int, action: Action) -> Planned {
  Planned { minute, by: crew[number % crew.size].0, action }
}

fn marked(barn: Frame, mark: Str) -> TimberId {
  barn.timbers.find_where(timber => timber.mark == mark) else panic("no timber has that mark")
}
