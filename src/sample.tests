import ../share/joints { Half }
import ../share/score
import ../share/step_kinds { StepKind }

const midnight = Moment.epoch() + 240h
const bent_4 = 5
const bay_c = 6

test "the sample stops at Bent 3, which has every kind of work left" {
  barn = changes.after_all(frame(), log(midnight))
  expect barn.order.map(lift => score.is_ready(barn, lift))
    == [true, true, true, false, false, true, false]
  expect score.holdups(barn, 3).map(it => (it.timber.mark, it.need() else never)) == [
    ("3-04", StepKind.laid_out),
    ("3-05", StepKind.laid_out),
    ("3-02", StepKind.checked),
    ("3-10", StepKind.checked),
    ("3-01", StepKind.cut),
    ("3-09", StepKind.cut),
    ("3-03", StepKind.fitted),
  ]
}

test "in Bay C, only Bent 4's mortises are cut" {
  bay = changes.after_all(frame(), log(midnight)).joints_in(bay_c)

  // How many steps each joint's mortise has had, and then its tenon.
  progress = bay.map(joint => "{step_count(joint.mortise)}{step_count(joint.tenon)}")
  expect progress.join(" ") == "22 32 22 22 32 22 22 31 11 31 11 11 31 11 11 31 00 30 00 00 30 00"
}

fn step_count(half: Half) -> Int {
  [half.laid_out, half.checked, half.cut].count(stamp => stamp is not none)
}

test "moving Bent 4 up gains a lift, but not in a sample that was saved without those cuts" {
  move = changes.entry_by("lead", :move_lift(bent_4, 3))
  expect score.lifts_up(changes.after_all(frame(), log(midnight) + [move])) == 4

  barn = frame()
  uncut = log(midnight).filter(entry => {
    not (entry.action is :record(id, :cut(_)) and barn.joints[id].lift == bay_c)
  })

  saved = changes.after_all(barn, uncut + [move])
  expect score.lifts_up(saved) == 3
  expect score.holdups(saved, bent_4).map(it => it.timber.mark).sorted() == ["4-01", "4-02", "4-04"]
}

test "the sample's work is in order, over the six days before today" {
  times = log(midnight).map(entry => entry.stamp.at)
  expect times == times.sorted()
  expect times.all(at => midnight - 144h < at < midnight)
}
