import ../share/score { Need }

const midnight = Moment.epoch() + 240h

test "the sample stops at Bent 3, which has every kind of work left" {
  barn = changes.after_all(frame(), log(midnight))
  expect barn.order.map(lift => score.is_ready(barn, lift))
    == [true, true, true, false, false, false, false]
  expect score.holdups(barn, 3).map(it => (it.timber.mark, it.need())) == [
    ("3-04", Need.layout),
    ("3-05", Need.layout),
    ("3-02", Need.checking),
    ("3-10", Need.checking),
    ("3-01", Need.cutting),
    ("3-09", Need.cutting),
    ("3-03", Need.fitting),
  ]
}

test "the sample's work is in order, over the six days before today" {
  times = log(midnight).map(entry => entry.stamp.at)
  expect times == times.sorted()
  expect times.all(at => midnight - 144h < at < midnight)
}
