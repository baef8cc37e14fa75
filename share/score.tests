import ./changes {
  after, after_all, brace_foot, entry_by, finished, north_brace, north_post, small_barn,
}

test "the score stops at the first lift that isn't ready" {
  expect lifts_up(Frame {}) == 0 and lifts_up(small_barn()) == 0
  expect lifts_up(finished([1, 2])) == 0
  expect lifts_up(finished([0, 2])) == 1 and next_lift(finished([0, 2])) == 1
  expect lifts_up(finished([0, 1, 2])) == 3 and next_lift(finished([0, 1, 2])) is none
}

test "finishing the next lift also frees the ready ones behind it" {
  expect lifts_up_after_next(finished([2])) == 1
  expect lifts_up_after_next(finished([1])) == 2
  expect lifts_up_after_next(finished([0, 2])) == 3
}

test "the score follows the order" {
  frame = after(finished([1]), entry_by("lead", :move_lift(1, 0)))
  expect lifts_up(frame) == 1 and next_lift(frame) == 0
}

test "one missing brace stops the whole raising, and is the only piece to blame" {
  frame = after(finished([0, 1, 2]), entry_by("lead", :condemn(north_brace, "Short")))
  expect lifts_up(frame) == 0
  expect holdups(frame, 0).map(it => (it.timber.id, it.need(), it.steps.size))
    == [(north_brace, Need.layout, 2)]
  expect frame.timbers.count(timber => is_cut(frame, timber.id)) == 30
}

test "both halves of a cut pair hold up the lift, after a piece that's further behind" {
  south_brace = 7
  frame = after_all(finished([0]), [
    entry_by("ann", :take_back(brace_foot, :fitted)),
    entry_by("lead", :condemn(south_brace, "Short")),
  ])
  expect holdups(frame, 0).map(it => it.timber.id) == [south_brace, north_post, north_brace]
}

test "a bent's post holds up the bay whose mortises it lacks" {
  expect holdups(finished([0, 1]), 0).is_empty()
  expect holdups(finished([0, 1]), 2).any(it => it.timber.id == north_post and it.steps.size == 3)
}

test "two fitted bents don't go up while their posts lack the bay's mortises" {
  expect lifts_up(finished([0, 1])) == 0
}
