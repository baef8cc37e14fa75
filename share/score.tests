import ./changes {
  after, after_all, brace_foot, entry_by, finished, north_brace, north_post, small_barn,
  steps_to_finish, with_steps,
}
import ./design { king_post_barn }
import ./joints { all_steps }

// Both bents' own joints are fitted, and Bay A's are untouched.
fn fitted_bents() -> Frame {
  joints = small_barn().joints.filter(joint => joint.lift < 2)
  with_steps(small_barn(), joints.flat_map(joint => all_steps.map(step => (joint.id, step))))
}

test "the score stops at the first lift that isn't ready" {
  expect lifts_up(Frame {}) == 0 and lifts_up(small_barn()) == 0
  expect lifts_up(finished([1, 2])) == 0
  expect lifts_up(finished([0, 2])) == 1 and next_lift(finished([0, 2])) == 1
  expect lifts_up(finished([0, 1, 2])) == 3 and next_lift(finished([0, 1, 2])) is none
}

test "finishing the next lift also frees the ready ones behind it" {
  expect lifts_up_after_next(finished([2])) == 1
  expect lifts_up_after_next(finished([1])) == 2
  expect lifts_up_after_next(finished([0, 2])) == 3
}

test "the score follows the order" {
  frame = after(finished([1]), entry_by("lead", :move_lift(1, 0)))
  expect lifts_up(frame) == 1 and next_lift(frame) == 0
}

test "one missing brace stops the whole raising, and is the only piece to blame" {
  frame = after(finished([0, 1, 2]), entry_by("lead", :condemn(north_brace, "Short")))
  expect lifts_up(frame) == 0
  expect holdups(frame, 0).map(it => (it.timber.id, it.need(), it.steps.size))
    == [(north_brace, some(StepKind.laid_out), 2)]
  expect frame.timbers.count(timber => is_cut(frame, timber.id)) == 30
}

test "both halves of a cut pair hold up the lift, after a piece that's further behind" {
  south_brace = 7
  frame = after_all(finished([0]), [
    entry_by("ann", :take_back(brace_foot, :fitted)),
    entry_by("lead", :condemn(south_brace, "Short")),
  ])
  expect holdups(frame, 0).map(it => it.timber.id) == [south_brace, north_post, north_brace]
}

test "a post holds up both its bent and the bay whose mortises it lacks, until they're cut" {
  lift = each(0, 2)
  expect holdups(fitted_bents(), lift).any(it => it.timber.id == north_post and it.steps.size == 3)
  expect not holds_up(fitted_bents(), north_post, 1)
  expect holdups(finished([0, 1]), 0).is_empty() and not holds_up(finished([0, 1]), north_post, 2)
}

test "two fitted bents don't go up while their posts lack the bay's mortises" {
  expect lifts_up(fitted_bents()) == 0
}

// In a barn of three bents.
type SomeLift = Int where 0 <= it < 5
type SomeTimber = Int where 0 <= it < 52
type Event = finish(SomeLift) | move(SomeLift, SomeLift) | condemn(SomeTimber)
type Events = List<Event> where it.size <= 12

test "doing just what the holdups ask gives the score that was promised" (events: Events) {
  var frame = king_post_barn(3, has_doors: false)
  for event in events {
    match event {
      :finish(lift) => frame = with_steps(frame, steps_to_finish(frame, lift))
      :condemn(timber) => frame = after(frame, entry_by("lead", :condemn(timber, "Rot")))
      :move(lift, place) => if changes.move_refusal(frame, lift, place) is none {
        frame = after(frame, entry_by("lead", :move_lift(lift, place)))
      }
    }
  }

  while next_lift(frame) is some(lift) {
    promised = lifts_up_after_next(frame)
    last_revision = frame.revision + steps_to_finish(frame, lift).size
    while holdups(frame, lift).first() is some(first) {
      step = first.steps[0]
      joint = frame.joints.find_where(it => {
        it.side_of(first.timber.id) is some(side)
          and next_step(it, side) == step
          and (it.lift == lift or step is not :fitted)
      })

      frame = with_steps(frame, [(joint else never, step)])
    }

    expect lifts_up(frame) == promised and frame.revision == last_revision
  }
}
