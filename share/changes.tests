import ./design { king_post_barn }
import ./joints { all_steps }

// Bent 1 has timbers 0 to 9 and joints 0 to 14, Bent 2 has timbers 10 to 19 and joints 15 to 29,
// and Bay A has the rest.
pub fn small_barn() -> Frame { king_post_barn(2, has_doors: false) }

// In Bent 1, the north brace's tenons go into the north post at its foot, and the tie beam at its
// head.
pub const north_post = 0
pub const tie_beam = 2
pub const north_brace = 4
pub const brace_foot = 3
pub const brace_head = 4

// Bay A's north plate has a tenon into that post at its west end.
pub const north_plate = 20
pub const plate_west = 30

pub fn entry_by(by: Str, action: Action) -> Entry {
  Entry { stamp: Stamp { by, at: Moment.epoch() }, action }
}

// The steps still to do before a lift can go up.
pub fn steps_to_finish(frame: Frame, lift: LiftId) -> List<(JointId, Step)> {
  frame.joints.flat_map(joint => {
    own_sides = Side.all.filter(side => frame.timbers[joint.half(side).timber].lift == lift)
    all_steps
      .filter(step => joint.lift == lift or own_sides.any(side => step.side() == side))
      .filter(step => not joint.has(step))
      .map(step => (joint.id, step))
  })
}

// Bo does the checks, and Ann everything else.
pub fn with_steps(take frame: Frame, steps: [(JointId, Step)]) -> Frame {
  after_all(frame, steps.map(((joint, step)) => {
    entry_by(if step is :checked(_) { "bo" } else { "ann" }, :record(joint, step))
  }))
}

// The small barn, with these lifts ready to go up.
pub fn finished(lifts: [LiftId]) -> Frame {
  var frame = small_barn()
  for lift in lifts { frame = with_steps(frame, steps_to_finish(frame, lift)) }
  frame
}

test "condemning a post clears its joints in the bent and the bay, and no neighbor's cut" {
  frame = after(finished([0, 1, 2]), entry_by("lead", :condemn(north_post, "Split")))
  expect frame.joints.filter(joint => joint.fitted is none).map(joint => joint.id)
    == [0, 3, 5, 30, 32, 36]
  uncut = frame.joints.flat_map(joint => [joint.mortise, joint.tenon]).filter(it => it.cut is none)
  expect uncut == List.filled(6, Half { timber: north_post })
  expect frame.timbers.filter(it => it.holder is none).map(it => it.id) == [north_post]
}

test "laying out picks up a timber that nobody has, and checking doesn't" {
  var frame = after(small_barn(), entry_by("ann", :record(brace_foot, :laid_out(:tenon))))
  frame = after(frame, entry_by("bo", :record(brace_head, :laid_out(:tenon))))
  expect frame.timbers[north_brace].holder == "ann" and frame.timbers[north_post].holder is none
  frame = after(frame, entry_by("ann", :hand(north_brace, none)))
  frame = after(frame, entry_by("bo", :record(brace_foot, :checked(:tenon))))
  expect frame.timbers[north_brace].holder is none
}

test "a carpenter takes back their own work, and a lead anyone's" {
  (frame, undo) = (finished([0]), Action.take_back(brace_foot, :fitted))
  expect refusal(frame, undo, "ann", is_lead: false) is none
  expect refusal(frame, undo, "bo", is_lead: false) == :not_yours
  expect refusal(frame, undo, "bo", is_lead: true) is none
}

test "a carpenter takes a timber over or puts their own down, but can't move it for another" {
  frame = finished([0])
  expect refusal(frame, :hand(tie_beam, "bo"), "bo", is_lead: false) is none
  expect refusal(frame, :hand(tie_beam, none), "ann", is_lead: false) is none
  expect refusal(frame, :hand(tie_beam, none), "bo", is_lead: false) == :only_lead
  expect refusal(frame, :hand(tie_beam, "bo"), "ann", is_lead: false) == :only_lead
  expect refusal(frame, :hand(tie_beam, "ann"), "ann", is_lead: true) == :already_there
}

test "bents can swap places, but no bay goes before its bents" {
  expect after(small_barn(), entry_by("lead", :move_lift(0, 1))).order == [1, 0, 2]
  expect refusal(small_barn(), :move_lift(0, 1), "lead", is_lead: true) is none
  expect refusal(small_barn(), :move_lift(2, 1), "lead", is_lead: true) == :would_not_stand
  expect refusal(small_barn(), :move_lift(0, 2), "lead", is_lead: true) == :would_not_stand
}

test "a moved lift lands where it was put, and the others close up" {
  barn = king_post_barn(4, has_doors: false)
  expect after(barn, entry_by("lead", :move_lift(5, 1))).order == [0, 5, 1, 2, 3, 4, 6]
  expect after(barn, entry_by("lead", :move_lift(2, 6))).order == [0, 1, 3, 4, 5, 6, 2]
}

test "no action with any numbers in it can crash the server" (action: Action, is_lead: Bool) {
  if refusal(small_barn(), action, "ann", is_lead) is none {
    expect after(small_barn(), entry_by("ann", action)).revision == 1
  }
}
