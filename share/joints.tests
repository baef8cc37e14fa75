fn signed(by: Str) -> Stamp { Stamp { by, at: Moment.epoch() } }

// Bo has done the checks among the first `count` steps, and Ann the rest.
fn joint_after(count: Int) -> Joint {
  at = Point { x: 0, y: 0, z: 0 }
  var joint = Joint { id: 0, lift: 0, at, mortise: Half { timber: 0 }, tenon: Half { timber: 1 } }
  for step in all_steps[..count] {
    joint = joint.with_stamp(step, signed(if step is :checked(_) { "bo" } else { "ann" }))
  }

  joint
}

test "nobody checks their own layout" {
  check_step = Step.checked(each(Side.mortise, Side.tenon))
  expect joint_after(2).record_refusal(check_step, "ann") == :own_layout
  expect joint_after(2).record_refusal(check_step, "bo") is none
}

test "each step waits for the one before it, on its own side" {
  expect joint_after(1).record_refusal(:checked(:tenon), "bo") == :not_laid_out
  expect joint_after(3).record_refusal(:cut(:tenon), "ann") == :not_checked
  expect joint_after(3).record_refusal(:cut(:mortise), "ann") is none
  expect joint_after(5).record_refusal(:fitted, "ann") == :not_cut
  expect joint_after(6).record_refusal(:fitted, "ann") is none
}

test "a step can be taken back only while nothing rests on it" {
  expect joint_after(0).take_back_refusal(:laid_out(:mortise)) == :not_recorded
  expect all_steps.filter(step => joint_after(7).take_back_refusal(step) is none) == [Step.fitted]
  expect all_steps.filter(step => joint_after(3).take_back_refusal(step) is none)
    == [Step.laid_out(:tenon), Step.checked(:mortise)]
}

test "a fresh stick clears its own half and the fit" {
  joint = joint_after(7).without_work_on(1)
  expect all_steps.filter(step => joint.has(step))
    == [Step.laid_out(:mortise), Step.checked(:mortise), Step.cut(:mortise)]
}
