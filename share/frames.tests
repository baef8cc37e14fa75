import ./changes { plate_west, small_barn }
import ./joints { Half }

fn is_sound_after(damage: fn(edit Frame)) -> Bool {
  var frame = small_barn()
  damage(edit frame)
  frame.is_sound()
}

test "of all the orders of up to four lifts, the small barn has two" {
  var orders: List<List<LiftId>> = [[]]
  for size in 0..4 {
    for start in orders.filter(order => order.size == size) {
      for id in 0..4 { orders.push(start + [id]) }
    }
  }

  expect orders.filter(order => is_sound_after(frame => { frame.order = order }))
    == [[0, 1, 2], [1, 0, 2]]
}

test "a frame isn't sound if its numbers don't agree" {
  expect not is_sound_after(frame => frame.lifts.swap(0, 1))
  expect not is_sound_after(frame => frame.timbers.swap(0, 1))
  expect not is_sound_after(frame => frame.joints.swap(0, 1))
  expect not is_sound_after(frame => { frame.joints[0].lift = 3 })
  expect not is_sound_after(frame => { frame.joints[0].tenon = Half { timber: 31 } })
  expect not is_sound_after(frame => { frame.joints[0].tenon = frame.joints[0].mortise })
}

test "a frame isn't sound if a joint could come before one of its timbers" {
  expect not is_sound_after(frame => { frame.lifts[2].hangs_on = [each(0, 1)] })
  expect not is_sound_after(frame => { frame.joints[plate_west].lift = 0 })
}
