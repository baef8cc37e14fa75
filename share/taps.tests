import ./changes {
  brace_foot, brace_head, finished, north_brace, north_post, small_barn, with_steps,
}

fn steps_of(frame: Frame, timber: TimberId, kind: TapKind, by: Str) -> List<Action> {
  (tap, stamp) = (Tap { timber, kind }, Stamp { by, at: Moment.epoch() })
  offer = tap.offer(frame, by)
  expect tap.entries(frame, offer, stamp) == offer.map(action => Entry { stamp, action })
  offer
}

test "a tap lays out a post's own mortises and its tenon, in its bent and in the bay" {
  post_top = 5
  expect steps_of(small_barn(), north_post, :laid_out, "ann")
    == [0, 3, 5, 30, 32, 36].map(joint => {
      Action.record(joint, :laid_out(if joint == post_top { :tenon } else { :mortise }))
    })
}

test "a tap skips what's done, what isn't ready, and a check of one's own layout" {
  frame = with_steps(small_barn(), [(brace_foot, :laid_out(:tenon))])
  expect steps_of(frame, north_brace, :laid_out, "bo") == [:record(brace_head, :laid_out(:tenon))]
  expect steps_of(frame, north_brace, :checked, "bo") == [:record(brace_foot, :checked(:tenon))]
  expect steps_of(frame, north_brace, :checked, "ann").is_empty()
  expect steps_of(frame, north_brace, :cut, "bo").is_empty()
}

test "a finished timber, or one that isn't in the barn, has nothing to record" (kind: TapKind) {
  expect steps_of(finished([0]), north_post, kind, "cy").is_empty()
  expect steps_of(small_barn(), 31, kind, "cy").is_empty()
}
