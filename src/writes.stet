// Every change to the barn's tables. Each begins by testing the caller's role.
part of state

// Puts a new barn on the board. Only the sample comes with a log.
pub fn State.add_barn(
  edit self,
  edit tx: saved_state.Tx,
  barn: Barn,
  frame: Frame,
  log: [Entry] = [],
) {
  check_may_lead(tx.role)
  id = tx.new_id()
  spec earlier = @log
  for number, entry in log {
    invariant every key: (Text, Int) {
      identical(@log.row(key), earlier.row(key)) or (key.0 == id and 0 <= key.1 < number)
    }

    invariant every done in 0..number { identical(@log.row((id, done)), some(log[done])) }

    if not sample.is_crew(entry.stamp.by) { panic("only the sample's crew has made-up work") }
    @log.insert((id, number), entry)
  }

  @barns.insert(id, barn)
  worked = changes.replayed(frame, log)
  proof changes.a_replay_depends_only_on_the_design(frame, worked)
  @frames.insert(id, worked)
  @current_barn = id
}

pub fn State.update_barn(edit self, tx: saved_state.Tx, id: Str, change: calls.Edit<Barn>) -> Barn {
  check_may_lead(tx.role)
  barn = change.over(@barns.get(id) else fail calls.not_found())
  @barns.put(id, barn)
  barn
}

pub fn State.put_on_board(edit self, tx: saved_state.Tx, id: Str) {
  check_may_lead(tx.role)
  if not @barns.has(id) { fail calls.not_found() }
  @current_barn = id
}

// Makes one change to a saved frame. The only other way to change one is `record_all`.
pub fn State.act(edit self, tx: saved_state.Tx, seen: Version, action: Action) {
  // What's logged is what was asked for.
  claim if succeeds {
    (old @frames).row(seen.barn_id) is some(was)
      and @log.row((seen.barn_id, was.revision))?.action == action
  }

  // A refusal saves nothing.
  claim if fails { identical(self, old self) }

  spec is_at_work = may_work(tx.role) and old @current_barn == seen.barn_id
  spec saved = (old @frames).row(seen.barn_id)

  // Allowed work is accepted, unless the caller has missed something that bears on it.
  claim if saved is some(was) {
    knows_enough = seen.revision <= was.revision
      and (old self).unseen(was, seen, :single(action), tx.user_id).is_empty()
    succeeds == (is_at_work and may_do(tx, was, action) and knows_enough)
  }

  // So it's always accepted from an up-to-date screen.
  claim if is_at_work and saved is some(was) and seen.revision == was.revision {
    succeeds == may_do(tx, was, action)
  }

  // Nobody changes a joint without having seen what others have done to it.
  claim if saved is some(was) and action is :record(joint, _) | :take_back(joint, _) {
    every number in seen.revision..was.revision {
      if (old @log).row((seen.barn_id, number)) is some(first) and first.stamp.by != tx.user_id {
        if first.action is :record(id, _) | :take_back(id, _) and id == joint { fails }
      }
    }
  }

  // And they're told what it was.
  claim if is_at_work and saved is some(was) {
    if (old self).missed(was, seen, :single(action), tx.user_id) returns entries
        and not entries.is_empty() {
      fails error
        and error.code == clash_code(was.revision)
        and error.message == news(was, (old self).names_in(Viewer {}, was, entries), entries)
    }
  }

  frame = @frame_to_change(tx, seen)
  @refuse_if_late(frame, seen, :single(action), tx.user_id)
  if changes.refusal(frame, action, tx.user_id, may_lead(tx.role)) is some(refusal) {
    fail calls.forbidden(refusal.message)
  }

  if action is :hand(_, some(taker)) and not can_hold_timbers(tx, taker) {
    fail calls.invalid("Only a carpenter can be handed a timber.")
  }

  entry = Entry { stamp: Stamp { by: tx.user_id, at: tx.now }, action }
  @log.insert((seen.barn_id, frame.revision), entry)
  @frames.put(seen.barn_id, changes.after(frame, entry))
}

// Records all of a tap's steps or none of them, and gives what it recorded.
pub fn State.record_all(edit self, tx: saved_state.Tx, seen: Version, tap: Tap) -> Receipt {
  claim if fails { identical(self, old self) }

  spec is_at_work = may_work(tx.role) and old @current_barn == seen.barn_id
  spec saved = (old @frames).row(seen.barn_id)
  spec stamp = Stamp { by: tx.user_id, at: tx.now }

  // Each step that its button counted, and that's still to do, is recorded in the caller's name.
  // No other changes.
  claim if succeeds and saved is some(was) and was.is_well_numbered() {
    @frames.row(seen.barn_id) is some(now) and every id, joint in was.joints {
      every step: Step {
        now.joints[id].stamp(step)
          == if allowed.is_in_tap(tap, joint, step, tx.user_id)
              and (old self).is_counted(was, seen, tap, tx.user_id, id, step) {
                some(stamp)
              } else {
                joint.stamp(step)
              }
      }
    }
  }

  // The log gains each of those steps once, and the caller is told which they were.
  claim if succeeds and saved is some(was) {
    entries = result.entries
    changes.are_separate_steps(was, entries)
      and @frames.row(seen.barn_id) is some(now)
      and now.revision == was.revision + entries.size
      and now.revision == result.revision
      and changes.after_allowed(was, entries, may_lead(tx.role)) == now
      and every number in was.revision..now.revision {
        identical(@log.row((seen.barn_id, number)), some(entries[number - was.revision]))
      }
  }

  claim @frames.differs_only_at(old @frames, seen.barn_id)

  // It's accepted just when there's something to record, and nothing has been missed.
  spec knows_enough = saved is some(was)
    and seen.revision <= was.revision
    and (old self).unseen(was, seen, :tap(tap), tx.user_id).is_empty()
  claim if succeeds {
    is_at_work and knows_enough and not result.entries.is_empty()
  }

  claim if is_at_work and knows_enough and saved is some(was) and was.is_well_numbered() {
    every id, joint in was.joints {
      if tap.step_at(joint, tx.user_id) is some(step) {
        if seen.revision == was.revision
            or (old self).is_counted(was, seen, tap, tx.user_id, id, step) {
          succeeds
        }
      }
    }
  }

  // Nobody changes a joint without having seen what others have done to it.
  claim if succeeds and saved is some(was) and @frames.row(seen.barn_id) is some(now) {
    every number in seen.revision..was.revision {
      if (old @log).row((seen.barn_id, number)) is some(first) and first.stamp.by != tx.user_id {
        if first.action is :record(id, _) | :take_back(id, _) and id < was.joints.size {
          every step: Step { now.joints[id].stamp(step) == was.joints[id].stamp(step) }
        }
      }
    }
  }

  // And they're told what it was.
  claim if is_at_work and saved is some(was) {
    if (old self).missed(was, seen, :tap(tap), tx.user_id) returns entries
        and not entries.is_empty() {
      fails error
        and error.code == clash_code(was.revision)
        and error.message == news(was, (old self).names_in(Viewer {}, was, entries), entries)
    }
  }

  frame = @frame_to_change(tx, seen)
  @refuse_if_late(frame, seen, :tap(tap), tx.user_id)
  counted = @counted(frame, seen, tap, tx.user_id)
  entries = tap.entries(frame, counted, Stamp { by: tx.user_id, at: tx.now })
  if entries.is_empty() { fail calls.forbidden(why_nothing(frame, tap, tx.user_id)) }

  for i, entry in entries { @log.insert((seen.barn_id, frame.revision + i), entry) }

  prove every number in frame.revision..frame.revision + entries.size {
    identical(@log.row((seen.barn_id, number)), some(entries[number - frame.revision]))
  }

  revision = frame.revision + entries.size
  worked = changes.after_allowed(frame, entries, may_lead(tx.role))
  @frames.put(seen.barn_id, worked else panic("a tap's steps are allowed"))
  Receipt { entries, revision }
}

fn why_nothing(frame: Frame, tap: Tap, by: Str) -> Text {
  if tap.offer(frame, by).is_empty() {
    "There's nothing for you to mark {tap.kind.records.done}, so nothing was saved."
  } else {
    "None of the steps that your button counted is left, so nothing was saved."
  }
}

// The frame that's on the board, if the caller may work on it and was looking at it.
fn State.frame_to_change(self, tx: saved_state.Tx, seen: Version) -> Frame {
  check_may_work(tx.role)
  if @current_barn != seen.barn_id {
    fail calls.invalid("A different barn is on the board now, so nothing was saved.")
  }

  frame = @frames.get(seen.barn_id) else panic("every barn has a frame")

  // This can happen after the server has been restored from a backup.
  if seen.revision > frame.revision {
    fail calls.invalid("Your screen was ahead of the server. Look again, and then try again.")
  }

  frame
}

spec fn may_do(tx: saved_state.Tx, frame: Frame, action: Action) -> Bool {
  allowed.is_allowed(frame, action, tx.user_id, may_lead(tx.role))
    and if action is :hand(_, some(taker)) {
      tx.members.get(taker) is some(it) and may_work(it.role) and not it.disabled
    }
}
