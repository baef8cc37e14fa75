// What a screen showed when someone acted on it, and what it had missed by then. clashes.stet says
// which changes bear on what they did.
part of state

// Tells someone who is too late what they missed.
fn State.refuse_if_late(self, frame: Frame, seen: Version, attempt: Attempt, by: Str) {
  missed = @missed(frame, seen, attempt, by)
  if missed.is_empty() { return }
  message = news(frame, @names_in(Viewer {}, frame, missed), missed)
  fail calls.invalid(message).with_code(clash_code(frame.revision))
}

// The changes that `by` hadn't seen, and that bear on what they want to do, oldest first.
fn State.missed(self, frame: Frame, seen: Version, attempt: Attempt, by: Str) -> List<Entry> {
  claim result == @unseen(frame, seen, attempt, by)
  claim if result.is_empty() {
    every number in seen.revision..frame.revision {
      if @log.row((seen.barn_id, number)) is some(entry) {
        not should_have_seen(frame, entry, attempt, by)
      }
    }
  }

  since = @log_between(Viewer {}, seen.barn_id, seen.revision, frame.revision)
  since.filter(entry => clashes(frame, entry, attempt, by))
}

spec fn State.unseen(self, frame: Frame, seen: Version, attempt: Attempt, by: Str) -> [Entry] {
  range_list(seen.revision, frame.revision)
    .filter_map(number => @log.row((seen.barn_id, number)))
    .filter(entry => should_have_seen(frame, entry, attempt, by))
}

// The steps that a tap's button counted, less any that have been recorded since.
fn State.counted(self, frame: Frame, seen: Version, tap: Tap, by: Str) -> List<Action> {
  claim if frame.is_well_numbered() {
    every id in 0..frame.joints.size {
      every step: Step {
        result.has(:record(id, step)) == @is_counted(frame, seen, tap, by, id, step)
      }
    }
  }

  since = @log_between(Viewer {}, seen.barn_id, seen.revision, frame.revision)
  tap.offer(@as_seen(frame, seen), by).filter(step => not since.any(entry => entry.action == step))
}

// The frame as it was on the screen of someone who had seen this version.
fn State.as_seen(self, frame: Frame, seen: Version) -> Frame {
  claim changes.has_same_design(frame, result)

  if seen.revision == frame.revision { return frame }
  changes.replayed(frame, @log_between(Viewer {}, seen.barn_id, 0, seen.revision))
}

// Whether the tap's button counted this step on that screen, and it hasn't been recorded since.
spec fn State.is_counted(
  self,
  frame: Frame,
  seen: Version,
  tap: Tap,
  by: Str,
  id: JointId,
  step: Step,
) -> Bool {
  @as_seen(frame, seen).joints.get(id) is some(shown)
    and allowed.is_in_tap(tap, shown, step, by)
    and every number in seen.revision..frame.revision {
      @log.row((seen.barn_id, number))?.action != :record(id, step)
    }
}
