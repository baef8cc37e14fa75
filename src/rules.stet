// The rules that every change has to follow, whichever mutation makes it. If one is broken, nothing
// is saved. state.tests breaks each of them on purpose.
part of state

pub State is saved_state.Stored {
  keeps_members = true
  keeps_jobs = true
  staff_role = Role.lead.rank()  // The lowest rank for an export that takes `Staff`.

  fn rules(before: State, after: State, edit tx: saved_state.Tx) {
    State { names, senders, barns, frames, log, current_barn } = after
    is_lead = tx.role >= Role.lead.rank()

    only_own_name = names.all_changes(before.names, (member_id, _, _) => member_id == tx.user_id)
    kept_names = tx.keeps_rule("only a lead can set someone else's name", only_own_name or is_lead)
    proved require kept_names

    is_distinct = names.all_changes(before.names, (member_id, old_name, new_name) => {
      name = new_name else return true

      // Refusing a newcomer's name would tell a stranger who is in the crew.
      is_joining = old_name is none and member_id == tx.user_id and tx.role == Role.waiting.rank()
      not naming.is_barred(name)
        and (is_joining or not naming.is_taken(names, tx.members, name, member_id))
    })

    kept_distinct = tx.keeps_rule("nobody takes a name that someone else has", is_distinct)
    proved require kept_distinct

    are_told_apart = tx.members.new_roles().all(given => {
      // Whoever went back to waiting would give up their name, though their work still has it.
      given.role > Role.waiting.rank()
        and names.get(given.id) is some(name)
        and not naming.is_taken(names, tx.members, name, given.id)
    })

    // This is guarded and not proved, since a proof doesn't know which roles a change has set.
    tx.guard_rule("nobody is let in under someone else's name", are_told_apart)

    is_sender = senders.all_changes(before.senders, (_, _, sender) => {
      sender is none or (is_lead and sender == tx.user_id)
    })

    kept_sender = tx.keeps_rule("an invitation belongs to the lead who sends it", is_sender)
    proved require kept_sender

    // This reads every row, since it's an account that changes. There's one for each open link.
    senders_lead = senders.all().values().all(sender => {
      tx.members.get(sender) is some(it) and it.role >= Role.lead.rank() and not it.disabled
    })

    tx.guard_rule("no invitation outlasts its sender's time as a lead", senders_lead)

    same_barns = current_barn == before.current_barn
      and barns.all_changes(before.barns, (_, _, _) => false)
      and frames.all_changes(before.frames, (_, old_frame, _) => old_frame is not none)
    kept_barns = tx.keeps_rule("only a lead sets out or changes a barn", is_lead or same_barns)
    proved require kept_barns

    kept_log = tx.keeps_rule("the log is never rewritten", log.all_old_rows(before.log, _ => false))
    proved require kept_log

    is_signed = log.all_new_values(
      before.log,
      entry => entry.stamp,
      stamp => {
        is_own = stamp.by == tx.user_id and stamp.at == tx.now
        (tx.role >= Role.carpenter.rank() and is_own) or (is_lead and sample.is_crew(stamp.by))
      },
    )
    kept_signed = tx.keeps_rule("work is logged by a carpenter, in their own name", is_signed)
    proved require kept_signed

    // This makes all that's claimed of `refusal` and `after` true of every saved frame.
    follows_log = frames.all_changes(before.frames, (id, old_frame, new_frame) => {
      was = old_frame else return true
      now = new_frame else return false
      entries = after.entries_between(id, was.revision, now.revision) else return false
      entries.all(entry => entry.stamp.by == tx.user_id)
        and changes.after_allowed(was, entries, is_lead) == now
    })

    kept_follows = tx.keeps_rule("a frame changes only by logged, allowed actions", follows_log)
    proved require kept_follows

    starts_from_log = frames.all_changes(before.frames, (id, old_frame, new_frame) => {
      (none, some(frame)) = (old_frame, new_frame) else return true
      entries = after.entries_between(id, 0, frame.revision) else return false
      frame == changes.replayed(frame, entries)
    })

    kept_start = tx.keeps_rule("a new frame has no work but what's in its log", starts_from_log)
    proved require kept_start

    is_made = log.all_changes(before.log, ((id, number), _, _) => {
      frames.read(id, frame => 0 <= number < frame.revision) == true
    })

    kept_is_made = tx.keeps_rule("nothing is logged that wasn't done", is_made)
    proved require kept_is_made
  }

  // Unlike `rules`, this is also tested on the rows that another release saved.
  fn invariants(before: State, after: State, edit checks: saved_state.Checks) {
    are_sound = after.frames.all_changes(before.frames, (_, _, frame) => frame?.is_sound() != false)
    checks.guard_rule("a frame raises each lift once, after those that it hangs on", are_sound)
  }
}
