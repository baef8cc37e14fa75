// These tests break each rule in rules.stet on purpose. The mutations never do, so nothing else
// would notice if a rule were weakened or removed.
import ../share/changes { brace_foot, entry_by, north_brace, small_barn }

// Whether the rules let someone make this edit to a barn in which Ann has laid out one tenon.
fn is_allowed(user_id: Str, role: Role, make_edit: fn(edit State)) -> Bool {
  var before = State { current_barn: "barn" }
  before.names.insert("bo", "Bo")
  before.names.insert("cy", "Cy")
  before.barns.insert("barn", Barn { name: "Barn", crane_day: none })
  before.frames.insert("barn", small_barn())
  force(edit before, "ann", :record(brace_foot, :laid_out(:tenon)))

  var after = copy before, tx = saved_state.fake_tx(user_id, Moment.epoch(), role.rank())
  make_edit(edit after)
  saved_state.run_rules(before, after, edit tx)
  tx.broken_rule is none
}

// Makes and logs a change, without asking whether it's allowed.
fn force(edit db: State, by: Str, action: Action) {
  frame = db.frames.get("barn") else never
  db.log.insert(("barn", frame.revision), entry_by(by, action))
  db.frames.put("barn", changes.after(frame, entry_by(by, action)))
}

const checking = Action.record(brace_foot, :checked(:tenon))

test "only a lead can set someone else's name" {
  expect is_allowed("ann", :waiting, db => db.names.put("ann", "Ann"))
  expect not is_allowed("bo", :carpenter, db => db.names.put("ann", "Ann"))
  expect is_allowed("bo", :lead, db => db.names.put("ann", "Ann"))
}

test "nobody takes a name that someone else has" {
  expect is_allowed("bo", :carpenter, db => db.names.put("bo", "Bo B."))
  expect not is_allowed("bo", :carpenter, db => db.names.put("bo", each("cy", "Ruth Yoder")))
  expect not is_allowed("bo", :lead, db => db.names.put("invited", "Cy"))
  expect is_allowed("newcomer", :waiting, db => db.names.put("newcomer", "Cy"))
  expect not is_allowed("second lead", :lead, db => db.names.put("second lead", "Cy"))
  expect not is_allowed("newcomer", :waiting, db => db.names.put("newcomer", "Ruth Yoder"))
}

test "only a lead sets out or changes a barn" {
  role = each(Role.carpenter, Role.lead)
  expect is_allowed("bo", role, db => db.frames.insert("new", small_barn())) == (role is :lead)
  expect is_allowed("bo", role, db => db.barns.remove("barn")) == (role is :lead)
  expect is_allowed("bo", role, db => { db.current_barn = none }) == (role is :lead)
}

test "the log is never rewritten" {
  expect not is_allowed("bo", :lead, db => db.log.remove(("barn", 0)))
  expect not is_allowed("bo", :lead, db => db.log.put(("barn", 0), entry_by("bo", checking)))
}

test "work is logged by a carpenter, in their own name" {
  expect is_allowed("bo", :carpenter, db => force(edit db, "bo", checking))
  expect not is_allowed("bo", :viewer, db => force(edit db, "bo", checking))
  expect not is_allowed("ann", :lead, db => force(edit db, each("bo", "sample-eli"), checking))
}

test "only the sample's crew can have work in a new barn" {
  by = each("ann", "sample-eli")
  entry = entry_by(by, :record(brace_foot, :laid_out(:tenon)))
  is_saved = is_allowed("bo", :lead, db => {
    db.log.insert(("new", 0), entry)
    db.frames.insert("new", changes.after(small_barn(), entry))
  })

  expect is_saved == (by == "sample-eli")
}

test "a frame changes only by logged, allowed actions" {
  condemning = Action.condemn(north_brace, "Short")
  expect is_allowed("bo", :lead, db => force(edit db, "bo", condemning))
  expect not is_allowed("bo", :carpenter, db => force(edit db, "bo", condemning))
  expect not is_allowed("bo", :lead, db => db.frames.put("barn", small_barn()))
  expect not is_allowed("bo", :lead, db => db.frames.remove("barn"))
  expect not is_allowed("bo", :lead, db => {
    force(edit db, "bo", checking)
    _ = db.frames.update("barn", frame => frame.order.reverse())
  })
}

test "each of several actions in one change has to be allowed in its turn, and logged" {
  (cutting, condemning) =
    (Action.record(brace_foot, :cut(:tenon)), Action.condemn(north_brace, "Short"))
  actions: List<Action> =
    each([checking, cutting], [condemning, Action.hand(north_brace, "bo")], [checking, condemning])
  expect is_allowed("bo", :carpenter, db => {
    for action in actions { force(edit db, "bo", action) }
  }) == (actions == [checking, cutting])

  expect not is_allowed("bo", :carpenter, db => {
    for action in [checking, cutting] { force(edit db, "bo", action) }
    db.log.remove(("barn", each(1, 2)))
  })
}

test "a new frame has no work but what's in its log" {
  expect not is_allowed("bo", :lead, db => db.frames.insert("new", changes.finished([0])))

  logged = entry_by("sample-eli", :record(brace_foot, :laid_out(:tenon)))
  other = entry_by("sample-eli", :record(brace_foot, :laid_out(:mortise)))
  made: List<Entry> = each([], [logged], [other], [logged, other])
  is_saved = is_allowed("bo", :lead, db => {
    db.log.insert(("new", 0), logged)
    db.frames.insert("new", changes.after_all(small_barn(), made))
  })

  expect is_saved == (made == [logged])
}

test "nothing is logged that wasn't done" {
  key: (Text, Int) = each(("barn", 1), ("barn", -1), ("no such barn", 0))
  expect not is_allowed("bo", :lead, db => db.log.insert(key, entry_by("bo", checking)))
}

test "a frame raises each lift once, after those that it hangs on" {
  // No other rule looks at the moves in a new barn's log.
  lift = each(1, 2)
  entry = entry_by("sample-ruth", :move_lift(lift, 0))
  is_saved = is_allowed("bo", :lead, db => {
    db.log.insert(("new", 0), entry)
    db.frames.insert("new", changes.after(small_barn(), entry))
  })

  expect is_saved == small_barn().lifts[lift].hangs_on.is_empty()
}

test "nobody is let in under someone else's name" {
  (name, role) = (each("Ann", "Dee"), each(Role.waiting, Role.viewer))
  var db = State {}, tx = saved_state.fake_tx("ann", Moment.epoch(), Role.lead.rank())
  newcomer = members.add_account(edit tx, "dee", members.no_password(), database)
  db.names.insert("ann", "Ann")
  db.names.insert(newcomer.id, name)
  members.set_role(edit tx, newcomer.id, role.rank(), members.allowed_by_app(), database)
  saved_state.run_rules(db, db, edit tx)
  expect (tx.broken_rule is none) == (name == "Dee" and role is :viewer)
}

// The rule that's broken if a lead saves an invitation as Cy's, and Cy's account ends up like this.
fn broken_by_inviting(is_cy: Bool, role: Role, is_disabled: Bool) -> Text? {
  var db = State {}, earlier = saved_state.fake_tx("ann", Moment.epoch(), Role.lead.rank())
  cy = members.add_account(edit earlier, "cy", members.no_password(), database).id
  db.names.insert(cy, "Cy")
  members.set_role(edit earlier, cy, role.rank(), members.allowed_by_app(), database)
  if is_disabled {
    members.disable(edit earlier, cy, members.allowed_by_app(), database)
  }

  var tx = saved_state.fake_tx(if is_cy { cy } else { "ann" }, Moment.epoch(), Role.lead.rank())
  tx.members = earlier.members
  var after = copy db
  after.senders.insert("spare", cy)
  saved_state.run_rules(db, after, edit tx)
  tx.broken_rule.map(rule => "{rule}")
}

test "an invitation belongs to the lead who sends it" {
  expect broken_by_inviting(is_cy: true, role: :lead, is_disabled: false) is none
  expect broken_by_inviting(is_cy: false, role: :lead, is_disabled: false)
    == "an invitation belongs to the lead who sends it"
}

test "no invitation outlasts its sender's time as a lead" {
  (role, is_disabled) = each((Role.lead, true), (Role.carpenter, false))
  expect broken_by_inviting(true, role, is_disabled)
    == "no invitation outlasts its sender's time as a lead"
}
