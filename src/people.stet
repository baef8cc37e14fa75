// What leads do to other people's accounts, including each other's. Nobody can change their own, so
// a lead is always left.
//
// Nothing here sets a password or an address, since whoever can do that can sign in as anyone, and
// read what's private to them. People choose their own passwords, by a link that's mailed to them.
import calls
import server/backend { After, Staff, Tx }
import server/members
import server/password_reset
import ./account
import ./account { UserName }
import ./account_mail
import ./naming
import ./roles
import ./roles { Role }
import ./state { database, State }

// If the role went to whoever joined first, a stranger could take over a new server. A new
// ADMIN_EMAIL adds another lead, who can then disable the old ones.
pub fn add_first_lead() {
  members.add_admin_from_env_with(
    "ADMIN_EMAIL",
    "ADMIN_PASSWORD",
    database,
    Role.lead.rank(),
    (draft, lead) => {
      name = naming.free_name(draft.state.names, draft.tx.members, "Lead framer", lead.id)
      draft.state.names.insert(lead.id, name)
    },
  )
}

pub data Person {
  key id: Text,
  name: Text,
  email: Text,
  role: Role,
  is_invited: Bool,
  is_disabled: Bool,
  may_change: Bool,
}

export query list(staff: Staff) -> List<Person> {
  database.members().list().items.map(member => Person {
    id: member.id,
    name: account.name_of(database.state(), member.id),
    email: member.name,
    role: roles.with_rank(member.role),
    is_invited: member.invited,
    is_disabled: member.disabled,
    may_change: member.id != staff.id,
  })
}

// Adds a member, and mails them a link. Until they've used it, inviting them again sends a new one.
// Checking the mail settings needs a port, which a transaction can't use. So this returns `After`,
// and Invitation's `save` is the transaction.
export mutation invite(_: Staff, name: UserName, email: Text, role: Role) -> After<Invitation, ()> {
  account_mail.check_can_send()
  After(Invitation { name, email, role })
}

data Invitation { name: UserName, email: Text, role: Role }

Invitation is backend.Change {
  fn save(self, staff: Staff, edit db: State, edit tx: Tx) {
    member = password_reset.invite(edit tx, @email, members.as_staff(staff), database)
    members.set_role(edit tx, member.id, crew_rank(@role), members.as_staff(staff), database)
    naming.check_is_free(db.names, tx.members, @name, member.id)
    db.names.put(member.id, @name)
    db.senders.put(member.id, tx.user_id)
  }
}

export mutation withdraw(staff: Staff, edit db: State, edit tx: Tx, id: Text) {
  end_invitation(staff, edit db, edit tx, id)
}

// Removes someone who hasn't accepted, which ends their link and frees their address.
fn end_invitation(staff: Staff, edit db: State, edit tx: Tx, id: Str) {
  members.withdraw_invitation(edit tx, id, members.as_staff(staff), database)
  db.names.remove(id)
  db.senders.remove(id)
}

// Keeps a lead who is being disabled or demoted from coming back by a link to a spare address. An
// invitation with no known sender may be theirs, so that ends too.
fn end_invitations_from(staff: Staff, edit db: State, edit tx: Tx, leaver: Str) {
  // It renames nobody, which the rule on names relies on.
  claim every id: Text {
    db.names.row(id) is none or identical(db.names.row(id), (old db).names.row(id))
  }

  is_lead = tx.members.get(leaver) is some(it) and state.may_lead(it.role) and not it.invited
  if not is_lead { return }

  everyone = tx.members.list().items
  for member in everyone {
    may_be_theirs = if db.senders.get(member.id) is some(sender) { sender == leaver } else { true }
    if member.invited and may_be_theirs { end_invitation(staff, edit db, edit tx, member.id) }
  }
}

export mutation set_role(staff: Staff, edit db: State, edit tx: Tx, id: Text, role: Role) {
  if role is not :lead { end_invitations_from(staff, edit db, edit tx, id) }
  members.set_role(edit tx, id, crew_rank(role), members.as_staff(staff), database)
  name = db.names.get(id) else panic("every account is saved with a name")
  db.names.put(id, naming.free_name(db.names, tx.members, name, id))
}

fn crew_rank(role: Role) -> Int {
  if role is :waiting { fail calls.invalid("Only a newcomer can be waiting.") }
  role.rank()
}

// For someone who has left. They're signed out and can't sign in, and their rows stay.
export mutation set_disabled(
  staff: Staff,
  edit db: State,
  edit tx: Tx,
  id: Text,
  is_disabled: Bool,
) {
  if is_disabled {
    end_invitations_from(staff, edit db, edit tx, id)
    members.disable(edit tx, id, members.as_staff(staff), database)
  } else {
    members.enable(edit tx, id, members.as_staff(staff), database)
  }
}
