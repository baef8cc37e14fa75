// Joining, signing in, and a user's own account.
import calls { Edit }
import server/backend { Password, Session, Tx, User }
import ../share/joining { anyone_may_join }
import ./account_mail
import ./naming
import ./roles { Role }
import ./state { database, State }

pub type UserName = state.UserName

pub fn name_of(db: State, user_id: Str) -> Text { db.names.get(user_id) else "" }

pub data Me { id: Text, name: UserName, role: Role, may_work: Bool, may_lead: Bool }

export query me(user: User, db: State) -> Me {
  Me {
    id: user.id,
    name: db.names.get(user.id) else panic("every account is saved with a name"),
    role: roles.with_rank(user.role),
    may_work: state.may_work(user.role),
    may_lead: state.may_lead(user.role),
  }
}

// Someone who is waiting can't use this, since a refusal would tell them who is in the crew.
export mutation rename(user: User, edit db: State, edit tx: Tx, name: Edit<UserName>) -> UserName {
  _ = state.viewer(user)
  new_name = name.over(db.names.get(user.id) else fail calls.not_found())
  naming.check_is_free(db.names, tx.members, new_name, user.id)
  db.names.put(user.id, new_name)
  new_name
}

// The page calls this twice: the first call mails a code, and the second brings it. Without that, a
// stranger could take someone's address, and be given their records by staff who go by it. The
// function that's passed last runs in the transaction that adds the user. It can refuse them or
// save rows.
export mutation join(
  edit session: Session,
  name: UserName,
  email: Text,
  password: Password,
  code: Text?,
) by anyone {
  safe to repeat

  if not anyone_may_join { fail calls.forbidden("You need an invitation to join.") }
  naming.check_not_barred(name)
  account_mail.check_can_send()
  backend.sign_up_with_code(edit session, email, password, code, database, (draft, user) => {
    if draft.tx.role != Role.waiting.rank() { panic("whoever joins starts out waiting") }
    draft.state.names.insert(user.id, name)
  })
}

export mutation sign_in(edit session: Session, email: Text, password: Password) by anyone {
  safe to repeat

  backend.sign_in(edit session, email, password, database)
}

export mutation change_password(
  edit session: Session,
  user: User,
  old_password: Password,
  new_password: Password,
) {
  backend.change_password(edit session, user, old_password, new_password, database, (_, _) => {})
}
