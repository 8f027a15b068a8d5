// Joining, signing in, and a user's own account.
import calls
import fields
import server/backend { Password, Session, User }
import ../share/joining { anyone_may_join }
import ./access
import ./account_mail
import ./names
import ./roles { Role }
import ./state { database, Stamp, State }

pub type UserName = state.Name

pub fn name_of(db: State, user_id: Str) -> Text { db.names.get(user_id) else "" }

// A Stamp as the page shows it, with the person's name in place of their id.
pub data Signature { at: Moment, by: Text }

pub Signature is fields.Fields

pub fn signature(db: State, stamp: Stamp) -> Signature {
  Signature { at: stamp.at, by: name_of(db, stamp.by) }
}

// The page offers only the buttons that the server would accept.
pub data Me { name: Text, role: Role, may_work: Bool, may_supervise: Bool }

export query me(user: User, db: State) -> Me {
  Me {
    name: name_of(db, user.id),
    role: roles.with_rank(user.role),
    may_work: access.may_work(user.role),
    may_supervise: access.may_supervise(user.role),
  }
}

// The page calls this twice: the first call mails a code, and the second brings it. Without that, a
// stranger could take someone's address, and be given their records by staff who go by it. The
// function that's passed last runs in the transaction that adds the user. It can refuse them or
// save rows.
export mutation join(
  edit session: Session,
  name: UserName,
  email: Text,
  password: Password,
  code: Text?,
) by anyone {
  safe to repeat

  if not anyone_may_join { fail calls.forbidden("You need an invitation to join.") }
  person = names.read_person(name, field: "name")
  account_mail.check_can_send()
  backend.sign_up_with_code(edit session, email, password, code, database, (draft, user) => {
    draft.state.names.insert(user.id, person.text)
  })
}

export mutation sign_in(edit session: Session, email: Text, password: Password) by anyone {
  safe to repeat

  backend.sign_in(edit session, email, password, database)
}

export mutation change_password(
  edit session: Session,
  user: User,
  old_password: Password,
  new_password: Password,
) {
  backend.change_password(edit session, user, old_password, new_password, database, (_, _) => {})
}
