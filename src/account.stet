// Joining, signing in, and a user's own account.
import calls
import server/backend { Password, Session, User }
import server/members { Members }
import ../share/joining { anyone_may_join }
import ../share/roles { Role }
import ./access
import ./account_mail
import ./records { Signature, UserName }
import ./state { database, State }
import ./texts { check_filled_in }

pub fn name_of(db: State, user_id: Str) -> Text { db.names.get(user_id) else "" }

pub data ShownSignature { officer: Text, signed_at: Moment }

pub fn shown_signature(db: State, signature: Signature) -> ShownSignature {
  ShownSignature { officer: name_of(db, signature.officer_id), signed_at: signature.signed_at }
}

// An invitation gives someone their post at once, but they can't sign in until they've accepted it.
pub fn has_accepted(accounts: Members, user_id: Str) -> Bool {
  accounts.get(user_id)?.invited == false
}

pub data Me { name: Text, role: Role, unit_name: Text? }

export query me(user: User, db: State) -> Me {
  unit = if db.active_post(user.id) is some(post) { db.units.get(post.unit_id) } else { none }
  Me { name: name_of(db, user.id), role: access.role_of(db, user), unit_name: unit?.name }
}

// The page calls this twice: the first call mails a code, and the second brings it. Without that, a
// stranger could take someone's address, and be given their records by staff who go by it. The
// function that's passed last runs in the transaction that adds the user. It can refuse them or
// save rows.
export mutation join(
  edit session: Session,
  name: UserName,
  email: Text,
  password: Password,
  code: Text?,
) by anyone {
  safe to repeat

  if not anyone_may_join { fail calls.forbidden("You need an invitation to join.") }
  check_filled_in(name, "name")
  account_mail.check_can_send()
  backend.sign_up_with_code(edit session, email, password, code, database, (draft, user) => {
    draft.state.names.insert(user.id, name)
  })
}

export mutation sign_in(edit session: Session, email: Text, password: Password) by anyone {
  safe to repeat

  backend.sign_in(edit session, email, password, database)
}

export mutation change_password(
  edit session: Session,
  user: User,
  old_password: Password,
  new_password: Password,
) {
  backend.change_password(edit session, user, old_password, new_password, database, (_, _) => {})
}
