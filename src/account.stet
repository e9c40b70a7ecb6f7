// Joining, signing in, and a user's own account.
import calls { Edit }
import email { Email }
import error
import server/backend { Password, Session, Tx, User }
import ../share/joining { anyone_may_join }
import ../share/person { Name }
import ./access
import ./account_mail
import ./roles { Role }
import ./state { Account, database, State }

pub fn name_of(db: State, user_id: Str) -> Text { db.accounts.get(user_id)?.name else "" }

// Records whose a new account is. `address` is the one that it signs in with.
pub fn register(edit db: State, id: Str, name: Name, address: Str) {
  email = Email.read(address) else fail error.bad_request("That email address can't be used here.")
  db.accounts.put(id, Account { name, email })
}

export query my_name(user: User, db: State) -> Name { access.viewer_for(db, user).person.name }

export query my_email(user: User, db: State) -> Email { access.viewer_for(db, user).person.email }

// Steps that they've already taken keep the old name.
export mutation rename(edit db: State, edit tx: Tx, name: Edit<Name>) -> Name {
  me = access.author(db, tx).person
  new_name = name.over(me.name)
  db.accounts.put(tx.user_id, Account { name: new_name, email: me.email })
  new_name
}

export query is_staff(user: User) -> Bool { user.role >= Role.staff.rank() }
export query is_admin(user: User) -> Bool { user.role >= Role.admin.rank() }

// The page calls this twice: the first call mails a code, and the second brings it. Without that, a
// stranger could take someone's address, and answer their questions. The function that's passed
// last runs in the transaction that adds the user.
export mutation join(
  edit session: Session,
  name: Name,
  email: Text,
  password: Password,
  code: Text?,
) by anyone {
  safe to repeat

  if not anyone_may_join { fail calls.forbidden("You need an invitation to join.") }
  account_mail.check_can_send()
  backend.sign_up_with_code(edit session, email, password, code, database, (draft, user) => {
    register(edit draft.state, user.id, name, user.name)
  })
}

export mutation sign_in(edit session: Session, email: Text, password: Password) by anyone {
  safe to repeat

  backend.sign_in(edit session, email, password, database)
}

export mutation change_password(
  edit session: Session,
  user: User,
  old_password: Password,
  new_password: Password,
) {
  backend.change_password(edit session, user, old_password, new_password, database, (_, _) => {})
}
