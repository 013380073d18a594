// Joining, signing in, and a user's own account.
import server/backend { Password, Session, User }
import ./account_mail
import ./person { Name, Person }
import ./roles
import ./state { database, State }

pub data Me { id: Text, name: Text, is_caterer: Bool, is_listed: Bool }

export query me(user: User, db: State) -> Me {
  Me {
    id: user.id,
    name: db.name_of(user.id),
    is_caterer: roles.is_caterer(user.role),
    is_listed: db.is_listed(user.id),
  }
}

// The page calls this twice: the first call mails a code, and the second brings it. Without that, a
// stranger could take someone's address, and be let in by a caterer who goes by it.
export mutation join(
  edit session: Session,
  name: Name,
  email: Text,
  password: Password,
  code: Text?,
) by anyone {
  safe to repeat

  account_mail.check_can_send()
  backend.sign_up_with_code(edit session, email, password, code, database, (draft, user) => {
    draft.state.people.insert(user.id, Person { name, listing: :waiting })
  })
}

export mutation sign_in(edit session: Session, email: Text, password: Password) by anyone {
  safe to repeat

  backend.sign_in(edit session, email, password, database)
}

export mutation change_password(
  edit session: Session,
  user: User,
  old_password: Password,
  new_password: Password,
) {
  backend.change_password(edit session, user, old_password, new_password, database, (_, _) => {})
}
