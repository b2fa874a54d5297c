// Joining, signing in, and a user's own account.
import calls { Edit }
import server/backend { Password, Session, User }
import ../share/identity { address_of }
import ../share/texts { UserName }
import ./access
import ./account_mail
import ./roles { Role }
import ./state { database, Person, State }

pub fn name_of(db: State, user_id: Str) -> Text { db.people.get(user_id)?.name else "" }

pub fn person(name: UserName, email: Str) -> Person { Person { name, address: address_of(email) } }

// What the page needs to choose someone's menu.
pub data Me { name: UserName, email: Text, is_maker: Bool, is_therapist: Bool, is_admin: Bool }

export query me(user: User, db: State) -> Me {
  saved = access.own_person(db, user)
  Me {
    name: saved.name,
    email: Text(saved.address),
    is_maker: user.role == Role.maker.rank() or db.pieces.count_by(it => it.maker, user.id) > 0,
    is_therapist: user.role >= Role.therapist.rank(),
    is_admin: user.role >= Role.admin.rank(),
  }
}

// A maker's name is shown to their recipients.
export mutation rename(user: User, edit db: State, change: Edit<UserName>) -> UserName {
  saved = access.own_person(db, user)
  name = change.over(saved.name)
  db.people.put(user.id, Person { ..saved, name })
  name
}

// Anyone may join, since inviting a recipient could give away a piece before its date. The page
// calls this twice: the first call mails a code, and the second brings it. Without that, a stranger
// could take someone's address, and be offered their pieces.
export mutation join(
  edit session: Session,
  name: UserName,
  email: Text,
  password: Password,
  code: Text?,
) by anyone {
  safe to repeat

  account_mail.check_can_send()
  backend.sign_up_with_code(edit session, email, password, code, database, (draft, user) => {
    draft.state.people.insert(user.id, person(name, user.name))
  })
}

export mutation sign_in(edit session: Session, email: Text, password: Password) by anyone {
  safe to repeat

  backend.sign_in(edit session, email, password, database)
}

export mutation change_password(
  edit session: Session,
  user: User,
  old_password: Password,
  new_password: Password,
) {
  backend.change_password(edit session, user, old_password, new_password, database, (_, _) => {})
}
