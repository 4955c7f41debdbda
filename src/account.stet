// Joining, signing in, and a user's own account.
import calls { Edit }
import json { Json }
import text_search
import unicode
import server/backend { Password, Session, User }
import ./access
import ./account_mail
import ./state { database, State }

pub type UserName = state.UserName

pub fn name_of(db: State, user_id: Str) -> UserName { db.names.get(user_id) else "Someone" }

// A key that sorts names alphabetically. Accents only settle a tie.
pub fn name_order(name: Str) -> (Text, Text) {
  key = unicode.name_key(name)
  (text_search.fold(key), key)
}

// Staff are those whose role is tutor or admin, whether or not they teach a class.
pub data Me { name: UserName, is_staff: Bool, is_admin: Bool }

pub Me is Json { is_staff as "is_tutor" }  // Pages that are already open know it by that name.

// Returns none for a visitor.
export query me(user: User?, db: State) -> Me? by anyone {
  known = try user
  Me {
    name: name_of(db, known.id),
    is_staff: access.is_staff(known),
    is_admin: access.is_admin(known),
  }
}

export mutation rename(user: User, edit db: State, name: Edit<UserName>) -> UserName {
  typed = name.over(name_of(db, user.id))
  db.names.put(user.id, typed)
  typed
}

// The page calls this twice: the first call mails a code, and the second brings it. Without that, a
// stranger could take someone's address, and be given their records by staff who go by it.
export mutation join(
  edit session: Session,
  name: UserName,
  email: Text,
  password: Password,
  code: Text?,
) by anyone {
  safe to repeat

  account_mail.check_can_send()
  backend.sign_up_with_code(edit session, email, password, code, database, (draft, user) => {
    draft.state.names.insert(user.id, name)
  })
}

export mutation sign_in(edit session: Session, email: Text, password: Password) by anyone {
  safe to repeat

  backend.sign_in(edit session, email, password, database)
}

export mutation change_password(
  edit session: Session,
  user: User,
  old_password: Password,
  new_password: Password,
) {
  backend.change_password(edit session, user, old_password, new_password, database, (_, _) => {})
}
