// Who may see and do what. Queries and mutations get their rows from these functions, and don't
// test the user themselves.
import calls
import server/backend { User }
import ./state { Class, State }

// A user's place in a class. Only this module can make one, so no export can skip the check.
pub check Seat {
  pub readonly user_id: Text,
  pub readonly class_id: Text,
  pub readonly class: Class,
}

pub fn seat(db: State, user: User, class_id: Str) -> Seat {
  class = db.classes.get(class_id) else fail calls.not_found()
  if class.tutor_id != user.id { fail calls.not_found() }
  Seat { user_id: user.id, class_id, class }
}

pub fn class_ids(db: State, user: User) -> List<Text> {
  db.classes.all_with_key(it => it.tutor, user.id).keys()
}
