// Opening a class, and the classes that someone is in.
import server/backend { Staff, Tx, User }
import ./access { Seat }
import ./account
import ./state { Class, State }

pub type ClassName = state.ClassName

pub data ClassCard { key id: Text, name: Text, tutor: Text }

export query mine(user: User, db: State) -> List<ClassCard> {
  access.class_ids(db, user).map(id => card(db, access.seat(db, user, id)))
}

fn card(db: State, seat: Seat) -> ClassCard {
  ClassCard {
    id: seat.class_id,
    name: seat.class.name,
    tutor: account.name_of(db, seat.class.tutor_id),
  }
}

// Returns the new class's id.
export mutation open(tutor: Staff, edit db: State, edit tx: Tx, name: ClassName) -> Text {
  id = tx.new_id()
  db.classes.insert(id, Class { name, tutor_id: tutor.id })
  id
}
