// Opening a class, listing its sounds, and the classes that someone is in.
import calls { Edit }
import server/backend { After, Staff, Tx, User }
import ../share/alphabet { Alphabet, welsh }
import ../share/sound_lists { SoundLists, lists_of }
import ./access { RoundSeat, Seat }
import ./account
import ./class_code
import ./state { Class, State }

pub type ClassName = state.ClassName

// `is_tutor` is about whoever asked.
pub data ClassInfo {
  key id: Text,
  name: ClassName,
  tutor: Text,
  is_tutor: Bool,
  player_count: Int,
  alphabet: Alphabet,
}

// `waiting` is how many rounds the user has still to answer, or to judge if they're the tutor.
pub data ClassCard { info: ClassInfo, waiting: Int }

export query mine(user: User, db: State) -> List<ClassCard> {
  with_rounds_under_way(db, user)
    .map(((info, seats)) => ClassCard { info, waiting: seats.count(seat => is_waiting(db, seat)) })
}

// Finding the rounds is kept apart from reading their answers, so that no_leaks.stet can follow it.
fn with_rounds_under_way(db: State, user: User) -> List<(ClassInfo, List<RoundSeat>)> {
  claim if succeeds {
    every (_, seats) in result {
      every seat in seats { seat.belongs_to(user.id, db) }
    }
  }

  access.class_ids(db, user).map(id => {
    seat = access.seat(db, user, id)
    (describe(db, seat), access.rounds(db, user, access.under_way_round_ids(db, seat)))
  })
}

pub fn is_waiting(db: State, seat: RoundSeat) -> Bool {
  seat.is_judging() or (access.allowed(db, seat).has(:answer) and db.own_answer(seat) is none)
}

export query info(user: User, db: State, id: Text) -> ClassInfo {
  describe(db, access.seat(db, user, id))
}

fn describe(db: State, seat: Seat) -> ClassInfo {
  ClassInfo {
    id: seat.class_id,
    name: seat.class.name,
    tutor: account.name_of(db, seat.class.tutor_id),
    is_tutor: seat.is_tutor(),
    player_count: access.player_ids(db, seat).size,
    alphabet: seat.class.alphabet,
  }
}

// Returns the new class's id. A transaction can't draw a random code, so that's done first.
export mutation open(_: Staff, name: ClassName) -> After<NewClass, Text> {
  After(NewClass { name, code: class_code.random() })
}

data NewClass { name: ClassName, code: Text }

NewClass is backend.Change {
  fn save(self, _tutor: Staff, edit db: State, edit tx: Tx) -> Text {
    id = tx.new_id()
    db.classes.insert(id, Class { name: @name, tutor_id: tx.user_id, code: @code, alphabet: welsh })
    id
  }
}

export mutation set_sounds(
  user: User,
  edit db: State,
  id: Text,
  lists: Edit<SoundLists>,
) -> SoundLists {
  seat = access.tutors_seat(db, user, id)
  typed = lists.over(lists_of(seat.class.alphabet))
  alphabet = typed.to_alphabet() catch mistake { fail calls.invalid(mistake.message) }
  db.classes.put(id, Class { ..seat.class, alphabet })
  lists_of(alphabet)
}

export mutation rename(user: User, edit db: State, id: Text, name: Edit<ClassName>) -> ClassName {
  seat = access.tutors_seat(db, user, id)
  typed = name.over(seat.class.name)
  db.classes.put(id, Class { ..seat.class, name: typed })
  typed
}
