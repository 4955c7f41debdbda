// Joining a class, and the tutor's say over who is in it.
import calls
import server/backend { After, Tx, User }
import ./access
import ./account
import ./attendance { LastAnswer, Turnout }
import ./class_code
import ./state { Class, Player, State }

// What someone is shown of a class whose code they have.
pub data ClassToJoin { class_name: Text, tutor: Text }

// For the screen that a link to join opens. Its name is its address, and has nothing to do with the
// invitations to an account, in invitations.stet.
export query invitation(user: User, db: State, code: Text) -> ClassToJoin {
  (_, class) = access.class_to_join(db, user, code)
  ClassToJoin { class_name: class.name, tutor: account.name_of(db, class.tutor_id) }
}

// Returns the class's id. For someone who is already in it, that's all that happens.
export mutation join(user: User, edit db: State, code: Text) -> Text {
  // It takes the class's own code, and doesn't undo a removal.
  claim if succeeds {
    (old db).classes.row(result)?.code == class_code.normalize(code)
      and (old db).players.row((result, user.id))?.is_removed != true
      and access.is_in_class(db, user.id, result)
  }

  // The caller gets into no other class.
  claim every class_id: Text {
    if succeeds and class_id != result {
      access.is_in_class(db, user.id, class_id) == access.is_in_class(old db, user.id, class_id)
    }
  }

  (id, class) = access.class_to_join(db, user, code)
  if class.tutor_id != user.id and not db.players.has((id, user.id)) {
    db.players.insert((id, user.id), Player {})
  }

  id
}

// A player who is removed has no `last_answer`.
pub data ListedPlayer { key id: Text, name: Text, is_removed: Bool, last_answer: LastAnswer? }
pub data Register { code: Text, players: List<ListedPlayer> }

export query register(user: User, db: State, class_id: Text) -> Register {
  claim succeeds == (db.classes.row(class_id)?.tutor_id == user.id)
  claim if succeeds {
    every player in result.players {
      db.players.row((class_id, player.id))?.is_removed == player.is_removed
        and if player.is_removed {
          player.last_answer is none
        } else {
          attendance.is_true_of(db, class_id, player.id, player.last_answer)
        }
    }
  }

  seat = access.tutors_seat(db, user, class_id)
  players = listing(db, class_id, attendance.turnouts(db, user, seat))
  Register {
    code: seat.class.code,
    players: players.sorted_by(player => (player.is_removed, account.name_order(player.name))),
  }
}

// This is kept apart from reading the answers, so that no_leaks.stet can follow it.
pub fn listing(db: State, class_id: Str, turnouts: [Turnout]) -> List<ListedPlayer> {
  db.players.all().under(class_id).to_list().map((((_, id), player)) => ListedPlayer {
    id,
    name: account.name_of(db, id),
    is_removed: player.is_removed,
    last_answer: if player.is_removed { none } else { attendance.last_answer(db, turnouts, id) },
  })
}

export mutation set_removed(
  user: User,
  edit db: State,
  edit tx: Tx,
  class_id: Text,
  player_id: Text,
  is_removed: Bool,
) {
  _ = access.tutors_seat(db, user, class_id)
  if not db.players.has((class_id, player_id)) {
    fail calls.not_found("They haven't joined this class.")
  }

  db.players.put((class_id, player_id), Player { is_removed })
  if is_removed {
    tx.log_after_commit("done: {user.id} removed {player_id} from class {class_id}")
  } else {
    tx.log_after_commit("done: {user.id} let {player_id} back into class {class_id}")
  }
}

// For when the code has got out. Those who have joined stay.
export mutation renew_code(_user: User, class_id: Text) -> After<NewCode, ()> {
  After(NewCode { class_id, code: class_code.random() })
}

data NewCode { class_id: Text, code: Text }

NewCode is backend.Change {
  fn save(self, user: User, edit db: State, edit _tx: Tx) {
    seat = access.tutors_seat(db, user, @class_id)
    db.classes.put(@class_id, Class { ..seat.class, code: @code })
  }
}
