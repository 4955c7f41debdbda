// Sending an answer, changing it and withdrawing it.
import calls { Edit, Seen }
import server/backend { Tx, User }
import ../share/echo
import ../share/round_terms { Verse }
import ./access { RoundSeat }
import ./state { State }

// A first answer is an edit of "". So one that arrives late, or from a second device, can't replace
// another unseen.
export mutation send(
  user: User,
  edit db: State,
  edit tx: Tx,
  round_id: Text,
  answer: Edit<Verse>,
) -> Verse {
  seat = seat_in_time(db, user, tx, round_id)
  typed = answer.over(db.own_answer(seat) else "")
  if echo.check(seat.round.half_line, typed, seat.round.alphabet) is some(mismatch) {
    fail calls.invalid(mismatch.explain())
  }

  db.put_own_answer(seat, typed)
  typed
}

export mutation withdraw(
  user: User,
  edit db: State,
  edit tx: Tx,
  round_id: Text,
  seen: Seen<Verse>,
) {
  seat = seat_in_time(db, user, tx, round_id)
  saved = db.own_answer(seat) else return
  seen.check_unchanged(saved)
  db.remove_own_answer(seat)
}

fn seat_in_time(db: State, user: User, tx: Tx, round_id: Str) -> RoundSeat {
  seat = access.round_for(db, user, round_id, :answer)
  if tx.now >= seat.round.closes_at { fail calls.forbidden(access.too_late) }
  seat
}
