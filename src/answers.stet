// Sending an answer, changing it and withdrawing it.
import calls { Edit, Seen }
import server/backend { Tx, User }
import ../share/echo
import ../share/round_terms { Verse }
import ./access { RoundSeat }
import ./state { State }

// A first answer is an edit of "". So one that arrives late, or from a second device, can't replace
// another unseen.
export mutation send(
  user: User,
  edit db: State,
  edit tx: Tx,
  round_id: Text,
  answer: Edit<Verse>,
) -> Verse {
  // An answer leaves no trace in the other tables or the log, where a rival or the tutor could read
  // it.
  claim db.differs_only_in_answers(old db)
  claim never uses Log
  claim if succeeds {
    is_in_time(old db, user, old tx, round_id) and db.answer_by(round_id, user.id) == result
  }

  // From a rival who is in time, and whose screen is up to date, an answer is taken just when it
  // passes in the round's form. Otherwise the reply points to the first unmatched sound.
  claim if is_in_time(old db, user, old tx, round_id)
      and (old db).rounds.row(round_id) is some(round) {
    if answer.over((old db).answer_by(round_id, user.id) else "") returns sent {
      if echo.passes(round.half_line, sent, round.alphabet, round.form) {
        succeeds and result == sent
      } else {
        fails calls.CallError { kind: :invalid, message, .. }
          and echo.points_to_first(message, round.half_line, sent, round.alphabet, round.form)
      }
    }
  }

  seat = seat_in_time(db, user, tx, round_id)
  typed = answer.over(db.own_answer(seat) else "")
  if echo.check(seat.round.half_line, typed, seat.round.alphabet, seat.round.form)
      is some(mismatch) {
    fail calls.invalid(mismatch.explain())
  }

  db.put_own_answer(seat, typed)
  typed
}

export mutation withdraw(
  user: User,
  edit db: State,
  edit tx: Tx,
  round_id: Text,
  seen: Seen<Verse>,
) {
  claim db.differs_only_in_answers(old db)
  claim never uses Log
  claim if succeeds { db.answer_by(round_id, user.id) is none }
  claim if is_in_time(old db, user, old tx, round_id)
      and (old db).answer_by(round_id, user.id) is some(sent) {
    if seen.check_unchanged(sent) succeeds { succeeds }
  }

  seat = seat_in_time(db, user, tx, round_id)
  saved = db.own_answer(seat) else return
  seen.check_unchanged(saved)
  db.remove_own_answer(seat)
}

fn seat_in_time(db: State, user: User, tx: Tx, round_id: Str) -> RoundSeat {
  seat = access.round_for(db, user, round_id, :answer)
  if tx.now >= seat.round.closes_at { fail calls.forbidden(access.too_late) }
  seat
}

spec fn is_in_time(db: State, user: User, tx: Tx, round_id: Str) -> Bool {
  access.may(db, user.id, round_id, :answer)
    and db.rounds.row(round_id) is some(round)
    and tx.now < round.closes_at
}
