// Closing a round, when its time is up or its tutor says so, and calling one off.
import server/backend { Tx, User }
import server/jobs
import ./access
import ./state { database, Round, Stage, State }

export mutation close(user: User, edit db: State, edit tx: Tx, round_id: Text) {
  claim succeeds == access.may(old db, user.id, round_id, :close)
  claim if succeeds {
    db.rounds.row(round_id)?.stage is some(:judging | :unanswered)
  }

  seat = access.round_for(db, user, round_id, :close)
  db.rounds.put(round_id, closed(db, round_id, seat.round, tx.now))
}

// The round ends with no winner, so its answers are never shown.
export mutation call_off(user: User, edit db: State, edit tx: Tx, round_id: Text) {
  claim succeeds == access.may(old db, user.id, round_id, :call_off)
  claim if succeeds { db.rounds.row(round_id)?.stage is some(:called_off) }

  seat = access.round_for(db, user, round_id, :call_off)
  db.rounds.put(round_id, Round { ..seat.round, stage: :called_off, since: tx.now })
}

// This runs until the server stops. After a restart, it catches up on the rounds that it missed.
pub fn close_rounds_on_time() {
  jobs.when_due(database, db => db.rounds.times(it => it.closes), close_if_due)
}

fn close_if_due(edit db: State, edit tx: Tx, round_id: Str) {
  claim if db.rounds.row(round_id) is some(left) and left.stage is :open { tx.now < left.closes_at }

  round = db.rounds.get(round_id) else return
  if round.stage is :open and tx.now >= round.closes_at {
    db.rounds.put(round_id, closed(db, round_id, round, tx.now))
  }
}

fn closed(db: State, round_id: Str, round: Round, now: Moment) -> Round {
  stage: Stage = if db.answer_count(round_id) > 0 { :judging } else { :unanswered }
  Round { ..round, stage, since: now }
}
