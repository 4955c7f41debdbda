// Proofs that no reply gives away a secret about the answers. Each asks the same thing of two
// states that look alike to the user (secrecy.stet), and compares the outcomes. Nothing calls them.
import calls { Edit, Seen }
import server/backend { Tx, User }
import ../share/round_terms { Remark, Verse }
import ./access { RoundSeat }
import ./answers
import ./anthology
import ./attendance { Turnout }
import ./classes
import ./closing
import ./judging
import ./players
import ./results
import ./rounds
import ./standings
import ./state { State, sealed_reads_agree }

// A refusal could give a secret away too, so it's compared as well.
type Outcome<T, E> = replied(T) | refused(E)

fn outcome<T, E>(ask: fn() -> T fails E) -> Outcome<T, E> {
  :replied(ask() catch failure { return :refused(failure) })
}

// ## Queries

pub fn round_page(db: State, other: State, user: User, id: Text) -> ProofOnly<Bool> fails nothing {
  proved require db.looks_like(other, user.id)
  claim result

  proof {
    if access.round(db, user, id) returns seat {
      sealed_reads_agree(db, other, seat)
      readings_agree(db, other, seat)
    }
  }

  here = outcome(() => rounds.one(user, db, id))
  there = outcome(() => rounds.one(user, other, id))
  proof_only(identical(here, there))
}

pub fn board(db: State, other: State, user: User, class_id: Text) -> ProofOnly<Bool> fails nothing {
  proved require db.looks_like(other, user.id)
  claim result

  proof cards_agree(db, other, user)
  here = outcome(() => rounds.board(user, db, class_id))
  there = outcome(() => rounds.board(user, other, class_id))
  proof_only(identical(here, there))
}

pub fn anthology_page(
  db: State,
  other: State,
  user: User,
  class_id: Text,
  before: Text?,
) -> ProofOnly<Bool> fails nothing {
  proved require db.looks_like(other, user.id)
  claim result

  proof cards_agree(db, other, user)
  here = outcome(() => anthology.lines(user, db, class_id, before))
  there = outcome(() => anthology.lines(user, other, class_id, before))
  proof_only(identical(here, there))
}

pub fn first_screen(db: State, other: State, user: User) -> ProofOnly<Bool> fails nothing {
  proved require db.looks_like(other, user.id)
  claim result

  proof waiting_agrees(db, other, user)
  here = outcome(() => classes.mine(user, db))
  there = outcome(() => classes.mine(user, other))
  proof_only(identical(here, there))
}

pub fn standings_table(db: State, other: State, user: User, class_id: Text) -> ProofOnly<Bool>
    fails nothing {
  proved require db.looks_like(other, user.id)
  claim result

  proof results_agree(db, other, user)
  here = outcome(() => standings.list(user, db, class_id))
  there = outcome(() => standings.list(user, other, class_id))
  proof_only(identical(here, there))
}

pub fn players_screen(db: State, other: State, user: User, class_id: Text) -> ProofOnly<Bool>
    fails nothing {
  proved require db.looks_like(other, user.id)
  claim result

  proof turnouts_agree(db, other, user)
  proof listings_agree(db, other, class_id)
  here = outcome(() => players.register(user, db, class_id))
  there = outcome(() => players.register(user, other, class_id))
  proof_only(identical(here, there))
}

// ## Mutations
// What each one saves in the other tables is compared too.

pub fn send(
  edit db: State,
  edit other: State,
  user: User,
  edit tx: Tx,
  edit other_tx: Tx,
  round_id: Text,
  answer: Edit<Verse>,
) -> ProofOnly<Bool> fails nothing {
  proved require db.looks_like(other, user.id), tx.now == other_tx.now
  claim result

  proof round_agrees(db, other, user, round_id)
  here = outcome(() => answers.send(user, edit db, edit tx, round_id, answer))
  there = outcome(() => answers.send(user, edit other, edit other_tx, round_id, answer))
  proof_only(identical(here, there) and db.differs_only_in_answers(other))
}

pub fn withdraw(
  edit db: State,
  edit other: State,
  user: User,
  edit tx: Tx,
  edit other_tx: Tx,
  round_id: Text,
  seen: Seen<Verse>,
) -> ProofOnly<Bool> fails nothing {
  proved require db.looks_like(other, user.id), tx.now == other_tx.now
  claim result

  proof round_agrees(db, other, user, round_id)
  here = outcome(() => answers.withdraw(user, edit db, edit tx, round_id, seen))
  there = outcome(() => answers.withdraw(user, edit other, edit other_tx, round_id, seen))
  proof_only(identical(here, there) and db.differs_only_in_answers(other))
}

pub fn take_back(edit db: State, edit other: State, user: User, round_id: Text) -> ProofOnly<Bool>
    fails nothing {
  proved require db.looks_like(other, user.id)
  claim result

  proof round_agrees(db, other, user, round_id)
  here = outcome(() => rounds.take_back(user, edit db, round_id))
  there = outcome(() => rounds.take_back(user, edit other, round_id))
  proof_only(identical(here, there) and db.differs_only_in_answers(other))
}

pub fn close(
  edit db: State,
  edit other: State,
  user: User,
  edit tx: Tx,
  edit other_tx: Tx,
  round_id: Text,
) -> ProofOnly<Bool> fails nothing {
  proved require db.looks_like(other, user.id), tx.now == other_tx.now
  claim result

  proof round_agrees(db, other, user, round_id)
  here = outcome(() => closing.close(user, edit db, edit tx, round_id))
  there = outcome(() => closing.close(user, edit other, edit other_tx, round_id))
  proof_only(identical(here, there) and db.differs_only_in_answers(other))
}

pub fn call_off(
  edit db: State,
  edit other: State,
  user: User,
  edit tx: Tx,
  edit other_tx: Tx,
  round_id: Text,
) -> ProofOnly<Bool> fails nothing {
  proved require db.looks_like(other, user.id), tx.now == other_tx.now
  claim result

  proof round_agrees(db, other, user, round_id)
  here = outcome(() => closing.call_off(user, edit db, edit tx, round_id))
  there = outcome(() => closing.call_off(user, edit other, edit other_tx, round_id))
  proof_only(identical(here, there) and db.differs_only_in_answers(other))
}

pub fn pick(
  edit db: State,
  edit other: State,
  user: User,
  edit tx: Tx,
  edit other_tx: Tx,
  round_id: Text,
  winner: Verse,
  remarks: List<Remark>,
) -> ProofOnly<Bool> fails nothing {
  proved require db.looks_like(other, user.id), tx.now == other_tx.now
  claim result

  proof round_agrees(db, other, user, round_id)
  proof judging_agrees(db, other, user, round_id, winner)
  here = outcome(() => judging.pick(user, edit db, edit tx, round_id, winner, remarks))
  there = outcome(() => judging.pick(user, edit other, edit other_tx, round_id, winner, remarks))
  proof_only(identical(here, there) and db.differs_only_in_answers(other))
}

// ## Lemmas

proof fn round_agrees(db: State, other: State, user: User, round_id: Text) {
  require db.looks_like(other, user.id)
  claim if access.round(db, user, round_id) returns seat {
    db.answer_count(round_id) == other.answer_count(round_id)
      and db.own_answer(seat) == other.own_answer(seat)
  }

  if access.round(db, user, round_id) returns seat { sealed_reads_agree(db, other, seat) }
}

proof fn judging_agrees(db: State, other: State, user: User, round_id: Text, winner: Verse) {
  require db.looks_like(other, user.id)
  claim if access.round(db, user, round_id) returns seat {
    db.has_answer(seat, winner) == other.has_answer(seat, winner)
      and identical(judging.entries(db, seat), judging.entries(other, seat))
  }

  if access.round(db, user, round_id) returns seat {
    sealed_reads_agree(db, other, seat)
    readings_agree(db, other, seat)
  }
}

proof fn readings_agree(db: State, other: State, seat: RoundSeat) {
  require db.looks_like(other, seat.user_id), seat.belongs_to(seat.user_id, db)
  claim identical(judging.entries(db, seat), judging.entries(other, seat))
  claim identical(results.answers(db, seat), results.answers(other, seat))
  claim identical(access.allowed(db, seat), access.allowed(other, seat))

  sealed_reads_agree(db, other, seat)
}

proof fn cards_agree(db: State, other: State, user: User) {
  require db.looks_like(other, user.id)
  claim every seat: RoundSeat {
    if seat.belongs_to(user.id, db)
        and rounds.card(db, seat) returns here
        and rounds.card(other, seat) returns there {
      identical(here, there)
    }
  } by {
    sealed_reads_agree(db, other, seat)
    readings_agree(db, other, seat)
  }
}

proof fn waiting_agrees(db: State, other: State, user: User) {
  require db.looks_like(other, user.id)
  claim every seat: RoundSeat {
    if seat.belongs_to(user.id, db)
        and classes.is_waiting(db, seat) returns here
        and classes.is_waiting(other, seat) returns there {
      identical(here, there)
    }
  } by {
    sealed_reads_agree(db, other, seat)
    readings_agree(db, other, seat)
  }
}

proof fn results_agree(db: State, other: State, user: User) {
  require db.looks_like(other, user.id)
  claim every seat: RoundSeat {
    if seat.belongs_to(user.id, db)
        and results.answers(db, seat) returns here
        and results.answers(other, seat) returns there {
      identical(here, there)
    }
  } by {
    sealed_reads_agree(db, other, seat)
    readings_agree(db, other, seat)
  }
}

proof fn turnouts_agree(db: State, other: State, user: User) {
  require db.looks_like(other, user.id)
  claim every id: Text {
    if attendance.turnout(db, user, id) returns here
        and attendance.turnout(other, user, id) returns there {
      identical(here, there)
    }
  } by {
    if access.round(db, user, id) returns seat { sealed_reads_agree(db, other, seat) }
  }
}

proof fn listings_agree(db: State, other: State, class_id: Text) {
  require db.differs_only_in_answers(other)
  claim every turnouts: List<Turnout> {
    if players.listing(db, class_id, turnouts) returns here
        and players.listing(other, class_id, turnouts) returns there {
      identical(here, there)
    }
  } by {
    if players.listing(db, class_id, turnouts) returns here
        and players.listing(other, class_id, turnouts) returns there {
      prove here.size == there.size
      prove every i in 0..here.size { identical(here[i], there[i]) }
    }
  }
}
