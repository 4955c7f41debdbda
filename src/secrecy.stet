// What a user may know of the answers, which no_leaks.stet proves is all that they're told.
part of state

// The two states may differ in any way that's a secret from this user, and in no other.
pub spec fn State.looks_like(self, other: State, user_id: Str) -> Bool {
  @differs_only_in_answers(other)
    and every round_id: Text { @round_looks_like(other, user_id, round_id) }
}

pub spec fn State.differs_only_in_answers(self, other: State) -> Bool {
  // A new table won't compile until it's listed here.
  State { names, inviters, classes, players, rounds, answers: _ } = other
  identical(names, @names)
    and identical(inviters, @inviters)
    and identical(classes, @classes)
    and identical(players, @players)
    and identical(rounds, @rounds)
}

// An outsider knows nothing. The class knows how many answers there are, and each player their own.
// The tutor who is judging knows the texts too, but not their authors or their order. Once the
// winner is picked, the class knows everything.
spec fn State.round_looks_like(self, other: State, user_id: Str, round_id: Str) -> Bool {
  round = @rounds.row(round_id) else return true
  if not access.is_in_class(self, user_id, round.class_id) { return true }
  is_judging = round.stage is :judging and @classes.row(round.class_id)?.tutor_id == user_id
  @answers.count_in(:under(round_id)) == other.answers.count_in(:under(round_id))
    and @answer_by(round_id, user_id) == other.answer_by(round_id, user_id)
    and (if is_judging {
      is_permutation(@texts_in(round_id), other.texts_in(round_id))
    })
    and (if round.stage is :decided { @saved_in(round_id) == other.saved_in(round_id) })
}

// Nothing that sealed.stet gives out tells two such states apart.
pub proof fn sealed_reads_agree(db: State, other: State, seat: RoundSeat) {
  require db.looks_like(other, seat.user_id), seat.belongs_to(seat.user_id, db)
  claim db.answer_count(seat.round_id) == other.answer_count(seat.round_id)
  claim db.own_answer(seat) == other.own_answer(seat)
  claim db.unsigned_answers(seat) == other.unsigned_answers(seat)
  claim db.signed_answers(seat) == other.signed_answers(seat)
  claim every text: Verse { db.has_answer(seat, text) == other.has_answer(seat, text) }

  if seat.is_judging() {
    permutation_sorted(db.unsigned_answers(seat), other.unsigned_answers(seat), (a, b) => a < b)
    (here, there) = (db.texts_in(seat.round_id), other.texts_in(seat.round_id))
    prove every text: Verse { here.has(text) == there.has(text) }
  }
}

// ## What that keeps secret
// If `looks_like` were too strict, every proof would pass and say little. These show that it isn't.

// Until the winner is picked, someone else's answer could be any other, for all but the tutor who
// is judging it.
pub fn text_is_secret(
  edit db: State,
  user_id: Text,
  round_id: Text,
  author_id: Text,
  other_text: Verse,
) -> ProofOnly<Bool> {
  claim result

  round = db.rounds.get(round_id) else return proof_only(true)
  is_judging = round.stage is :judging and db.is_tutor_of(round.class_id, user_id)
  is_secret = author_id != user_id and round.stage is not :decided and not is_judging
  if not (is_secret and db.answers.has((round_id, author_id))) { return proof_only(true) }

  db.answers.put((round_id, author_id), other_text)
  proof other_rounds_agree(old db, db, round_id)
  proof_only((old db).looks_like(db, user_id))
}

// Until then, it could also be anyone else's, even for that tutor. If they've answered too, the two
// are swapped.
pub fn author_is_secret(
  edit db: State,
  user_id: Text,
  round_id: Text,
  author_id: Text,
  other_id: Text,
) -> ProofOnly<Bool> {
  claim result

  round = db.rounds.get(round_id) else return proof_only(true)
  text = db.answers.get((round_id, author_id)) else return proof_only(true)
  if round.stage is :decided or author_id == user_id or other_id == user_id {
    return proof_only(true)
  }

  match db.answers.get((round_id, other_id)) {
    some(other_text) => db.answers.put((round_id, author_id), other_text)
    none => db.answers.remove((round_id, author_id))
  }

  spec halfway = db
  db.answers.put((round_id, other_id), text)
  proof other_rounds_agree(old db, db, round_id)
  prove every counted: Verse {
    (old db).texts_in(round_id).count_of(counted) == db.texts_in(round_id).count_of(counted)
  } by {
    edit_moves_count(old db, halfway, (round_id, author_id), counted)
    edit_moves_count(halfway, db, (round_id, other_id), counted)
  }

  prove is_permutation((old db).texts_in(round_id), db.texts_in(round_id))
  proof_only((old db).looks_like(db, user_id))
}

// ## Lemmas

proof fn other_rounds_agree(db: State, other: State, changed_id: Str) {
  require every key: (Text, Text) {
    key.0 == changed_id or db.answers.row(key) == other.answers.row(key)
  }

  claim every round_id: Text {
    if round_id != changed_id { db.saved_in(round_id) == other.saved_in(round_id) }
  } by {
    here = db.answers.entries().filter(row => row.0.0 == round_id)
    there = other.answers.entries().filter(row => row.0.0 == round_id)
    prove every row in here { there.has(row) }
    prove every row in there { here.has(row) }
    same_members_sorted(here, there, (a, b) => a.0 < b.0)
  }
}

proof fn edit_moves_count(was: State, now: State, key: (Text, Text), text: Verse) {
  require now.answers.differs_only_at(was.answers, key)
  claim now.texts_in(key.0).count_of(text) + Int(was.answers.row(key) == text)
    == was.texts_in(key.0).count_of(text) + Int(now.answers.row(key) == text)

  prove was.texts_in(key.0).count_of(text)
    == was.answers.entries().count(row => row.0.0 == key.0 and row.1 == text)
  prove now.texts_in(key.0).count_of(text)
    == now.answers.entries().count(row => row.0.0 == key.0 and row.1 == text)
}
