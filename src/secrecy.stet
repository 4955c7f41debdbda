// What a user may know of the answers, which no_leaks.stet proves is all that they're told.
part of state

// The two states may differ in any way that's a secret from this user, and in no other.
pub spec fn State.looks_like(self, other: State, user_id: Str) -> Bool {
  @differs_only_in_answers(other)
    and every round_id: Text { @round_looks_like(other, user_id, round_id) }
}

pub spec fn State.differs_only_in_answers(self, other: State) -> Bool {
  identical(other.names, @names)
    and identical(other.classes, @classes)
    and identical(other.players, @players)
    and identical(other.rounds, @rounds)
}

// An outsider knows nothing. The class knows how many answers there are, and each player their own.
// The tutor who is judging knows the texts too, but not their authors or their order. Once the
// winner is picked, the class knows everything.
spec fn State.round_looks_like(self, other: State, user_id: Str, round_id: Str) -> Bool {
  round = @rounds.row(round_id) else return true
  if not access.is_in_class(self, user_id, round.class_id) { return true }
  is_judging = round.stage is :judging and @classes.row(round.class_id)?.tutor_id == user_id
  @answers.count_in(:under(round_id)) == other.answers.count_in(:under(round_id))
    and @answer_by(round_id, user_id) == other.answer_by(round_id, user_id)
    and (if is_judging {
      is_permutation(@texts_in(round_id), other.texts_in(round_id))
    })
    and (if round.stage is :decided { @saved_in(round_id) == other.saved_in(round_id) })
}

// Nothing that sealed.stet gives out tells two such states apart.
pub proof fn sealed_reads_agree(db: State, other: State, seat: RoundSeat) {
  require db.looks_like(other, seat.user_id), seat.belongs_to(seat.user_id, db)
  claim db.answer_count(seat.round_id) == other.answer_count(seat.round_id)
  claim db.own_answer(seat) == other.own_answer(seat)
  claim db.unsigned_answers(seat) == other.unsigned_answers(seat)
  claim db.signed_answers(seat) == other.signed_answers(seat)
  claim every text: Verse { db.has_answer(seat, text) == other.has_answer(seat, text) }

  if seat.is_judging() {
    permutation_sorted(db.unsigned_answers(seat), other.unsigned_answers(seat), (a, b) => a < b)
    (here, there) = (db.texts_in(seat.round_id), other.texts_in(seat.round_id))
    prove every text: Verse { here.has(text) == there.has(text) }
  }
}
