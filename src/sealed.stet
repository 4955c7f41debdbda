// The only way to the answers. Their table is private to this module, keys and all, since who wrote
// an answer is as much a secret as what it says.
part of state

// The count is no secret within a class.
pub fn State.answer_count(self, round_id: Str) -> Int { @answers.count_under(round_id) }

// For claims, which never run.
pub spec fn State.answer_by(self, round_id: Str, author_id: Str) -> Verse? {
  @answers.row((round_id, author_id))
}

pub fn State.own_answer(self, seat: RoundSeat) -> Verse? {
  @answers.get((seat.round_id, seat.user_id))
}

// For the tutor, while they judge. The table is in the order of its authors, so these are sorted.
pub fn State.unsigned_answers(self, seat: RoundSeat) -> List<Verse> {
  claim if not result.is_empty() {
    seat.class.tutor_id == seat.user_id and seat.round.stage is :judging
  }

  claim every i in 1..result.size { result[i - 1] <= result[i] }

  if not seat.is_judging() { return [] }
  @answers.all().under(seat.round_id).values().sorted()
}

// For anyone but the tutor who is judging, this is false, so it can't be used to test a guess.
pub fn State.has_answer(self, seat: RoundSeat, text: Str) -> Bool {
  seat.is_judging() and @is_answer(seat.round_id, text)
}

fn State.is_answer(self, round_id: Str, text: Str) -> Bool {
  @answers.all().under(round_id).values().any(answer => answer == text)
}

// Each author's id and answer, for everyone in the class, once the winner has been picked.
pub fn State.signed_answers(self, seat: RoundSeat) -> List<(Text, Verse)> {
  claim if not result.is_empty() { seat.round.verdict is not none }

  if seat.round.stage is not :decided { return [] }
  @answers.all().under(seat.round_id).map(row => (row.key().1, row.value()))
}

pub fn State.put_own_answer(edit self, seat: RoundSeat, answer: Verse) {
  @answers.put((seat.round_id, seat.user_id), answer)
}

pub fn State.remove_own_answer(edit self, seat: RoundSeat) {
  @answers.remove((seat.round_id, seat.user_id))
}
