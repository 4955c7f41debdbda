// The only way to the answers. Their table is private to this module, keys and all, since who wrote
// an answer is as much a secret as what it says.
part of state

// The count is no secret within a class.
pub fn State.answer_count(self, round_id: Str) -> Int { @answers.count_under(round_id) }

pub fn State.own_answer(self, seat: RoundSeat) -> Verse? {
  @answers.get((seat.round_id, seat.user_id))
}

pub fn State.put_own_answer(edit self, seat: RoundSeat, answer: Verse) {
  @answers.put((seat.round_id, seat.user_id), answer)
}

pub fn State.remove_own_answer(edit self, seat: RoundSeat) {
  @answers.remove((seat.round_id, seat.user_id))
}
