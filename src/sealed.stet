// The only way to the answers. Their table is private to this module, keys and all, since who wrote
// an answer is as much a secret as what it says.
part of state

// The count is no secret within a class.
pub fn State.answer_count(self, round_id: Str) -> Int { @answers.count_under(round_id) }

// For claims, which never run.
pub spec fn State.answer_by(self, round_id: Str, author_id: Str) -> Verse? {
  @answers.row((round_id, author_id))
}

pub fn State.own_answer(self, seat: RoundSeat) -> Verse? {
  @answers.get((seat.round_id, seat.user_id))
}

// For the tutor, while they judge. The table is in the order of its authors, so these are sorted.
pub fn State.unsigned_answers(self, seat: RoundSeat) -> List<Verse> {
  claim if not result.is_empty() {
    seat.class.tutor_id == seat.user_id and seat.round.stage is :judging
  }

  claim every i in 1..result.size { result[i - 1] <= result[i] }
  claim if seat.is_judging() { is_permutation(result, @texts_in(seat.round_id)) }
  claim every author_id: Text {
    if seat.is_judging() and @answer_by(seat.round_id, author_id) is some(text) { result.has(text) }
  }

  if not seat.is_judging() { return [] }
  @answers_in(seat.round_id).map(((_, text)) => text).sorted()
}

// For anyone but the tutor who is judging, this is false, so it can't be used to test a guess.
pub fn State.has_answer(self, seat: RoundSeat, text: Verse) -> Bool {
  seat.is_judging() and @is_answer(seat.round_id, text)
}

fn State.is_answer(self, round_id: Str, text: Verse) -> Bool {
  claim result == any author_id: Text { @answer_by(round_id, author_id) == text }
  claim result == @texts_in(round_id).has(text)

  @answers_in(round_id).any(((_, answer)) => answer == text)
}

// Each author's id and answer, for everyone in the class, once the winner has been picked.
pub fn State.signed_answers(self, seat: RoundSeat) -> List<(Text, Verse)> {
  claim if not result.is_empty() { seat.round.verdict is not none }
  claim every (author_id, text) in result { @answer_by(seat.round_id, author_id) == text }
  claim every author_id: Text {
    if seat.round.stage is :decided and @answer_by(seat.round_id, author_id) is some(text) {
      result.has((author_id, text))
    }
  }

  if seat.round.stage is not :decided { return [] }
  @answers_in(seat.round_id)
}

pub fn State.put_own_answer(edit self, seat: RoundSeat, answer: Verse) {
  @answers.put((seat.round_id, seat.user_id), answer)
}

pub fn State.remove_own_answer(edit self, seat: RoundSeat) {
  @answers.remove((seat.round_id, seat.user_id))
}

// Each author's id and answer, in the order of the ids.
fn State.answers_in(self, round_id: Str) -> List<(Text, Verse)> {
  claim result == @saved_in(round_id)
  claim every (author_id, text) in result { @answer_by(round_id, author_id) == text }
  claim every author_id: Text {
    if @answer_by(round_id, author_id) is some(text) { result.has((author_id, text)) }
  }

  rows = @answers.all().under(round_id).to_list()

  // The walk and the filter have the same rows, and both are in the order of their keys.
  spec saved = @answers.entries().filter(row => row.0.0 == round_id)
  prove every row in rows { row.0.0 == round_id and @answers.row(row.0) == row.1 }
  prove every row in saved { row.0.0 == round_id and @answers.row(row.0) == row.1 }
  prove every row in rows { saved.has(row) }
  prove every row in saved { rows.has(row) }
  prove every i in 1..rows.size { rows[i - 1].0 < rows[i].0 }
  prove every i in 1..saved.size { saved[i - 1].0 < saved[i].0 }
  proof same_members_sorted(rows, saved, (a, b) => a.0 < b.0)

  rows.map(((key, text)) => (key.1, text))
}

spec fn State.saved_in(self, round_id: Str) -> [(Text, Verse)] {
  @answers.entries().filter(row => row.0.0 == round_id).map(row => (row.0.1, row.1))
}

spec fn State.texts_in(self, round_id: Str) -> [Verse] {
  @saved_in(round_id).map(((_, text)) => text)
}
