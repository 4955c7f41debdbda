// A proof that a screen doesn't depend on what its reader mustn't know. It asks for the screen,
// changes the secret, and asks again. Nothing calls it.
part of state

// Until the winner is picked, someone else's answer makes no difference to the round's page, for
// anyone but the tutor who is judging it.
pub fn hides_answer(
  edit db: State,
  user: User,
  round_id: Text,
  author_id: Text,
  other_answer: Verse,
) -> ProofOnly<Bool> fails nothing {
  claim result

  round = db.rounds.get(round_id) else return proof_only(true)
  is_judging = round.stage is :judging and db.is_tutor_of(round.class_id, user.id)
  is_secret = author_id != user.id and round.stage is not :decided and not is_judging
  if not (is_secret and db.answers.has((round_id, author_id))) { return proof_only(true) }

  before = outcome(() => rounds.one(user, db, round_id))
  db.answers.put((round_id, author_id), other_answer)
  after = outcome(() => rounds.one(user, db, round_id))
  proof_only(identical(before, after))
}

// A refusal could give a secret away too, so it's compared as well.
type Outcome<T, E> = replied(T) | refused(E)

fn outcome<T, E>(ask: fn() -> T fails E) -> Outcome<T, E> {
  :replied(ask() catch failure { return :refused(failure) })
}
