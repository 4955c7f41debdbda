// The rules that every change has to follow, whichever mutation or job made it. If one is broken,
// nothing is saved. `stet prove` shows that none with a `proved require` ever is.
part of state

pub State is saved_state.Stored {
  keeps_members = true
  keeps_jobs = true
  staff_role = Role.tutor.rank()  // The lowest rank for an export that takes `Staff`.

  fn rules(before: State, after: State, edit tx: saved_state.Tx) {
    // A new table won't compile until it's listed here.
    State { names, inviters, classes, players, rounds, answers } = after
    is_staff = tx.role >= Role.tutor.rank()

    only_own_name = names.all_changes(before.names, (member_id, _, _) => member_id == tx.user_id)
    tx.guard_rule("only a tutor can set someone else's name", only_own_name or is_staff)

    kept_inviters = tx.keeps_rule(
      "an invitation is recorded under whoever sends it",
      inviters.all_changes(before.inviters, (_, _, now) => now is none or now == tx.user_id),
    )
    proved require kept_inviters

    kept_classes = tx.keeps_rule(
      "only a tutor opens a class, and only they change it",
      classes.all_changes(before.classes, (_, was, now) => may_change_class(tx, was, now)),
    )
    proved require kept_classes

    kept_players = tx.keeps_rule(
      "people join for themselves, and only the tutor removes them or lets them back in",
      players.all_changes(before.players, (key, was, _) => before.may_change_player(tx, key, was)),
    )
    proved require kept_players

    kept_terms = tx.keeps_rule(
      "a half line is set by someone in the class, with its sounds, and never changes",
      rounds.all_changes(before.rounds, (_, was, now) => before.keeps_terms(tx, was, now)),
    )
    proved require kept_terms

    kept_something_to_answer = tx.keeps_rule(
      "a half line has a consonant to answer",
      rounds.all_changes(
        before.rounds,
        (_, was, now) => was is not none or leaves_something_to_answer(now),
      ),
    )
    proved require kept_something_to_answer

    kept_half_line_limit = tx.keeps_rule(
      "a player has at most 50 half lines under way in a class",
      rounds.all_changes(
        before.rounds,
        (_, was, now) => was is not none or after.keeps_half_line_limit(now),
      ),
    )
    proved require kept_half_line_limit

    kept_stages = tx.keeps_rule(
      "a round only moves forward, by its tutor or by the clock",
      rounds.all_changes(before.rounds, (_, was, now) => before.may_advance(tx, was, now)),
    )
    proved require kept_stages

    kept_closings = tx.keeps_rule(
      "a round closes as unanswered just when it has no answers",
      rounds.all_changes(before.rounds, (id, _, now) => after.closes_rightly(id, now)),
    )
    proved require kept_closings

    kept_winners = tx.keeps_rule(
      "the winner is one of the round's answers",
      rounds.all_changes(before.rounds, (id, _, now) => before.has_real_winner(id, now)),
    )
    proved require kept_winners

    kept_answered = tx.keeps_rule(
      "a round that has an answer isn't removed",
      rounds.all_changes(
        before.rounds,
        (id, _, _) => rounds.has(id) or answers.count_under(id) == 0,
      ),
    )
    proved require kept_answered

    kept_authors = tx.keeps_rule(
      "only a rival answers, in their own name, and only while the round is open",
      answers.all_changes(before.answers, (key, _, _) => before.may_change_answer(tx, key)),
    )
    proved require kept_authors

    kept_echoes = tx.keeps_rule(
      "only an answer that passes is saved",
      answers.all_changes(before.answers, (key, _, now) => after.passes(key.0, now)),
    )
    proved require kept_echoes
  }
}

// In each of these, `was` is none for a row that's being added, and `now` for one that's removed.

fn may_change_class(tx: saved_state.Tx, was: Class?, now: Class?) -> Bool {
  now?.tutor_id == tx.user_id
    and if was is some(class) { class.tutor_id == tx.user_id } else { tx.role >= Role.tutor.rank() }
}

fn State.may_change_player(self, tx: saved_state.Tx, key: (Text, Text), was: Player?) -> Bool {
  (class_id, player_id) = key
  is_tutor = @is_tutor_of(class_id, tx.user_id)
  if was is none { player_id == tx.user_id and not is_tutor } else { is_tutor }
}

fn State.keeps_terms(self, tx: saved_state.Tx, was: Round?, now: Round?) -> Bool {
  match (was, now) {
    (none, some(round)) => @may_set(tx, round)
    (some(round), none) => round.setter_id == tx.user_id or @is_tutor_of(round.class_id, tx.user_id)
    (some(earlier), some(later)) => {
      later == Round { ..earlier, stage: later.stage, since: later.since, verdict: later.verdict }
    }
    (none, none) => true
  }
}

fn State.may_set(self, tx: saved_state.Tx, round: Round) -> Bool {
  round.setter_id == tx.user_id
    and round.stage is :open
    and (@plays_in(round.class_id, tx.user_id) or @is_tutor_of(round.class_id, tx.user_id))
    and @classes.get(round.class_id)?.alphabet == round.alphabet
}

fn leaves_something_to_answer(now: Round?) -> Bool {
  round = now else return true
  not halves.to_answer(round.half_line, round.alphabet, round.form).is_empty()
}

fn State.keeps_half_line_limit(self, now: Round?) -> Bool {
  Round { class_id, setter_id, .. } = now else return true
  @is_tutor_of(class_id, setter_id)
    or @rounds.count_by(it => it.under_way_by_setter, (class_id, setter_id)) <= 50
}

fn State.may_advance(self, tx: saved_state.Tx, was: Round?, now: Round?) -> Bool {
  (some(round), some(later)) = (was, now) else return true
  is_tutor = @is_tutor_of(round.class_id, tx.user_id)
  match (round.stage, later.stage) {
    (:open, :judging | :unanswered) => is_tutor or tx.now >= round.closes_at
    (:judging, :decided) | (:open | :judging, :called_off) => is_tutor
    else => false
  }
}

fn State.closes_rightly(self, round_id: Str, now: Round?) -> Bool {
  match now?.stage {
    some(:unanswered) => @answers.count_under(round_id) == 0
    some(:judging) => @answers.count_under(round_id) > 0
    else => true
  }
}

fn State.has_real_winner(self, round_id: Str, now: Round?) -> Bool {
  verdict = now?.verdict else return true
  @is_answer(round_id, verdict.winner)
}

fn State.may_change_answer(self, tx: saved_state.Tx, key: (Text, Text)) -> Bool {
  (round_id, author_id) = key
  round = @rounds.get(round_id) else return false
  author_id == tx.user_id
    and @plays_in(round.class_id, author_id)
    and not @is_tutor_of(round.class_id, author_id)
    and author_id != round.setter_id
    and round.stage is :open
    and tx.now < round.closes_at
}

fn State.passes(self, round_id: Str, now: Verse?) -> Bool {
  answer = now else return true
  round = @rounds.get(round_id) else return false
  echo.check(round.half_line, answer, round.alphabet, round.form) is none
}

fn State.plays_in(self, class_id: Str, user_id: Str) -> Bool {
  @players.get((class_id, user_id))?.is_removed == false
}

fn State.is_tutor_of(self, class_id: Str, user_id: Str) -> Bool {
  @classes.get(class_id)?.tutor_id == user_id
}
