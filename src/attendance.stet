// What each player last answered, and how many rounds they've missed since. A round counts only
// once it has a winner or has closed with no answers, since who has answered any other is a secret.
import server/backend { User }
import ../share/alphabet { Alphabet }
import ./access { Seat }
import ./state { State }

// Who set a round, and who answered it.
pub data Turnout { round_id: Text, setter_id: Text, author_ids: Set<Text> }

// The class's rounds that count, in the order that they were set.
pub fn turnouts(db: State, user: User, seat: Seat) -> List<Turnout> {
  claim if access.is_in_class(db, user.id, seat.class_id) { succeeds }
  claim if succeeds { are_turnouts_of(db, seat.class_id, result) }

  access.decided_or_unanswered_round_ids(db, seat).map(id => turnout(db, user, id))
}

pub fn turnout(db: State, user: User, round_id: Str) -> Turnout {
  claim if succeeds { result.round_id == round_id and result.fits(db) }

  seat = access.round(db, user, round_id)
  Turnout {
    round_id,
    setter_id: seat.round.setter_id,
    author_ids: Set.of(db.signed_answers(seat).map(((author_id, _)) => author_id)),
  }
}

pub data LastAnswer {
  round_id: Text,
  half_line: Text,
  alphabet: Alphabet,
  missed_since: Int,
  is_quiet: Bool,
}

const missed_when_quiet = 3

pub fn last_answer(db: State, turnouts: [Turnout], player_id: Str) -> LastAnswer? {
  claim every class_id: Text {
    if are_turnouts_of(db, class_id, turnouts) { is_true_of(db, class_id, player_id, result) }
  }

  last = try turnouts.find_last_where(it => it.author_ids.has(player_id))
  round_id = turnouts[last].round_id
  round = db.rounds.get(round_id) else never
  missed_since = turnouts[last + 1..].count(it => it.setter_id != player_id)
  proof missed_after(db, turnouts, player_id, last)
  LastAnswer {
    round_id,
    half_line: round.half_line,
    alphabet: round.alphabet,
    missed_since,
    is_quiet: missed_since >= missed_when_quiet,
  }
}

// ## What the tutor is told, in NOTES.md's terms

pub spec fn is_true_of(db: State, class_id: Str, player_id: Str, shown: LastAnswer?) -> Bool {
  ids = access.decided_or_unanswered_in(db, class_id)
  last = shown else return every id in ids { not has_answered(db, player_id, id) }
  ids.has(last.round_id)
    and has_answered(db, player_id, last.round_id)
    and (every id in ids {
      if has_answered(db, player_id, id) { id <= last.round_id }
    })
    and db.rounds.row(last.round_id)?.half_line == last.half_line
    and last.missed_since == ids.count(id => id > last.round_id and has_missed(db, player_id, id))
    and last.is_quiet == (last.missed_since >= 3)
}

// An unanswered round has no answers, which is a rule in rules.stet.
spec fn has_answered(db: State, player_id: Str, round_id: Str) -> Bool {
  db.rounds.row(round_id)?.stage is some(:decided) and db.answer_by(round_id, player_id) is not none
}

spec fn has_missed(db: State, player_id: Str, round_id: Str) -> Bool {
  db.rounds.row(round_id)?.setter_id != player_id and not has_answered(db, player_id, round_id)
}

// Whichever rounds count, nobody is said to have missed more than they neither answered nor set.
pub proof fn is_never_blamed(db: State, class_id: Str, player_id: Str, last: LastAnswer) {
  require is_true_of(db, class_id, player_id, last)
  require every id: Text {
    if db.rounds.row(id)?.stage is some(:unanswered) { db.answer_by(id, player_id) is none }
  }

  claim last.missed_since <= db.rounds.entries().count(((id, round)) => {
    round.class_id == class_id
      and round.setter_id != player_id
      and db.answer_by(id, player_id) is none
  })

  prove every (id, round) in db.rounds.entries() { db.rounds.row(id) == round }
}

// ## Lemmas

spec fn are_turnouts_of(db: State, class_id: Str, turnouts: [Turnout]) -> Bool {
  turnouts.map(it => it.round_id) == access.decided_or_unanswered_in(db, class_id)
    and every it in turnouts { it.fits(db) }
}

spec fn Turnout.fits(self, db: State) -> Bool {
  db.rounds.row(@round_id)?.setter_id == @setter_id
    and every id: Text { @author_ids.has(id) == has_answered(db, id, @round_id) }
}

// After a player's last answer, they've missed each round that they didn't set.
proof fn missed_after(db: State, turnouts: [Turnout], player_id: Str, last: Int) {
  require 0 <= last < turnouts.size
  require every i in last + 1..turnouts.size { not turnouts[i].author_ids.has(player_id) }
  claim every class_id: Text {
    if are_turnouts_of(db, class_id, turnouts) {
      turnouts[last + 1..].count(it => it.setter_id != player_id)
        == access.decided_or_unanswered_in(db, class_id)
          .count(id => id > turnouts[last].round_id and has_missed(db, player_id, id))
    }
  } by {
    if are_turnouts_of(db, class_id, turnouts) {
      (ids, since) = (access.decided_or_unanswered_in(db, class_id), turnouts[last].round_id)
      prove every i in 0..turnouts.size { turnouts[i].round_id == ids[i] }
      prove every i in 0..turnouts.size { (ids[i] > since) == (i > last) }
      prove turnouts[..last + 1].count(
        it => it.round_id > since and has_missed(db, player_id, it.round_id)
      ) == 0
      prove turnouts[last + 1..].count(it => it.setter_id != player_id)
        == turnouts[last + 1..].count(
          it => it.round_id > since and has_missed(db, player_id, it.round_id)
        )
      prove turnouts[last + 1..].count(it => it.setter_id != player_id)
        == turnouts.count(it => it.round_id > since and has_missed(db, player_id, it.round_id))
    }
  }
}
