// What each player last answered, and how many rounds they've missed since. A round counts only
// once it has a winner or has closed with no answers, since who has answered any other is a secret.
import server/backend { User }
import ../share/alphabet { Alphabet }
import ./access { RoundSeat, Seat }
import ./state { State }

// Who set a round, and who answered it.
pub data Turnout { round_id: Text, setter_id: Text, author_ids: Set<Text> }

// The class's rounds that count, in the order that they were set.
pub fn turnouts(db: State, user: User, seat: Seat) -> List<Turnout> {
  access.settled_round_ids(db, seat).map(id => turnout(db, access.round(db, user, id)))
}

pub fn turnout(db: State, seat: RoundSeat) -> Turnout {
  Turnout {
    round_id: seat.round_id,
    setter_id: seat.round.setter_id,
    author_ids: Set.of(db.signed_answers(seat).map(((author_id, _)) => author_id)),
  }
}

pub data LastAnswer {
  round_id: Text,
  half_line: Text,
  alphabet: Alphabet,
  missed_since: Int,
  is_quiet: Bool,
}

const missed_when_quiet = 3

pub fn last_answer(db: State, turnouts: [Turnout], player_id: Str) -> LastAnswer? {
  last = try turnouts.find_last_where(it => it.author_ids.has(player_id))
  round_id = turnouts[last].round_id
  round = db.rounds.get(round_id) else never
  missed_since = turnouts[last + 1..].count(it => it.setter_id != player_id)
  LastAnswer {
    round_id,
    half_line: round.half_line,
    alphabet: round.alphabet,
    missed_since,
    is_quiet: missed_since >= missed_when_quiet,
  }
}
