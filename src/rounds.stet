// Setting a half line, and the rounds that a class has under way.
import calls
import server/backend { Tx, User }
import ../share/alphabet { Alphabet }
import ../share/halves
import ../share/round_terms { Form, Span, Verse }
import ./access { Action, Part, RoundSeat }
import ./account
import ./judging { Entry }
import ./results { SignedAnswer }
import ./state { Round, Stage, State }

// What everyone in a class may know of a round. `part` and `has_answered` are about whoever asked.
pub data RoundCard {
  key id: Text,
  half_line: Text,
  alphabet: Alphabet,
  form: Form,
  setter: Text,
  closes_at: Moment,
  stage: Stage,
  since: Moment,
  answer_count: Int,
  part: Part,
  has_answered: Bool,
  picked: Verse?,  // as the tutor read it, since joint winners may have typed it differently
  winners: List<SignedAnswer>,
}

pub fn card(db: State, seat: RoundSeat) -> RoundCard {
  RoundCard {
    id: seat.round_id,
    half_line: seat.round.half_line,
    alphabet: seat.round.alphabet,
    form: seat.round.form,
    setter: account.name_of(db, seat.round.setter_id),
    closes_at: seat.round.closes_at,
    stage: seat.round.stage,
    since: seat.round.since,
    answer_count: db.answer_count(seat.round_id),
    part: seat.part(),
    has_answered: db.own_answer(seat) is not none,
    picked: seat.round.verdict?.winner,
    winners: results.answers(db, seat).filter(answer => answer.is_winner),
  }
}

pub data Board { open: List<RoundCard>, judging: List<RoundCard>, finished: List<RoundCard> }

const finished_on_board = 5

// The round that closes soonest comes first, and so does the one that has waited longest for a
// winner.
export query board(user: User, db: State, class_id: Text) -> Board {
  seat = access.seat(db, user, class_id)
  under_way = cards(db, user, access.under_way_round_ids(db, seat))
  Board {
    open: under_way.filter(it => it.stage is :open).sorted_by(it => it.closes_at),
    judging: under_way.filter(it => it.stage is :judging).sorted_by(it => it.since),
    finished: cards(db, user, access.finished_round_ids(db, seat, finished_on_board)),
  }
}

pub fn cards(db: State, user: User, ids: [Text]) -> List<RoundCard> {
  access.rounds(db, user, ids).map(seat => card(db, seat))
}

pub data RoundPage {
  card: RoundCard,
  class_id: Text,
  class_name: Text,
  own_answer: Verse?,
  entries: List<Entry>,
  results: List<SignedAnswer>,
  allowed: List<Action>,
}

export query one(user: User, db: State, id: Text) -> RoundPage {
  seat = access.round(db, user, id)
  RoundPage {
    card: card(db, seat),
    class_id: seat.round.class_id,
    class_name: seat.class.name,
    own_answer: db.own_answer(seat),
    entries: judging.entries(db, seat),
    results: results.answers(db, seat),
    allowed: access.allowed(db, seat),
  }
}

// Returns the new round's id.
export mutation set(
  user: User,
  edit db: State,
  edit tx: Tx,
  class_id: Text,
  half_line: Verse,
  span: Span,
  form: Form = :strict,
) -> Text {
  claim succeeds
    == (access.is_in_class(old db, user.id, class_id)
      and (old db).classes.row(class_id) is some(class)
      and (class.tutor_id == user.id
        or (old db).rounds.count_by(it => it.under_way_by_setter, (class_id, user.id)) < 50)
      and not halves.to_answer(half_line, class.alphabet, form).is_empty())
  claim if succeeds {
    db.rounds.row(result) is some(round)
      and round.class_id == class_id
      and round.half_line == half_line
      and round.form == form
      and round.closes_at == tx.now + span.length
  }

  alphabet = access.setters_seat(db, user, class_id).class.alphabet
  if_no_consonant = "A half line needs at least one consonant to answer."
  if halves.why_refused(half_line, alphabet, form, if_no_consonant) is some(reason) {
    fail calls.invalid(reason, field: "half_line")
  }

  id = tx.new_id()
  closes_at = tx.now + span.length
  db.rounds.insert(id, Round {
    class_id,
    setter_id: user.id,
    half_line,
    alphabet,
    form,
    closes_at,
    since: tx.now,
  })

  id
}

// A half line never changes, so this is how a slip of the pen is put right.
export mutation take_back(user: User, edit db: State, id: Text) {
  claim succeeds == access.may(old db, user.id, id, :take_back)
  claim if succeeds { db.rounds.row(id) is none }

  _ = access.round_for(db, user, id, :take_back)
  db.rounds.remove(id)
}
