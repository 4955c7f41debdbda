// What the server saves. Rows are held in memory, and each change is synced to a log on disk before
// the reply is sent.
part rules
part sealed
part secrecy

import server/members
import server/saved_state
import server/store
import ../share/alphabet { Alphabet }
import ../share/echo
import ../share/halves
import ../share/round_terms { Form, Remark, Verse }
import ./access { RoundSeat }
import ./roles { Role }

// A form shows the message that follows each `where`.
pub type UserName = Text
  where not it.is_blank() and it.char_count() <= 100, "Enter a name of up to 100 characters."

pub type ClassName = Text
  where not it.is_blank() and it.char_count() <= 60, "Enter a name of up to 60 characters."

// Whoever has the `code` can join.
pub data Class { name: ClassName, tutor_id: Text, code: Text, alphabet: Alphabet }

pub data ClassIndexes { tutor: store.Index<Text>, code: store.Index<Text> }

pub ClassIndexes is store.Indexes<Text, Class> {
  fn add_keys(edit self, _id: Text, class: Class) {
    @tutor.add(class.tutor_id)
    @code.add_unique(class.code)
  }
}

// A player who is removed keeps their row, so that the code doesn't let them straight back in.
pub data Player { is_removed: Bool = false }

pub data PlayerIndexes { playing: store.Index<Text> }

pub PlayerIndexes is store.Indexes<(Text, Text), Player> {
  fn add_keys(edit self, key: (Text, Text), player: Player) {
    if not player.is_removed { @playing.add(key.1) }
  }
}

// A round is under way while it's open or being judged, and is finished in the other stages. When
// it closes, it's judged and then decided if it has answers, and is unanswered if it has none. Any
// round that's under way can be called off.
pub type Stage = open | judging | decided | unanswered | called_off

// Every answer that has the winner's wording wins.
pub data Verdict { winner: Verse, remarks: List<Remark> }

// A round keeps its own copy of the class's alphabet, so that an answer which passed always will.
pub data Round {
  class_id: Text,
  setter_id: Text,
  half_line: Verse,
  alphabet: Alphabet,
  form: Form = :strict,
  closes_at: Moment,
  stage: Stage = :open,
  since: Moment,  // when it reached that stage
  verdict: Verdict? = none,
} where (stage is :decided) == (verdict is not none)

pub data RoundIndexes {
  closes: store.Due,
  under_way: store.Index<Text>,                    // by class
  under_way_by_setter: store.Index<(Text, Text)>,  // by class and setter
  finished: store.Index<(Text, Moment)>,           // by class, in the order that they ended
  decided: store.Index<(Text, Moment)>,            // the same, for those that have a winner
  decided_or_unanswered: store.Index<Text>,        // by class
}

pub RoundIndexes is store.Indexes<Text, Round> {
  fn add_keys(edit self, _id: Text, round: Round) {
    if round.stage is :open { @closes.add(round.closes_at) }
    if round.stage is :open | :judging {
      @under_way.add(round.class_id)
      @under_way_by_setter.add((round.class_id, round.setter_id))
    } else {
      @finished.add((round.class_id, round.since))
    }

    if round.stage is :decided { @decided.add((round.class_id, round.since)) }
    if round.stage is :decided | :unanswered { @decided_or_unanswered.add(round.class_id) }
  }
}

pub data InviterIndexes { inviter: store.Index<Text> }

pub InviterIndexes is store.Indexes<Text, Text> {
  fn add_keys(edit self, _invitee_id: Text, inviter_id: Text) { @inviter.add(inviter_id) }
}

pub type State {
  // By user id. Show these to others, and not email addresses.
  pub names: store.Table<Text, UserName> = store.Table(),

  // The id of whoever last invited someone, by that person's id. It stays once they've accepted.
  pub inviters: store.Table<Text, Text, store.InMemory, InviterIndexes> = store.Table(),
  pub classes: store.Table<Text, Class, store.InMemory, ClassIndexes> = store.Table(),

  // By class id and user id.
  pub players: store.Table<(Text, Text), Player, store.InMemory, PlayerIndexes> = store.Table(),
  pub rounds: store.Table<Text, Round, store.InMemory, RoundIndexes> = store.Table(),

  // By round id and author's id. Other modules have to go through sealed.stet.
  answers: store.Table<(Text, Text), Verse> = store.Table(),
}

pub State is store.Tables

pub const database = saved_state.Database<State>.new()

// Users sign in with an email address that they've shown is theirs. Their session is in a cookie.
pub const store_options: saved_state.Options = saved_state.Options {
  members: members.Options {
    token_transport: :cookie,
    names: :confirmed_emails,
    // So that an admin who leaves can be removed by another.
    top_role: Role.admin.rank(),
  },
}
