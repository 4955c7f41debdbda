// Who may see and do what. Queries and mutations get their rows from these functions, and don't
// test the user themselves.
import calls
import server/backend { Staff, User }
import server/members { Member }
import server/store
import ./class_code
import ./roles { Role }
import ./state { Class, Round, Stage, State }

// ## Accounts

// What a role lets someone do. Staff can open a class, list the accounts and delete an invitation.
// Those exports take `Staff`, so Stet checks the caller itself, by `staff_role` in rules.stet.
pub type Right = be_staff | invite(Role) | give_roles | disable | change_equals

table least_role_for(right: Right) -> Role {
  :be_staff or :invite(:player)             => :tutor
  :invite(_)                                => :admin
  :give_roles or :disable or :change_equals => :admin
}

fn has_right(rank: Int, right: Right) -> Bool { rank >= least_role_for(right).rank() }

pub fn check_right(staff: Staff, right: Right) {
  if not has_right(staff.role, right) { fail calls.forbidden("You aren't allowed to do that.") }
}

pub fn is_staff(user: User) -> Bool { has_right(user.role, :be_staff) }

pub fn is_admin(user: User) -> Bool { has_right(user.role, :give_roles) }

// Stet's members library refuses any other change to an account, so the page offers only these.
// Nobody can change their own, so an admin is always left.
pub fn may_change(staff: Staff, member: Member) -> Bool {
  member.role < staff.role
    or (member.role == staff.role
      and member.id != staff.id
      and has_right(staff.role, :change_equals))
}

// Whether they could send that invitation now, with the role that it has now.
pub fn could_invite(sender: Member, invitee: Member) -> Bool {
  not sender.disabled and has_right(sender.role, :invite(roles.with_rank(invitee.role)))
}

// ## Classes

// A user's place in a class. Only this module can make one, so no export can skip the check.
pub check Seat {
  pub readonly user_id: Text,
  pub readonly class_id: Text,
  pub readonly class: Class,
}

pub fn Seat.is_tutor(self) -> Bool { @class.tutor_id == @user_id }

// A stranger gets the same answer whether or not the class exists.
pub fn seat(db: State, user: User, class_id: Str) -> Seat {
  claim succeeds == is_in_class(db, user.id, class_id)
  claim if succeeds {
    result.user_id == user.id
      and result.class_id == class_id
      and db.classes.row(class_id) == result.class
  }

  class = db.classes.get(class_id) else fail not_found()
  if class.tutor_id != user.id {
    player = db.players.get((class_id, user.id)) else fail not_found()
    if player.is_removed { fail removed() }
  }

  Seat { user_id: user.id, class_id, class }
}

pub spec fn is_in_class(db: State, user_id: Str, class_id: Str) -> Bool {
  db.classes.row(class_id) is some(class)
    and (class.tutor_id == user_id or db.players.row((class_id, user_id))?.is_removed == false)
}

pub fn tutors_seat(db: State, user: User, class_id: Str) -> Seat {
  claim succeeds == (db.classes.row(class_id)?.tutor_id == user.id)

  found = seat(db, user, class_id)
  if not found.is_tutor() { fail calls.forbidden(only_tutor) }
  found
}

// The classes that the user teaches, and then those that they play in.
pub fn class_ids(db: State, user: User) -> List<Text> {
  played = db.players.all_with_key(it => it.playing, user.id).keys().map(key => key.0)
  db.classes.all_with_key(it => it.tutor, user.id).keys() + played
}

// This leaves out those who have been removed.
pub fn player_ids(db: State, seat: Seat) -> List<Text> {
  keys = db.players.all().under(seat.class_id).keys()
  keys.filter(key => db.players.get(key)?.is_removed == false).map(key => key.1)
}

// Whoever has a class's code may join it, unless its tutor has removed them.
pub fn class_to_join(db: State, user: User, code: Str) -> (Text, Class) {
  (id, class) = db.classes.find(it => it.code, class_code.normalize(code))
    else fail calls.invalid("No class has that code. Ask your tutor for it.", field: "code")
  if db.players.get((id, user.id))?.is_removed == true { fail removed() }
  (id, class)
}

// ## Rounds

// A tutor who sets a half line is still that round's tutor.
pub type Part = tutor | setter | rival

// A user's place in a round of one of their classes.
pub check RoundSeat {
  pub readonly user_id: Text,
  pub readonly round_id: Text,
  pub readonly round: Round,
  pub readonly class: Class,
}

pub fn RoundSeat.part(self) -> Part {
  if @class.tutor_id == @user_id { return :tutor }
  if @round.setter_id == @user_id { :setter } else { :rival }
}

pub fn RoundSeat.is_judging(self) -> Bool { @part() is :tutor and @round.stage is :judging }

// The board has every round that's under way, so without a limit one player could make it too large
// to load.
const most_under_way = 50

pub fn setters_seat(db: State, user: User, class_id: Str) -> Seat {
  found = seat(db, user, class_id)
  under_way = db.rounds.count_by(it => it.under_way_by_setter, (class_id, user.id))
  if not found.is_tutor() and under_way >= most_under_way {
    fail calls.forbidden(
      "You have {most_under_way} half lines under way here. Wait for one to end, or take one back."
    )
  }

  found
}

pub fn under_way_round_ids(db: State, seat: Seat) -> List<Text> {
  db.rounds.all_with_key(it => it.under_way, seat.class_id).keys()
}

// The one that ended last comes first.
pub fn finished_round_ids(db: State, seat: Seat, limit: Size) -> List<Text> {
  db.rounds.all_by(it => it.finished).under(seat.class_id).reversed().limit(limit).keys()
}

// Ids sort in the order that they were made, so the one that was set first comes first.
pub fn decided_or_unanswered_round_ids(db: State, seat: Seat) -> List<Text> {
  claim result == decided_or_unanswered_in(db, seat.class_id)

  ids = db.rounds.all_with_key(it => it.decided_or_unanswered, seat.class_id).keys()
  spec saved = decided_or_unanswered_in(db, seat.class_id)
  prove every id in ids { saved.has(id) }
  prove every id in saved { ids.has(id) }
  proof same_members_sorted(ids, saved, (a, b) => a < b)
  ids
}

pub spec fn decided_or_unanswered_in(db: State, class_id: Str) -> [Text] {
  claim every i in 1..result.size { result[i - 1] < result[i] }
  claim every id: Text {
    result.has(id)
      == (db.rounds.row(id) is some(saved)
        and saved.class_id == class_id
        and saved.stage is :decided | :unanswered)
  }

  db.rounds.entries()
    .filter(row => row.1.class_id == class_id and row.1.stage is :decided | :unanswered)
    .map(row => row.0)
}

pub fn decided_round_ids(db: State, seat: Seat) -> List<Text> {
  db.rounds.all_by(it => it.decided).under(seat.class_id).keys()
}

pub fn decided_round_page(db: State, seat: Seat, cursor: Str, limit: Size) -> store.Page<Text> {
  latest_first = db.rounds.all_by(it => it.decided).under(seat.class_id).reversed()
  latest_first.page(cursor, limit, (id, _) => some(copy id))
}

pub fn round(db: State, user: User, round_id: Str) -> RoundSeat {
  claim succeeds
    == (db.rounds.row(round_id) is some(asked) and is_in_class(db, user.id, asked.class_id))
  claim if succeeds {
    result.round_id == round_id and result.belongs_to(user.id, db)
  }

  saved = db.rounds.get(round_id) else fail not_found()
  class = seat(db, user, saved.class_id).class
  RoundSeat { user_id: user.id, round_id, round: saved, class }
}

pub fn rounds(db: State, user: User, round_ids: [Text]) -> List<RoundSeat> {
  claim if succeeds { result.map(seat => seat.round_id) == round_ids }
  claim if succeeds {
    every seat in result { seat.belongs_to(user.id, db) }
  }

  round_ids.map(id => round(db, user, id))
}

// The seat is this user's, in a class of theirs, and has the rows as they're saved.
pub spec fn RoundSeat.belongs_to(self, user_id: Str, db: State) -> Bool {
  @user_id == user_id
    and db.rounds.row(@round_id) == @round
    and db.classes.row(@round.class_id) == @class
    and is_in_class(db, user_id, @round.class_id)
}

pub type Action = answer | take_back | close | pick | call_off

// Returns the seat if the user may do `action` in this round. Otherwise they're told why not.
pub fn round_for(db: State, user: User, round_id: Str, action: Action) -> RoundSeat {
  claim succeeds == may(db, user.id, round_id, action)

  found = round(db, user, round_id)
  is_answered = db.answer_count(round_id) > 0
  if round_rules(action, found.part(), found.round.stage, is_answered) is some(reason) {
    fail calls.forbidden(reason)
  }

  found
}

// Who may do what in a round, in NOTES.md's terms and not the table's.
pub spec fn may(db: State, user_id: Str, round_id: Str, action: Action) -> Bool {
  Round { class_id, setter_id, stage, .. } = db.rounds.row(round_id) else return false
  is_tutor = db.classes.row(class_id)?.tutor_id == user_id
  is_in_class(db, user_id, class_id) and match action {
    :answer => not is_tutor and user_id != setter_id and stage is :open
    :take_back => (is_tutor or user_id == setter_id) and db.answer_count(round_id) == 0
    :close => is_tutor and stage is :open
    :pick => is_tutor and stage is :judging
    :call_off => is_tutor and stage is :open | :judging
  }
}

// The page offers only these, so it never offers what the server would refuse.
pub fn allowed(db: State, seat: RoundSeat) -> List<Action> {
  claim every action: Action {
    if seat.belongs_to(seat.user_id, db) {
      result.has(action) == may(db, seat.user_id, seat.round_id, action)
    }
  }

  allowed_for(seat.part(), seat.round.stage, is_answered: db.answer_count(seat.round_id) > 0)
}

fn allowed_for(part: Part, stage: Stage, is_answered: Bool) -> List<Action> {
  Action.all.filter(action => round_rules(action, part, stage, is_answered) is none)
}

const only_tutor = "Only the class's tutor can do that."
pub const too_late = "This round has closed, so its answers can't change."

// The first row that matches wins.
table round_rules(action: Action, part: Part, stage: Stage, is_answered: Bool) -> Str? {
  :answer            | :tutor            | _                 | _     => "The tutor judges the answers, so can't send one."
  :answer            | :setter           | _                 | _     => "You can't answer your own half line."
  :answer            | :rival            | :open             | _     => none
  :answer            | :rival            | _                 | _     => too_late
  :take_back         | :rival            | _                 | _     => "Only its setter or the tutor can take back a half line."
  :take_back         | _                 | _                 | true  => "Someone has answered it, so it can't be taken back."
  :take_back         | _                 | _                 | false => none
  _                  | :setter or :rival | _                 | _     => only_tutor
  :close             | :tutor            | :open             | _     => none
  :close             | :tutor            | _                 | _     => "This round has already closed."
  :pick              | :tutor            | :open             | _     => "Close the round before you pick its winner."
  :pick              | :tutor            | :judging          | _     => none
  :call_off          | :tutor            | :open or :judging | _     => none
  :pick or :call_off | :tutor            | _                 | _     => "This round has already ended."
}

fn not_found() -> calls.CallError {
  calls.not_found("There's nothing here, or it isn't in a class of yours.")
}

fn removed() -> calls.CallError {
  calls.forbidden("The tutor has removed you from that class.")
}
