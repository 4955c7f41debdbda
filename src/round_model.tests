// One round, against a model that's written from NOTES.md and shares no code with the server.
import calls { CallErrorKind, Seen }
import server/scenarios { kill, move_clock, start, wait }
import ./answers
import ./closing
import ./helpers { Actor, Cast, answer, answering, monday_class }
import ./judging
import ./main { play }
import ./players
import ./rounds
import ./state { Stage }

with scenarios

// Ann has set "Gardd y llan". These are in the tutor's order, and the same words have the same
// rank.
pub table Words | typed: Str       | rank: Int | passes: Bool {
  grove         | "gwyrdd y llwyn" | 0         | true
  shouted_lake  | "Gwyrdd y llyn!" | 1         | true
  lake          | "gwyrdd y llyn"  | 1         | true
  lane          | "gwyrdd y lôn"   | 2         | false
}

pub table Rival | person: Actor {
  bo            | :bo
  cy            | :cy
}

// Ann takes the half line back, and Tia makes the moves that name nobody else.
pub type Move =
  | answer(Rival, Words)
  | change(Rival, from: Words, to: Words)
  | withdraw(Rival, Words)
  | take_back
  | close
  | pick(Words)
  | call_off
  | set_removed(Rival, Bool)
  | look(Actor)

pub data Sight {
  stage: Stage,
  count: Int,
  own: Text?,
  entries: List<(Text, Int)>,
  results: List<(Text, Text, Bool)>,  // each author and answer, and whether it won
}

pub type Reply = done | out_of_date | refused(CallErrorKind) | saw(Sight)

// ## The model

// `stage` is none once the half line has been taken back.
pub data Model {
  stage: Stage? = some(:open),
  answers: [Words?; 2] = [none, none],
  removed: [Bool; 2] = [false, false],
  winner: Words? = none,
}

pub fn Model.apply(edit self, move: Move) -> Reply {
  if move is :set_removed(rival, is_removed) {
    @removed[Int(rival)] = is_removed
    return :done
  }

  stage = @stage else return :refused(:not_found)
  match move {
    :answer(rival, words) => return @replace_answer(rival, none, words)
    :change(rival, from, to) => return @replace_answer(rival, from, to)
    :withdraw(rival, words) => return @replace_answer(rival, words, none)
    :look(person) => return @look(person, stage)
    :take_back if @sent().is_empty() => @stage = none
    :close if stage is :open => @close()
    :pick(words) if stage is :judging => {
      if not @sent().has(words) { return :refused(:invalid) }
      (@stage, @winner) = (some(:decided), some(words))
    }
    :call_off if stage is :open | :judging => @stage = :called_off
    else => return :refused(:forbidden)
  }

  :done
}

pub fn Model.close(edit self) {
  if @stage is some(:open) {
    @stage = if @sent().is_empty() { Stage.unanswered } else { Stage.judging }
  }
}

fn Model.sent(self) -> List<Words> { @answers.filter_map(words => words) }

fn Model.replace_answer(edit self, rival: Rival, was: Words?, now: Words?) -> Reply {
  if @removed[Int(rival)] or @stage is not some(:open) { return :refused(:forbidden) }
  saved = @answers[Int(rival)]
  if saved is none and now is none { return :done }
  if saved != was { return :out_of_date }
  if now?.passes == false { return :refused(:invalid) }
  @answers[Int(rival)] = now
  :done
}

fn Model.look(self, person: Actor, stage: Stage) -> Reply {
  rival = Rival.all.first_where(it => it.person == person)
  if rival is some(it) and @removed[Int(it)] { return :refused(:forbidden) }
  var sight = Sight { stage, count: @sent().size, own: none, entries: [], results: [] }
  if rival is some(it) and @answers[Int(it)] is some(words) { sight.own = Text(words.typed) }
  if person is :tia and stage is :judging {
    sent = @sent().sorted_by(words => Int(words))
    sight.entries =
      sent.chunks_by(words => words.rank).map(same => (Text(same[0].typed), Int(same.size)))
  }

  if @winner is some(winner) {
    for author in Rival.all {
      words = @answers[Int(author)] else continue
      sight.results.push((Text(author.name), Text(words.typed), words.rank == winner.rank))
    }

    sight.results.sort_by(result => not result.2)
  }

  :saw(sight)
}

// ## The server

pub data Match { cast: Cast, round_id: Text, rival_ids: List<Text> }

pub fn Match.new() -> Match {
  cast = monday_class()
  listed = cast.tia.send(Server.players.register(cast.id)).players
  rival_ids = listed.filter(player => player.name != "ann").map(player => player.id)
  Match { round_id: cast.new_round(), cast, rival_ids }
}

pub fn Match.make(self, move: Move) -> Reply {
  @send(move) catch e {
    if e.code == "changed_elsewhere" { Reply.out_of_date } else { Reply.refused(e.kind) }
  }
}

fn Match.send(self, move: Move) -> Reply {
  (id, tia) = (@round_id, @cast.tia)
  match move {
    :answer(rival, words) => _ = @cast.client(rival.person).send(answering(id, Text(words.typed)))
    :change(rival, from, to) =>
      _ = @cast.client(rival.person).send(answering(id, Text(to.typed), was: Text(from.typed)))
    :withdraw(rival, words) =>
      @cast.client(rival.person).send(Server.answers.withdraw(id, Seen.of(Text(words.typed))))
    :take_back => @cast.ann.send(Server.rounds.take_back(id))
    :close => tia.send(Server.closing.close(id))
    :pick(words) => tia.send(Server.judging.pick(id, Text(words.typed), []))
    :call_off => tia.send(Server.closing.call_off(id))
    :set_removed(rival, is_removed) =>
      tia.send(Server.players.set_removed(@cast.id, @rival_ids[Int(rival)], is_removed))
    :look(person) => {
      page = @cast.client(person).send(Server.rounds.one(id))
      return :saw(Sight {
        stage: page.card.stage,
        count: page.card.answer_count,
        own: page.own_answer,
        entries: page.entries.map(entry => (Text(entry.text), entry.count)),
        results: page.results.map(it => (it.author, it.text, it.is_winner)),
      })
    }
  }

  :done
}

// Makes the moves in turn, and compares each reply, and what everyone sees before and after it.
pub fn Match.follow(self, edit model: Model, moves: [Move]) {
  looks = Actor.all.map(person => Move.look(person))
  for move in looks + moves.flat_map(move => [move] + looks) {
    expect @make(move) == model.apply(move)
  }
}

// Drawn moves seldom get far into a round, so each run begins with one of these.
pub type Opening = fresh | answered | both_answered | closed

pub fn Opening.moves(self) -> List<Move> {
  all: List<Move> = [:answer(:bo, :lake), :answer(:cy, :shouted_lake), :close]
  all[..Int(self)]
}

type Upset = time_runs_out | crash
type Moves = List<Move> where it.size <= 6

test "a round goes as the model says, whatever happens in it" (
  opening: Opening,
  before: Moves,
  upset: Upset,
  after: Moves,
) {
  play(() => {
    game = Match()
    var model = Model {}
    game.follow(edit model, opening.moves() + before)
    match upset {
      :time_runs_out => {
        move_clock(24h)
        wait(3s)
        model.close()
      }
      :crash => {
        kill()
        start([])
      }
    }

    game.follow(edit model, after)
  })
}
