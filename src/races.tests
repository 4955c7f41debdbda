// Moves that are made at the same time. Their replies, and what everyone sees afterwards, have to
// be what the model gives for some order of them.
import concurrency_check { Timing }
import tasks
import server/scenarios { move_clock, wait }
import ./helpers { Actor }
import ./main { play }
import ./round_model { Match, Model, Move, Opening, Reply }
import ./rounds

with scenarios

// Each caller makes their moves in turn, while the others make theirs.
fn race(opening: Opening, callers: [List<Move>]) {
  game = Match()
  var model = Model {}
  game.follow(edit model, opening.moves())
  raced = simulate(only: [], () => tasks.map(callers, moves => record(game, moves)))
  wait(1s)
  seen = record(game, Actor.all.map(person => Move.look(person)))
  calls = concurrency_check.merge(raced + [seen])
  expect calls.all(call => call.result is not none)
  expect concurrency_check.find_violation(
    model,
    calls,
    (edit it, call) => call.result == it.apply(call.request),
  ) is none
}

fn record(game: Match, moves: [Move]) -> List<concurrency_check.Call<Move, Reply>> {
  moves.map(move => concurrency_check.call(move, Timing {}, it => game.make(it)))
}

// The outcome of each of these depends on which move comes first.
const clashes: List<(Opening, Move, Move)> = [
  (:fresh, :answer(:bo, :lake), :answer(:bo, :grove)),
  (:fresh, :answer(:bo, :lake), :take_back),
  (:fresh, :answer(:bo, :lake), :close),
  (:fresh, :answer(:bo, :lake), :call_off),
  (:fresh, :answer(:bo, :lake), :set_removed(:bo, true)),
  (:fresh, :take_back, :close),
  (:answered, :change(:bo, :lake, :grove), :withdraw(:bo, :lake)),
  (:answered, :change(:bo, :lake, :grove), :close),
  (:answered, :withdraw(:bo, :lake), :take_back),
  (:answered, :withdraw(:bo, :lake), :close),
  (:answered, :close, :call_off),
  (:answered, :close, :pick(:lake)),
  (:closed, :pick(:lake), :pick(:shouted_lake)),
  (:closed, :pick(:lake), :call_off),
]

test "of two moves that clash, one comes first, and the tutor never sees either half made" {
  (opening, one, other) = clashes[each(0..clashes.size)]
  callers: List<List<Move>> = [[one], [other], [:look(:tia)]]
  play(() => race(opening, if each(false, true) { callers.reversed() } else { callers }))
}

type Turns = List<Move> where 1 <= it.size <= 3

test "whatever three callers do at once, some order of their moves explains it" (
  opening: Opening,
  first: Turns,
  second: Turns,
  third: Turns,
) {
  play(() => race(opening, [first, second, third]))
}

test "an answer that races the clock is in the round just if it was accepted" {
  head_start = each(0ms, 1ms, 2ms, 5ms, 20ms)
  play(() => {
    game = Match()
    closes_at = game.cast.bo.send(Server.rounds.one(game.round_id)).card.closes_at
    move_clock(closes_at - Clock.now() - 5s)
    wait(closes_at - Clock.now() - head_start)
    moves: List<Move> = [:answer(:bo, :lake), :answer(:cy, :grove)]
    replies = simulate(only: [], () => tasks.map(moves, move => game.make(move)))
    wait(3s)

    var model = Model {}
    for i, move in moves {
      if replies[i] is :done {
        _ = model.apply(move)
      } else {
        expect replies[i] == :refused(:forbidden)
      }
    }

    model.close()
    game.follow(edit model, [])
  })
}
