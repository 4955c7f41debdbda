// How each player has done. A round counts only once it has a winner, or the figures would show who
// has answered one that's still secret.
import fields
import server/backend { User }
import ./access { RoundSeat }
import ./account
import ./results { SignedAnswer }
import ./state { State }

pub data Standing {
  id: Text,
  name: Text,
  is_me: Bool,
  place: Int = 1,
  wins: Int = 0,
  answers: Int = 0,
  half_lines: Int = 0,
}

pub Standing is fields.Fields

export query list(user: User, db: State, class_id: Text) -> List<Standing> {
  seat = access.seat(db, user, class_id)
  players = access.player_ids(db, seat)
    .map(id => Standing { id, name: account.name_of(db, id), is_me: id == user.id })
  decided = access.rounds(db, user, access.decided_round_ids(db, seat))
  ranked(tally(players, decided.map(round => credits(round, results.answers(db, round)))))
}

// Who set a round, and who answered it and whether they won.
data Credits { setter_id: Text, authors: List<(Text, Bool)> }

fn credits(seat: RoundSeat, answers: [SignedAnswer]) -> Credits {
  Credits {
    setter_id: seat.round.setter_id,
    authors: answers.map(answer => (answer.author_id, answer.is_winner)),
  }
}

// This isn't given the State, since no_leaks.stet can't follow a loop that reads the answers.
fn tally(players: [Standing], rounds: [Credits]) -> List<Standing> {
  var by_id = Map.of(players, player => (player.id, player))
  for round in rounds {
    if edit by_id.get(round.setter_id) is some(setter) { setter.half_lines += 1 }
    for (author_id, is_winner) in round.authors {
      if edit by_id.get(author_id) is some(author) {
        author.answers += 1
        if is_winner { author.wins += 1 }
      }
    }
  }

  by_id.values()
}

// Players with as many wins share a place, and the next place is skipped.
fn ranked(standings: [Standing]) -> List<Standing> {
  standings
    .map(own => Standing { ..own, place: 1 + standings.count(other => other.wins > own.wins) })
    .sorted_by(standing => (standing.place, account.name_order(standing.name)))
}
