// How each player has done. A round counts only once it has a winner, or the figures would show who
// has answered one that's still secret.
import fields
import server/backend { User }
import ./access
import ./account
import ./results
import ./state { State }

pub data Standing {
  id: Text,
  name: Text,
  is_me: Bool,
  place: Int = 1,
  wins: Int = 0,
  answers: Int = 0,
  half_lines: Int = 0,
}

pub Standing is fields.Fields

export query list(user: User, db: State, class_id: Text) -> List<Standing> {
  seat = access.seat(db, user, class_id)
  var by_id = Map<Text, Standing>()
  for id in access.player_ids(db, seat) {
    by_id[id] = Standing { id, name: account.name_of(db, id), is_me: id == user.id }
  }

  for round_id in access.decided_round_ids(db, seat) {
    round_seat = access.round(db, user, round_id)
    if edit by_id.get(round_seat.round.setter_id) is some(setter) { setter.half_lines += 1 }
    for answer in results.answers(db, round_seat) {
      if edit by_id.get(answer.author_id) is some(author) {
        author.answers += 1
        if answer.is_winner { author.wins += 1 }
      }
    }
  }

  ranked(by_id.values())
}

// Players with as many wins share a place, and the next place is skipped.
fn ranked(standings: [Standing]) -> List<Standing> {
  standings
    .map(own => Standing { ..own, place: 1 + standings.count(other => other.wins > own.wins) })
    .sorted_by(standing => (standing.place, account.name_order(standing.name)))
}
