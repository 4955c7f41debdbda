// What the whole class sees once a winner has been picked.
import ../share/echo
import ./access { RoundSeat }
import ./account
import ./state { State }

pub data SignedAnswer {
  key author_id: Text,
  author: Text,
  text: Text,
  remark: Text?,
  is_winner: Bool,
  is_mine: Bool,
}

// The winners come first. This is empty until there is one.
pub fn answers(db: State, seat: RoundSeat) -> List<SignedAnswer> {
  // Each answer is shown under its own author, and wins just when it has the words that were
  // picked.
  claim every answer in result {
    db.answer_by(seat.round_id, answer.author_id) == answer.text
      and seat.round.verdict is some(picked)
      and answer.is_winner == (echo.wording(answer.text) == echo.wording(picked.winner))
  }

  // Nobody's is left out.
  claim every author_id: Text {
    if seat.round.stage is :decided and db.answer_by(seat.round_id, author_id) is not none {
      result.any(answer => answer.author_id == author_id)
    }
  }

  verdict = seat.round.verdict else return []
  winning = echo.wording(verdict.winner)
  remarks = Map.of(verdict.remarks, remark => (echo.wording(remark.answer), remark.note))
  signed = db.signed_answers(seat).map(((author_id, text)) => {
    wording = echo.wording(text)
    SignedAnswer {
      author_id,
      author: account.name_of(db, author_id),
      text,
      remark: remarks.get(wording),
      is_winner: wording == winning,
      is_mine: author_id == seat.user_id,
    }
  })

  signed.sorted_by(answer => (not answer.is_winner, account.name_order(answer.author)))
}
