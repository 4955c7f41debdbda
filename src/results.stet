// What the whole class sees once a winner has been picked.
import ../share/echo
import ./access { RoundSeat }
import ./account
import ./state { State }

pub data SignedAnswer {
  key author_id: Text,
  author: Text,
  text: Text,
  remark: Text?,
  is_winner: Bool,
  is_mine: Bool,
}

// The winners come first. This is empty until there is one.
pub fn answers(db: State, seat: RoundSeat) -> List<SignedAnswer> {
  verdict = seat.round.verdict else return []
  winning = echo.wording(verdict.winner)
  remarks = Map.of(verdict.remarks, remark => (echo.wording(remark.answer), remark.note))
  signed = db.signed_answers(seat).map(((author_id, text)) => {
    wording = echo.wording(text)
    SignedAnswer {
      author_id,
      author: account.name_of(db, author_id),
      text,
      remark: remarks.get(wording),
      is_winner: wording == winning,
      is_mine: author_id == seat.user_id,
    }
  })

  signed.sorted_by(answer => (not answer.is_winner, account.name_order(answer.author)))
}
