// The tutor reads a closed round's answers without names, and picks the winner.
import calls
import text_search
import unicode
import server/backend { Tx, User }
import ../share/echo
import ../share/letters
import ../share/round_terms { Remark, Verse }
import ./access { RoundSeat }
import ./state { Round, State, Verdict }

// An entry stands for all the answers that have its wording. It's known only by its text, since an
// id could be traced to an author, or to the time at which it was sent.
pub data Entry { key text: Verse, count: Int = 1 }

// In alphabetical order. This is empty for all but the tutor, and while the round is open.
pub fn entries(db: State, seat: RoundSeat) -> List<Entry> {
  if not seat.is_judging() { return [] }
  entries_of(db.unsigned_answers(seat))
}

fn entries_of(answers: [Verse]) -> List<Entry> {
  var by_wording = Map<Text, Entry>()
  for text in answers.sorted_by(alphabetical_key) {
    by_wording.get_or_insert(echo.wording(text), Entry { text, count: 0 }).count += 1
  }

  by_wording.values()
}

// The letters decide, with a space for each break, and accents only settle a tie. In NFD an accent
// follows its letter, so a plain letter comes before an accented one.
fn alphabetical_key(answer: Str) -> (Text, List<Text>) {
  glyphs = letters.glyphs(echo.wording(answer))
  plain = glyphs.map(glyph => glyph.letter else " ").join("")
  (text_search.fold(plain), glyphs.map(glyph => unicode.nfd(glyph.shown)))
}

export mutation pick(
  user: User,
  edit db: State,
  edit tx: Tx,
  round_id: Text,
  winner: Verse,
  remarks: List<Remark>,
) {
  claim succeeds
    == (access.may(old db, user.id, round_id, :pick)
      and any author_id: Text { (old db).answer_by(round_id, author_id) == winner })
  claim if succeeds { db.rounds.row(round_id)?.verdict?.winner == winner }

  seat = access.round_for(db, user, round_id, :pick)
  if not db.has_answer(seat, winner) { fail calls.invalid("Pick one of this round's answers.") }
  verdict = Verdict { winner, remarks: one_for_each(entries(db, seat), remarks) }
  db.rounds.put(round_id, Round { ..seat.round, stage: :decided, since: tx.now, verdict })
}

// Leaves out any remark that's blank, or isn't about an entry.
fn one_for_each(entries: [Entry], remarks: [Remark]) -> List<Remark> {
  entries.filter_map(entry => {
    remarks.first_where(remark => remark.answer == entry.text and not remark.note.is_blank())
  })
}
