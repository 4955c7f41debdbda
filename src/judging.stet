// The tutor reads a closed round's answers without names, and picks the winner.
import calls
import text_search
import unicode
import server/backend { Tx, User }
import ../share/echo
import ../share/letters
import ../share/round_terms { Remark, Verse }
import ./access { RoundSeat }
import ./state { Round, State, Verdict }

// An entry stands for all the answers that have its wording. It's known only by its text, since an
// id could be traced to an author, or to the time at which it was sent.
pub data Entry { key text: Verse, count: Int = 1 }

// In alphabetical order. This is empty for all but the tutor, and while the round is open.
pub fn entries(db: State, seat: RoundSeat) -> List<Entry> {
  claim every author_id: Text {
    if seat.is_judging() and db.answer_by(seat.round_id, author_id) is some(text) {
      result.any(entry => echo.wording(entry.text) == echo.wording(text))
    }
  }

  claim is_in_order(result)

  if not seat.is_judging() { return [] }
  entries_of(db.unsigned_answers(seat))
}

fn entries_of(answers: [Verse]) -> List<Entry> {
  // Every answer's words are there, and nothing else is.
  claim every text in answers {
    result.any(entry => echo.wording(entry.text) == echo.wording(text))
  }

  claim every entry in result { answers.has(entry.text) }
  claim is_in_order(result)

  var by_wording = Map<Text, Entry>()
  in_order = answers.sorted_by(alphabetical_key)
  prove every i in 1..in_order.size {
    alphabetical_key(in_order[i - 1]) <= alphabetical_key(in_order[i])
  }

  for at, text in in_order {
    spec so_far = by_wording.entry_list()

    invariant every wording, entry in by_wording {
      wording == echo.wording(entry.text) and answers.has(entry.text)
    }

    invariant every i in 0..at { by_wording.has(echo.wording(in_order[i])) }
    invariant if at < in_order.size and so_far.size > 0 {
      alphabetical_key(so_far[so_far.size - 1].value.text) <= alphabetical_key(in_order[at])
    }

    invariant every i in 1..so_far.size {
      alphabetical_key(so_far[i - 1].value.text) <= alphabetical_key(so_far[i].value.text)
    }

    by_wording.get_or_insert(echo.wording(text), Entry { text, count: 0 }).count += 1
  }

  prove every text in answers { by_wording.has(echo.wording(text)) }
  by_wording.values()
}

// The letters decide, with a space for each break, and accents only settle a tie. In NFD an accent
// follows its letter, and the NUL that ends each letter is lower than any accent. So a plain letter
// comes before an accented one.
fn alphabetical_key(answer: Str) -> (Text, Text) {
  glyphs = letters.glyphs(echo.wording(answer))
  plain = glyphs.map(glyph => glyph.letter else " ").join("")
  (text_search.fold(plain), glyphs.map(glyph => unicode.nfd(glyph.shown)).join("\u{0}"))
}

// The entries are sorted, and no two have the same words.
spec fn is_in_order(listed: [Entry]) -> Bool {
  (every i in 1..listed.size {
    alphabetical_key(listed[i - 1].text) <= alphabetical_key(listed[i].text)
  })
    and every j in 0..listed.size {
      every i in 0..j { echo.wording(listed[i].text) != echo.wording(listed[j].text) }
    }
}

// A place in the order comes from the words alone, and not from how they were typed.
pub proof fn same_words_sort_alike(one: Str, other: Str) {
  require echo.wording(one) == echo.wording(other)
  claim alphabetical_key(one) == alphabetical_key(other)
}

export mutation pick(
  user: User,
  edit db: State,
  edit tx: Tx,
  round_id: Text,
  winner: Verse,
  remarks: List<Remark>,
) {
  claim succeeds
    == (access.may(old db, user.id, round_id, :pick)
      and any author_id: Text { (old db).answer_by(round_id, author_id) == winner })
  claim if succeeds { db.rounds.row(round_id)?.verdict?.winner == winner }

  seat = access.round_for(db, user, round_id, :pick)
  if not db.has_answer(seat, winner) { fail calls.invalid("Pick one of this round's answers.") }
  verdict = Verdict { winner, remarks: one_for_each(entries(db, seat), remarks) }
  db.rounds.put(round_id, Round { ..seat.round, stage: :decided, since: tx.now, verdict })
}

// Leaves out any remark that's blank, or isn't about an entry.
fn one_for_each(entries: [Entry], remarks: [Remark]) -> List<Remark> {
  entries.filter_map(entry => {
    remarks.first_where(remark => remark.answer == entry.text and not remark.note.is_blank())
  })
}
