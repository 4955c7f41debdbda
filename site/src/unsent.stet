// What becomes of a round's unsent typing once its form has gone.
import drafts

fn drafts_in(round_id: Str) -> List<drafts.Summary> {
  drafts.all.filter(draft => draft.path == "/rounds/{round_id}")
}

// Stet quotes a draft in a notice when its form goes, unless its own list of them is drawn. That
// would show a tutor the answers of a round that was called off.
pub view NoQuoting() {<div hidden><drafts.UnsavedDrafts/></div>}

// For the tutor, once the round has ended.
pub view ForgetRemarks(round_id: Text) {
  live left = drafts_in(round_id)

  task erase {
    restart on @left

    await sleep(1s)  // Stet would quote a draft that went at the same moment as its form.
    for draft in @left { drafts.discard(draft) }
  }
}
