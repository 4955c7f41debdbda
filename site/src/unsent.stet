// What becomes of a round's unsent typing once its form has gone.
import drafts
import ../../share/round_terms { Verse }

fn drafts_in(round_id: Str) -> List<drafts.Summary> {
  drafts.all.filter(draft => draft.path == "/rounds/{round_id}")
}

// Stet quotes a draft in a notice when its form goes, unless its own list of them is drawn. That
// would show a tutor the answers of a round that was called off, and a player their text twice.
// The list itself is hidden, since it would too, and can ask for an answer to be sent again.
pub view NoQuoting() { <div hidden><drafts.UnsavedDrafts/></div> }

// For a player, once the round is no longer open. Their answer can't change now, so any other text
// hasn't been saved, whatever became of its send.
pub view UnsentAnswers(round_id: Text, saved: Verse?) {
  for draft in drafts_in(round_id) key draft.id {
    text = draft.unshown.first()?.text else continue
    if text != saved and not text.is_blank() {
      <div class="alert warning unsent" role="status">
        <p>"You typed " <q class="verse">{text}</q> ", and it hasn't been saved."</p>
        <button on.click={drafts.discard(draft)}>"Discard"</button>
      </div>
    }
  }
}

// For the tutor, once the round has ended.
pub view ForgetRemarks(round_id: Text) {
  live left = drafts_in(round_id)

  task erase {
    restart on @left

    await sleep(1s)  // Stet would quote a draft that went at the same moment as its form.
    for draft in @left { drafts.discard(draft) }
  }
}
