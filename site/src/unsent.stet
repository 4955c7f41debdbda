// All that becomes of unsent typing, in the order that it happens.
//
// 1. While its form is there, the form's `drafts.Autosave` keeps it on the device, as a draft that
//    belongs to the screen's address. The forms for an answer, for remarks and for the sounds have
//    one. Stet keeps other fields for a while by itself.
// 2. If a player withdraws their answer, an edit of it stays, and `SendButton` sends it.
// 3. Once a round's form has gone, an answer is quoted and remarks are erased, as `fate_in` says.
// 4. `sign_out` erases everything, since a rival may use the device next.
import calls { Call }
import drafts
import editing { Draft }
import notices
import router
import ../../share/round_terms { Verse }
import ../../src/rounds { RoundPage }

// The id of the round whose screen is at `path`.
fn round_at(path: Str) -> Str? { path.strip_prefix("/rounds/") }

fn drafts_in(round_id: Str) -> List<drafts.Summary> {
  drafts.all.filter(draft => round_at(draft.path) == round_id)
}

// ## After a withdrawal

// Submits an answer's form, as Enter does too. `saved` is "" if the player has no answer.
pub view SendButton(edit draft: Draft<Verse>, saved: Verse, children: view(), ...button) {
  <button
    ...
    on.click={
      // The edit may have begun from an answer that they've since withdrawn, which the form would
      // ask about. So it begins again from no answer. A reset in the form's on.submit would keep
      // Autosave from learning that the draft was saved.
      if saved.is_empty() and @draft.value() is some(typed) {
        form.reset()
        @draft.set(typed)
      }
    }
  >
    children()
  </button>
}

// ## Once a round's form has gone

type Fate = left_alone | quoted_unless(saved: Verse?) | erased

fn fate_in(round: RoundPage) -> Fate {
  match (round.card.part, round.card.stage) {
    (:tutor, :decided | :called_off) => :erased
    (:tutor, _) | (_, :open) => :left_alone
    else => :quoted_unless(round.own_answer)
  }
}

// For a round's screen, at every stage.
pub view UnsentInRound(round: RoundPage) {
  <Unsent round_id={round.card.id} fate={fate_in(round)}/>
}

// For an address that has nothing, which may be a half line that was taken back as a rival typed.
pub view UnsentInMissingRound() {
  live path = "/" + router.segments().join("/")

  if round_at(@path) is some(id) { <Unsent round_id={id} fate={:quoted_unless(none)}/> }
}

view Unsent(round_id: Text, fate: Fate) {
  match fate {
    :left_alone => {}
    :quoted_unless(saved) => <QuoteAnswers round_id={round_id} saved={saved}/>
    :erased => <EraseRemarks round_id={round_id}/>
  }

  // Stet quotes a draft in a notice when its form goes, unless its own list of them is drawn. That
  // would show a tutor the answers of a round that was called off, and a player their text twice.
  // The list itself is hidden, since it would too, and can ask for an answer to be sent again.
  <div hidden><drafts.UnsavedDrafts/></div>
}

// The player's answer can't change now, so any other text hasn't been saved, whatever became of its
// send. Each of their tabs may have left a draft.
view QuoteAnswers(round_id: Text, saved: Verse?) {
  for draft in drafts_in(round_id) key draft.id {
    // `unshown` has the text of each field that no form is showing. A player's only form in a round
    // is the answer's, which has one field.
    text = draft.unshown.first()?.text else continue
    if text != saved and not text.is_blank() {
      <div class="alert warning unsent" role="status">
        <p>"You typed " <q class="verse">{text}</q> ", and it hasn't been saved."</p>
        <button on.click={drafts.discard(draft)}>"Discard"</button>
      </div>
    }
  }
}

view EraseRemarks(round_id: Text) {
  live left = drafts_in(round_id)

  task erase {
    restart on @left

    await sleep(1s)  // Stet would quote a draft that went at the same moment as its form.
    for draft in @left { drafts.discard(draft) }
  }
}

// ## Signing out

pub fn sign_out() {
  if drafts.all.any(draft => round_at(draft.path) is not none) {
    _ = Storage.set(:device, erased_in_round_key(), "")
  }

  // `erase_unsent_at_sign_out`, in app.stet, has Stet erase these too, but only after it has waited
  // for a stuck send. The browser may be killed meanwhile.
  for key in Storage.keys(:unsent) { _ = Storage.set(:unsent, key, none) }
  Server.sign_out("/")
}

// The device has this key from a sign-out that erased typing in a round, until that account is
// back.
fn erased_in_round_key() -> Text { "gave up typing/{Call.me()}" }

// If a send was stuck, Stet warns of an unsaved change at the account's next sign-in. But they gave
// that text up by signing out, and its round shows what was saved.
task dismiss_warning_about_erased_typing {
  if Storage.get(:device, erased_in_round_key()) is none { return }
  _ = Storage.set(:device, erased_in_round_key(), none)

  // The warning comes a moment after the page has loaded, or never if no send was stuck. The wait
  // has to end, or it would dismiss a later warning about some other change.
  await race(() => { await until not @unsaved_change_warnings.is_empty() }, () => await sleep(5s))
  for warning in @unsaved_change_warnings { warning.choose(:dismiss) }
}

live unsaved_change_warnings =
  notices.all.filter(it => it.kind is :unsaved_work and it.quote.is_empty())
