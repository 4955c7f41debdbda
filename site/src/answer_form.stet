// Where a rival writes their answer, and sees it lined up as they type.
import calls
import drafts
import editing { Draft }
import icons { Icon }
import widgets/dialog
import widgets/toasts
import ../../share/echo
import ../../share/round_terms { Verse }
import ../../src/answers
import ../../src/rounds { RoundCard }
import ./layout { VerseField }
import ./line_up { Outcome, RoundLineUp }
import ./unsent { SendButton }

// `saved` is "" until they've answered.
pub view AnswerForm(card: RoundCard, saved: Verse) {
  var draft = Draft.of(saved)
  live typed = @draft.text()
  live passes = echo.check(card.half_line, @typed, card.alphabet, card.form) is none

  <form
    class="card"
    edits={edit @draft}
    key={card.id}
    on.submit={
      await Server.answers.send(card.id, form)
      toasts.show("Your answer is in.", kind: :success)
    }
  >
    <VerseField label="Your answer" value={edit @draft} autofocus={saved.is_empty()}/>
    <RoundLineUp card={card} answer={@typed}/>
    <Outcome half_line={card.half_line} answer={@typed} alphabet={card.alphabet} form={card.form}/>
    <div class="row">
      <SendButton
        draft={edit @draft}
        saved={saved}
        class="primary"
        disabled={not @passes or @typed == saved}
      >
        if saved.is_empty() { "Send my answer" } else { "Change my answer" }
      </SendButton>
      if not saved.is_empty() { <WithdrawButton round_id={card.id} saved={saved}/> }
    </div>
    <drafts.Autosave name="answer"/>
  </form>
  <div class="alert seal" class.success={not saved.is_empty()} role="status">
    <Icon name={icons.lock}/>
    if saved.is_empty() {
      <p>
        "No rival sees your answer until the winner is picked, and the tutor reads it without your name."
      </p>
    } else {
      <p>
        "Your answer is in: "
        <q class="verse">{saved}</q>
        ". You can change it until the round closes."
      </p>
    }
  </div>
}

view WithdrawButton(round_id: Text, saved: Verse) {
  live decision = calls.deciding_on(saved)

  <button
    type="button"
    class="ghost"
    on.click={
      if await dialog.confirm(
        "Withdraw your answer?",
        accept: "Withdraw it",
        is_destructive: true,
      ) {
        await Server.answers.withdraw(round_id, @decision.seen)
      }
    }
  >
    "Withdraw"
  </button>
}
