// One round. What it shows depends on the round's stage, and on the reader's part in it.
import icons { Icon }
import locale
import router
import widgets/dialog
import ../../share/letters
import ../../src/rounds { RoundCard, RoundPage }
import ./answer_form { AnswerForm }
import ./layout { Shell }
import ./line_up { LineUp }
import ./practice_screen { SoundKey }
import ./verse { Verse }

view RoundScreen(id: Text) at "/rounds/{id}" in Shell {
  live round = await Server.rounds.one(id)
  live card = @round.card

  <title>{letters.tidy(@card.half_line)}</title>
  <a class="back" href="/classes/{@round.class_id}">
    <Icon name={icons.arrow_left}/>{@round.class_name}
  </a>
  <hgroup class="round-heading">
    <h1><Verse text={@card.half_line} alphabet={@card.alphabet}/></h1>
    <p>"Set by {@card.setter} · closes {locale.date_time(@card.closes_at)}"</p>
  </hgroup>
  <div class="with-aside">
    <div class="stack">
      if @round.allowed.has(:answer) {
        <AnswerForm card={@card} saved={@round.own_answer else ""}/>
      } else {
        <Onlooker card={@card}/>
      }
    </div>
    <aside class="stack">
      <p class="tally">"{@card.answer_count.with_noun("answer", "answers")} so far"</p>
      <h2>"This round's sounds"</h2>
      <SoundKey alphabet={@card.alphabet}/>
      if @round.allowed.has(:take_back) { <TakeBackButton round={@round}/> }
    </aside>
  </div>
}

// The setter and the tutor can only wait while a round is open.
view Onlooker(card: RoundCard) {
  <div class="card"><LineUp half_line={card.half_line} answer="" alphabet={card.alphabet}/></div>
  <div class="alert seal">
    <Icon name={icons.lock}/>
    <p>
      if card.part is :tutor {
        "You'll read the answers, without their authors' names, once the round has closed."
      } else {
        "This half line is yours. You'll see the answers when the tutor has picked a winner."
      }
    </p>
  </div>
}

view TakeBackButton(round: RoundPage) {
  <button
    on.click={
      if await dialog.confirm(
        "Take back this half line?",
        accept: "Take it back",
        is_destructive: true,
      ) {
        await Server.rounds.take_back(round.card.id)
        router.replace("/classes/{round.class_id}")
      }
    }
  >
    "Take back the half line"
  </button>
}
