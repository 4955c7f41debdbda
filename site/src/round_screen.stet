// One round. What it shows depends on the round's stage, and on the reader's part in it.
import icons { Icon }
import locale
import router
import widgets/dialog
import ../../share/letters
import ../../src/rounds { RoundPage }
import ./layout { Shell }
import ./practice_screen { SoundKey }
import ./verse { Verse }

view RoundScreen(id: Text) at "/rounds/{id}" in Shell {
  live round = await Server.rounds.one(id)
  live card = @round.card

  <title>{letters.tidy(@card.half_line)}</title>
  <a class="back" href="/classes/{@round.class_id}">
    <Icon name={icons.arrow_left}/>{@round.class_name}
  </a>
  <hgroup class="round-heading">
    <h1><Verse text={@card.half_line} alphabet={@card.alphabet}/></h1>
    <p>"Set by {@card.setter} · closes {locale.date_time(@card.closes_at)}"</p>
  </hgroup>
  <div class="with-aside">
    <div class="stack"></div>
    <aside class="stack">
      <h2>"This round's sounds"</h2>
      <SoundKey alphabet={@card.alphabet}/>
      if @round.may_take_back { <TakeBackButton round={@round}/> }
    </aside>
  </div>
}

view TakeBackButton(round: RoundPage) {
  <button
    on.click={
      if await dialog.confirm(
        "Take back this half line?",
        accept: "Take it back",
        is_destructive: true,
      ) {
        await Server.rounds.take_back(round.card.id)
        router.replace("/classes/{round.class_id}")
      }
    }
  >
    "Take back the half line"
  </button>
}
