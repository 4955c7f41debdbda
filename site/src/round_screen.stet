// One round. What it shows depends on the round's stage, and on the reader's part in it.
import icons { Icon }
import locale
import ../../share/letters
import ../../src/rounds { RoundCard, RoundPage }
import ./answer_form { AnswerForm }
import ./verse_forms { FormTag }
import ./judging_form { JudgingForm }
import ./layout { Shell }
import ./line_up { RoundLineUp }
import ./result_list { ResultList }
import ./round_actions { RoundActions }
import ./round_status { Byline }
import ./unsent { UnsentInRound }
import ./verse { ConsonantRow, MarkedVerse, SoundKey }

view RoundScreen(id: Text) at "/rounds/{id}" in Shell {
  live round = await Server.rounds.one(id)
  live card = @round.card

  <title>{letters.tidy(@card.half_line)}</title>
  <a class="back" href="/classes/{@round.class_id}">
    <Icon name={icons.arrow_left}/>
    {@round.class_name}
  </a>
  <hgroup class="round-heading">
    <h1><MarkedVerse text={@card.half_line} alphabet={@card.alphabet}/></h1>
    <p><Byline card={@card}/></p>
  </hgroup>
  <div class="with-aside">
    <div class="stack">
      <p class="form-rule muted">
        <FormTag form={@card.form}/> " {verse_forms.explain(@card.form)}"
      </p>
      <UnsentInRound round={@round}/>
      if @round.allowed.has(:answer) {
        <AnswerForm card={@card} saved={@round.own_answer else ""}/>
      } else if @round.allowed.has(:pick) {
        <JudgingForm card={@card} entries={@round.entries}/>
      } else if @card.stage is :decided {
        <ResultList card={@card} answers={@round.results}/>
      } else {
        <Onlooker round={@round}/>
      }
    </div>
    <aside class="stack">
      <Tally card={@card}/>
      <RoundActions round={@round}/>
      <h2>"This round's sounds"</h2>
      <SoundKey alphabet={@card.alphabet} shows_lists={@card.form is not :strict}/>
    </aside>
  </div>
}

view Tally(card: RoundCard) {
  live count = card.answer_count.with_noun("answer", "answers")

  <div>
    if card.stage is :open {
      <p class="tally">"{@count} so far"</p>
      <small class="muted">"Open until {locale.date_time(card.closes_at)}"</small>
    } else {
      <p class="tally">{@count}</p>
    }
  </div>
}

// For someone who has nothing to do here but wait, or see how it ended.
view Onlooker(round: RoundPage) {
  live card = round.card

  <div class="alert seal" role="status">
    <Icon name={icons.lock}/>
    <p>{explanation(@card)}</p>
  </div>
  if round.own_answer is some(answer) {
    <div class="card stack">
      <p>"You answered " <q class="verse">{answer}</q></p>
      <RoundLineUp card={@card} answer={answer}/>
    </div>
  } else {
    <div class="card">
      <ConsonantRow
        label="The consonants to answer"
        text={@card.half_line}
        alphabet={@card.alphabet}
        form={@card.form}
      />
    </div>
  }
}

fn explanation(card: RoundCard) -> Text {
  match (card.stage, card.part) {
    (:open, :tutor) =>
      "You'll read the answers, without their authors' names, once the round has closed."
    (:open, _) =>
      "This half line is yours. You'll see the answers when the tutor has picked a winner."
    (:judging, _) => "This round has closed, and the tutor is reading the answers without names."
    (:decided, _) => "The winner has been picked."
    (:unanswered, _) => "This round closed with no answers."
    (:called_off, _) => "The tutor called this round off, so its answers stay hidden."
  }
}
