// A class's first screen has its rounds, and the form for setting another.
import widgets/toasts
import ../../share/alphabet { Alphabet }
import ../../share/round_terms { Form, Span, Verse }
import ../../src/classes
import ../../src/rounds { RoundCard }
import ./class_frame { ClassFrame }
import ./verse_forms { FormPicker, FormTag }
import ./layout { Shell, VerseField }
import ./round_status { Byline, StatusBadge }
import ./verse { ConsonantRow, MarkedVerse }

view BoardScreen(id: Text) at "/classes/{id}" in Shell {
  live info = await Server.classes.info(id)
  live board = await Server.rounds.board(id)

  <ClassFrame info={@info} section={:rounds}/>
  if @info.is_tutor and @info.player_count == 0 {
    <p class="alert">
      <span>
        "Nobody has joined yet. " <a href="/classes/{id}/players">"Give your players the code."</a>
      </span>
    </p>
  }
  <div class="with-aside">
    <div class="stack board">
      // On a phone, the form is below all the rounds.
      <button class="narrow-only" on.click={Window.focus("half-line")}>"Set a half line"</button>
      // What's waiting for the reader goes first.
      if @info.is_tutor {
        <Shelf class="judging" title="Waiting for you" cards={@board.judging}/>
      }
      <Shelf class="open" title="Open for answers" cards={@board.open}/>
      if @board.open.is_empty() {
        <p class="empty">"No half line is waiting for an answer. Why not set one?"</p>
      }
      if not @info.is_tutor {
        <Shelf class="judging" title="Being judged" cards={@board.judging}/>
      }
      <Shelf class="finished" title="Lately ended" cards={@board.finished}/>
    </div>
    <aside><SetForm class_id={id} alphabet={@info.alphabet}/></aside>
  </div>
}

view Shelf(title: Str, cards: List<RoundCard>, ...div) {
  if not cards.is_empty() {
    <div class="shelf" ...>
      <h2>{title}</h2>
      for card in cards { <RoundLink card={card}/> }
    </div>
  }
}

view RoundLink(card: RoundCard) {
  <a class="card round" href="/rounds/{card.id}">
    <div>
      <p class="verse"><MarkedVerse text={card.half_line} alphabet={card.alphabet}/></p>
      <small class="muted"><Byline card={card}/></small>
    </div>
    <div class="row">
      <FormTag form={card.form}/>
      <small class="muted count">{card.answer_count.with_noun("answer", "answers")}</small>
      <StatusBadge card={card}/>
    </div>
  </a>
}

view SetForm(class_id: Text, alphabet: Alphabet) {
  var half_line: Verse = ""
  var verse_form = Form.strict
  var span = Span.three_days

  <form
    class="card"
    on.submit={
      _ = await Server.rounds.set(class_id, @half_line, @span, @verse_form)
      @half_line = ""
      toasts.show("Your half line is set.", kind: :success)
    }
  >
    <h2>"Set a half line"</h2>
    <VerseField label="Half line" id="half-line" name="half_line" value={edit @half_line} required/>
    <FormPicker chosen={edit @verse_form}/>
    <ConsonantRow
      label="Rivals will have to answer"
      text={@half_line}
      alphabet={alphabet}
      form={@verse_form}
    />
    <label>
      "Open for"
      <select value={edit @span}>
        for choice in Span.all { <option value={choice.name}>{choice.label}</option> }
      </select>
    </label>
    <button class="primary">"Set it"</button>
  </form>
}
