// Where the tutor reads the answers, remarks on them and picks the winner.
import widgets/dialog
import ../../share/echo
import ../../share/round_terms { Note, Remark, Verse }
import ../../src/judging { Entry }
import ../../src/rounds { RoundCard }
import ./forms { PassesAs }
import ./line_up { LineUp }
import ./verse { MarkedVerse }

pub view JudgingForm(card: RoundCard, entries: List<Entry>) {
  var winner: Verse? = none
  var remarks = entries.map(entry => Remark { answer: entry.text, note: "" })

  fn announce() {
    text = copy (@winner else return)
    detail = "The class will see every answer, its author and your remarks. This can't be changed."
    if await dialog.confirm("Pick “{text}”?", detail: detail, accept: "Announce it") {
      await Server.judging.pick(card.id, text, @remarks)
    }
  }

  <form on.submit={await announce()}>
    <hgroup>
      <h2>"Pick the winner"</h2>
      <p>
        "All of these pass. They're in alphabetical order, and their authors stay hidden until you pick."
      </p>
    </hgroup>
    for i, entry in entries {
      if @remarks.get(i) is some(remark) {
        <EntryCard
          card={card}
          entry={entry}
          note={edit remark.note}
          is_chosen={@winner == entry.text}
          on.choose={@winner = entry.text}
        />
      } else {
        {panic("a closed round's entries never change")}
      }
    }
    <button class="primary" disabled={@winner is none}>"Announce the winner"</button>
  </form>
}

view EntryCard(card: RoundCard, entry: Entry, edit note: Note, is_chosen: Bool, on.choose) {
  <div class="card stack entry" class.gold={is_chosen}>
    <div class="row">
      <label>
        <input
          type="radio"
          name="winner"
          aria-label={entry.text}
          checked={is_chosen}
          on.change={on.choose()}
        />
        <span class="verse"><MarkedVerse text={entry.text} alphabet={card.alphabet}/></span>
      </label>
      <PassesAs card={card} answer={entry.text}/>
      if entry.count > 1 { <span class="badge">"Sent by {entry.count} players"</span> }
      if echo.is_repeat(card.half_line, entry.text) {
        <span class="badge warning">"Repeats the half line"</span>
      }
    </div>
    <LineUp
      half_line={card.half_line}
      answer={entry.text}
      alphabet={card.alphabet}
      form={card.form}
    />
    <textarea
      aria-label="Remark on {entry.text}"
      placeholder="A remark for the class, if you have one"
      rows="1"
      maxlength="400"
      value={edit @note}
    ></textarea>
  </div>
}
