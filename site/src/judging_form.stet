// Where the tutor reads the answers, remarks on them and picks the winner.
import drafts
import editing { Draft }
import widgets/dialog
import ../../share/echo
import ../../share/round_terms { Note, Remark, Verse }
import ../../src/judging { Entry }
import ../../src/rounds { RoundCard }
import ./verse_forms { PassesAs }
import ./line_up { RoundLineUp }
import ./verse { MarkedVerse }

// What the tutor has yet to announce.
data Judgment { winner: Verse? = none, remarks: List<Remark> }

pub view JudgingForm(card: RoundCard, entries: List<Entry>) {
  // allow(unchecked-edit): nothing is saved before the pick, and a second pick is refused.
  var draft =
    Draft.of(Judgment { remarks: entries.map(entry => Remark { answer: entry.text, note: "" }) })

  // Returns false if they think better of it.
  fn announce(judgment: Judgment) -> Bool {
    text = judgment.winner else return false
    detail = "The class will see every answer, its author and your remarks. This can't be changed."
    is_sure = await dialog.confirm("Pick “{text}”?", detail: detail, accept: "Announce it")
    if is_sure { await Server.judging.pick(card.id, text, judgment.remarks) }
    is_sure
  }

  <form edits={edit @draft} key={card.id} on.submit={if await announce(form) { form.reset() }}>
    <hgroup>
      <h2>"Pick the winner"</h2>
      <p>
        "All of these pass. They're in alphabetical order, and their authors stay hidden until you pick."
      </p>
    </hgroup>
    <drafts.Autosave name="remarks"/>
    <div class="stack">
      for i, entry in entries {
        if @draft.remarks.get(i) is some(remark) {
          <EntryCard card={card} entry={entry} note={edit remark.note} winner={edit @draft.winner}/>
        } else {
          {panic("a closed round's entries never change")}
        }
      }
    </div>
    <button class="primary" disabled={@draft.winner.value() is none}>"Announce the winner"</button>
  </form>
}

view EntryCard(card: RoundCard, entry: Entry, edit note: Draft<Note>, edit winner: Draft<Verse?>) {
  <div class="card stack entry" class.gold={@winner.value() == entry.text}>
    <div class="row">
      <label>
        <input
          type="radio"
          name="winner"
          aria-label={entry.text}
          value={entry.text}
          checked={edit @winner}
        />
        <span class="verse"><MarkedVerse text={entry.text} alphabet={card.alphabet}/></span>
      </label>
      <PassesAs card={card} answer={entry.text}/>
      if entry.count > 1 { <span class="badge">"Sent by {entry.count} players"</span> }
      if echo.is_repeat(card.half_line, entry.text) {
        <span class="badge warning">"Repeats the half line"</span>
      }
    </div>
    <RoundLineUp card={card} answer={entry.text}/>
    <textarea
      aria-label="Remark on {entry.text}"
      placeholder="A remark for the class, if you have one"
      rows="1"
      maxlength="400"
      value={edit @note}
    ></textarea>
  </div>
}
