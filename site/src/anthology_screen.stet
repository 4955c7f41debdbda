// The lines that a class has made, set out to be read or printed.
import locale
import ../../src/anthology
import ../../src/classes
import ../../src/rounds { RoundCard }
import ./class_frame { ClassFrame }
import ./verse_forms { FormTag }
import ./layout { Shell }
import ./verse { MarkedVerse }

view AnthologyScreen(id: Text, before: Text? = none) at "/classes/{id}/anthology" in Shell {
  live info = await Server.classes.info(id)
  live found = await Server.anthology.lines(id, before)

  <ClassFrame info={@info} section={:anthology}/>
  if @found.lines.is_empty() {
    <p class="empty">"Each half line will be kept here with its winning answer."</p>
  }
  <ol class="anthology">
    for card in @found.lines { <WholeLine card={card}/> }
  </ol>
  <nav class="row" aria-label="Pages">
    if before is not none { <a href="/classes/{id}/anthology">"Newest lines"</a> }
    if @found.older is some(older) {
      <a href="/classes/{id}/anthology?before={older}" class="end">"Older lines"</a>
    }
  </nav>
}

view WholeLine(card: RoundCard) {
  live authors = locale.list(card.winners.map(winner => winner.author))

  picked = card.picked else return

  <li>
    <a class="verse" href="/rounds/{card.id}">
      <MarkedVerse text={card.half_line} alphabet={card.alphabet}/>
      <span class="caesura">" | "</span>
      <MarkedVerse text={picked} alphabet={card.alphabet}/>
    </a>
    <FormTag form={card.form}/>
    <small class="muted">
      "Set by {card.setter}, answered by {@authors} · {locale.moment_date(card.since)}"
    </small>
    if card.winners.first()?.remark is some(remark) {
      <blockquote class="remark">{remark}</blockquote>
    }
  </li>
}
