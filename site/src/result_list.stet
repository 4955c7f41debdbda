// A round's answers with their authors, once the winner has been picked.
import avatar { Avatar }
import icons { Icon }
import ../../src/results { SignedAnswer }
import ../../src/rounds { RoundCard }
import ./verse_forms { PassesAs }
import ./line_up { RoundLineUp }
import ./verse { MarkedVerse }

pub view ResultList(card: RoundCard, answers: List<SignedAnswer>) {
  live winner_count = answers.count(answer => answer.is_winner)

  <h2 class="laurel">
    <Icon name={icons.award}/>
    if @winner_count == 1 { "The winner" } else { "Joint winners, with the same words" }
  </h2>
  for answer in answers if answer.is_winner { <AnswerCard card={card} answer={answer}/> }
  if answers.size > @winner_count { <h2>"The other answers"</h2> }
  for answer in answers if not answer.is_winner { <AnswerCard card={card} answer={answer}/> }
}

view AnswerCard(card: RoundCard, answer: SignedAnswer) {
  <div class="card stack entry" class.gold={answer.is_winner}>
    <div class="row">
      <p class="verse"><MarkedVerse text={answer.text} alphabet={card.alphabet}/></p>
      <PassesAs card={card} answer={answer.text}/>
      <p class="row end">
        <Avatar name={answer.author}/>
        <span class="author">
          {answer.author} if answer.is_mine { " (you)" }
        </span>
      </p>
    </div>
    <RoundLineUp card={card} answer={answer.text}/>
    if answer.remark is some(remark) { <blockquote class="remark">{remark}</blockquote> }
  </div>
}
