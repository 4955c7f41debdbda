// How far a round has got, and what that means for the reader.
import widgets/relative_time { RelativeTime }
import ../../src/rounds { RoundCard }

pub view Byline(card: RoundCard) {
  "Set by {card.setter} · "
  match card.stage {
    :open => { "closes " <RelativeTime at={card.closes_at}/> }
    :judging => { "closed " <RelativeTime at={card.since} is_past={true}/> }
    else => { "ended " <RelativeTime at={card.since} is_past={true}/> }
  }
}

pub view StatusBadge(card: RoundCard) {
  live (label, is_urgent) = status(card)

  <span class="badge" class.urgent={@is_urgent}>{@label}</span>
}

// The Bool says whether the round is waiting for the reader.
fn status(card: RoundCard) -> (Text, Bool) {
  match (card.stage, card.part) {
    (:open, :rival) => if card.has_answered {
      ("You've answered", false)
    } else {
      ("Your turn", true)
    }
    (:open, :setter) => ("Yours", false)
    (:open, :tutor) => ("Open", false)
    (:judging, :tutor) => ("Pick the winner", true)
    (:judging, _) => ("With the tutor", false)
    (:decided, _) => ("Decided", false)
    (:unanswered, _) => ("Unanswered", false)
    (:called_off, _) => ("Called off", false)
  }
}
