// How far a round has got, and what that means for the reader.
import locale
import widgets/relative_time { RelativeTime }
import ../../src/rounds { RoundCard }

pub view Byline(card: RoundCard) {
  "Set by {card.setter} · "
  match card.stage {
    :open => { "closes " <RelativeTime at={card.closes_at}/> }
    :judging => { "closed " <TimeAgo at={card.since}/> }
    else => { "ended " <TimeAgo at={card.since}/> }
  }
}

// RelativeTime calls the first minute "now", which reads badly after "closed".
view TimeAgo(at: Moment) {
  var now = Clock.now()
  live is_recent = @now - at < 1m

  task follow_clock {
    run while @is_recent

    loop {
      await sleep(1s)
      @now = Clock.now()
    }
  }

  if @is_recent {
    <time datetime="{at}" title={locale.date_time(at)}>"just now"</time>
  } else {
    <RelativeTime at={at} is_past={true}/>
  }
}

type Tone = quiet | urgent | won

pub view StatusBadge(card: RoundCard) {
  live (label, tone) = status(card)

  <span class="badge {@tone.name}">{@label}</span>
}

fn status(card: RoundCard) -> (Text, Tone) {
  match (card.stage, card.part) {
    (:open, :rival) if card.has_answered => ("You've answered", :quiet)
    (:open, :rival) => ("Your turn", :urgent)
    (:open, :setter) => ("Yours", :quiet)
    (:open, :tutor) => ("Open", :quiet)
    (:judging, :tutor) => ("Pick the winner", :urgent)
    (:judging, _) => ("With the tutor", :quiet)
    (:decided, _) => match card.winners {
      winners if winners.any(winner => winner.is_mine) => ("You won", :won)
      [winner] => ("{winner.author} won", :quiet)
      winners => ("{winners.size} joint winners", :quiet)
    }
    (:unanswered, _) => ("Unanswered", :quiet)
    (:called_off, _) => ("Called off", :quiet)
  }
}
