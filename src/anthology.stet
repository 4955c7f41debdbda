// A class's finished lines: each half line with the answer that won.
import server/backend { User }
import ./access
import ./rounds { RoundCard }
import ./state { State }

// `older` is what to pass as `before` for the following page, if there is one.
pub data AnthologyPage { lines: List<RoundCard>, older: Text? }

const page_size = 20

// The line that was decided last comes first.
export query lines(user: User, db: State, class_id: Text, before: Text?) -> AnthologyPage {
  ids = access.decided_round_page(db, access.seat(db, user, class_id), before else "", page_size)
  AnthologyPage { lines: rounds.cards(db, user, ids.items), older: ids.next }
}
