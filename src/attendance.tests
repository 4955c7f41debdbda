import calls { Seen }
import test_tabs { BrowserTab, css }
import server/scenarios { TestClient, becomes_true, kill, move_clock, start, wait }
import ../share/round_terms { Verse }
import ./answers
import ./closing
import ./helpers {
  Actor, Cast, answer, close_and_pick, close_unanswered, closed_round, monday_class, signed_in,
}
import ./judging
import ./main { play }
import ./players
import ./rounds

with scenarios

// Each row is a name, any "Quiet" badge, and the line under them.
fn rows(tab: BrowserTab) -> List<Text> {
  tab.reload()
  tab.texts(css(".attendance"))
}

test "the tutor sees what each player last answered, and who has gone quiet" with test_tabs {
  play(() => {
    cast = monday_class()
    tab = cast.tia.open_tab("/classes/{cast.id}/players")
    expect rows(tab) == ["ann No answers yet", "bo No answers yet", "cy No answers yet"]

    // It makes no difference whether the answer won.
    garden = cast.new_round("Gardd y llan", by: :tia)
    answer(cast.ann, garden, "gwyrdd y llwyn")
    answer(cast.bo, garden, "gwyrdd y llyn")
    close_and_pick(cast.tia, garden, "gwyrdd y llwyn")
    expect rows(tab) == [
      "ann Last answered “Gardd y llan”",
      "bo Last answered “Gardd y llan”",
      "cy No answers yet",
    ]

    tab.click(css("li:first-child .attendance a"))
    expect tab.address() == "/rounds/{garden}" and tab.texts(css("h1")) == ["Gardd y llan"]
    tab.back()

    // Bo doesn't miss his own half line.
    fair = cast.new_round("Teg edrych", :croes, by: :bo)
    answer(cast.ann, fair, "tuag adref")
    close_and_pick(cast.tia, fair, "tuag adref")
    expect rows(tab)
      == ["ann Last answered “Teg edrych”", "bo Last answered “Gardd y llan”", "cy No answers yet"]

    // An answer that was withdrawn doesn't count.
    border = cast.new_round("Hen derfyn", :traws, by: :tia)
    answer(cast.ann, border, "nad yw'n darfod")
    answer(cast.bo, border, "yn darfod")
    cast.bo.send(Server.answers.withdraw(border, Seen.of(Verse("yn darfod"))))
    close_and_pick(cast.tia, border, "nad yw'n darfod")
    expect rows(tab) == [
      "ann Last answered “Hen derfyn”",
      "bo Last answered “Gardd y llan” · missed 1 since",
      "cy No answers yet",
    ]

    // A round that nobody answered is missed, but not one that was taken back.
    close_unanswered(cast, "Bore oer")
    before_quiet: List<Text> = [
      "ann Last answered “Hen derfyn” · missed 1 since",
      "bo Last answered “Gardd y llan” · missed 2 since",
      "cy No answers yet",
    ]

    expect rows(tab) == before_quiet
    cast.tia.send(Server.rounds.take_back(cast.new_round("Y tŷ", by: :tia)))
    expect rows(tab) == before_quiet
    close_unanswered(cast, "Dydd o haf")
    expect rows(tab) == [
      "ann Last answered “Hen derfyn” · missed 2 since",
      "bo Quiet Last answered “Gardd y llan” · missed 3 since",
      "cy No answers yet",
    ]

    // The last is the one that was set last, though it ended first.
    (fire, church) = (cast.new_round("Y tân", by: :tia), cast.new_round("Y llan", by: :tia))
    answer(cast.bo, fire, "y tôn")
    answer(cast.bo, church, "y llwyn")
    close_and_pick(cast.tia, church, "y llwyn")
    close_and_pick(cast.tia, fire, "y tôn")
    at_last: List<Text> = [
      "ann Quiet Last answered “Hen derfyn” · missed 4 since",
      "bo Last answered “Y llan”",
      "cy No answers yet",
    ]

    expect rows(tab) == at_last

    // A removed player has no line until they're let back in.
    cast.remove("ann")
    expect rows(tab) == ["bo Last answered “Y llan”", "cy No answers yet", "ann"]
    expect tab.texts(css(".list .badge")) == ["Removed"]
    tab.click("Let ann back in")
    expect rows(tab) == at_last

    // Another class makes no difference, and nor does a restart.
    other = cast.other_class(:ann)
    elsewhere = cast.tia.send(Server.rounds.set(other, "Bore oer", :day))
    answer(cast.ann, elsewhere, "bwrw eira")
    close_and_pick(cast.tia, elsewhere, "bwrw eira")
    expect rows(tab) == at_last
    kill()
    start([])
    expect rows(tab) == at_last

    expect cast.ann.send(Server.players.register(cast.id)) fails e and e.kind is :forbidden
    expect signed_in("admin").send(Server.players.register(cast.id)) fails e
      and e.kind is :not_found
  })
}

test "a round that's open, with the tutor or called off is neither answered nor missed"
    with test_tabs {
  play(() => {
    cast = monday_class()
    tab = cast.tia.open_tab("/classes/{cast.id}/players")
    garden = cast.new_round("Gardd y llan", by: :tia)
    answer(cast.ann, garden, "gwyrdd y llwyn")
    answer(cast.bo, garden, "gwyrdd y llyn")
    close_and_pick(cast.tia, garden, "gwyrdd y llwyn")
    before = rows(tab)

    ids = List.filled_by(4, _ => cast.new_round("Y tân", by: :tia))
    for id in ids {
      answer(cast.bo, id, "y tôn")
      answer(cast.cy, id, "y tôn")
    }

    cast.tia.send(Server.closing.close(ids[1]))
    cast.tia.send(Server.closing.call_off(ids[2]))
    cast.tia.send(Server.closing.close(ids[3]))
    cast.tia.send(Server.closing.call_off(ids[3]))
    cast.tia.send(Server.closing.call_off(cast.new_round("Bore oer", by: :tia)))
    expect rows(tab) == before

    // The open screen follows the pick.
    cast.tia.send(Server.judging.pick(ids[1], "y tôn", []))
    after: List<Text> = [
      "ann Last answered “Gardd y llan” · missed 1 since",
      "bo Last answered “Y tân”",
      "cy Last answered “Y tân”",
    ]

    expect becomes_true(5s, () => tab.texts(css(".attendance")) == after)
  })
}

test "a round that the clock closes is missed, even by a player who was removed at the time"
    with test_tabs {
  play(() => {
    cast = monday_class()
    cast.tia.send(Server.judging.pick(closed_round(cast), "gwyrdd y llyn", []))
    cast.remove("bo")
    _ = cast.new_round("Bore oer", by: :tia)
    move_clock(24h)
    wait(3s)

    // The server leaves out his line, and not just the page.
    expect cast.tia.send(Server.players.register(cast.id)).players[2].last_answer is none
    tab = cast.tia.open_tab("/classes/{cast.id}/players")
    tab.click("Let bo back in")
    expect rows(tab) == [
      "ann No answers yet",
      "bo Last answered “Gardd y llan” · missed 1 since",
      "cy Last answered “Gardd y llan” · missed 1 since",
    ]
  })
}

// ## Drawn rounds, against a model that's written from NOTES.md

type Fate = left_open | closed | picked | called_off | taken_back

// What one player does in a round. If none of them sets it, Tia does, and if several would, the
// first does.
type Deed = sits_out | sets | answers | withdraws

// The rounds are all set first, and then end in the order of `turn`.
data Plan { deeds: [Deed; 3], fate: Fate, turn: u8 }

type Plans = List<Plan> where it.size <= 8

fn Plan.setter(self) -> Int? { @deeds.find(:sets) }

// Each player's last round, and how many they've missed since.
fn model(plans: [Plan], player: Int) -> (Int, Int)? {
  var last: (Int, Int)? = none
  for number, plan in plans {
    counts = plan.fate is :picked or (plan.fate is :closed and not plan.deeds.has(:answers))
    if not counts or plan.setter() == player { continue }
    if plan.deeds[player] is :answers {
      last = (number, 0)
    } else if last is some((answered, missed)) {
      last = (answered, missed + 1)
    }
  }

  last
}

fn begin(cast: Cast, plan: Plan) -> Text {
  people = [copy cast.ann, copy cast.bo, copy cast.cy]
  setter = if plan.setter() is some(i) { [Actor.ann, :bo, :cy][i] } else { Actor.tia }
  id = cast.new_round("Y tân", by: setter)
  for i, deed in plan.deeds {
    if deed is :answers | :withdraws { answer(people[i], id, "y tôn") }
    if deed is :withdraws {
      people[i].send(Server.answers.withdraw(id, Seen.of(Verse("y tôn"))))
    }
  }

  id
}

fn end(tia: TestClient, id: Str, plan: Plan) {
  is_answered = plan.deeds.has(:answers)
  match plan.fate {
    :picked if is_answered => close_and_pick(tia, id, "y tôn")
    :closed | :picked => tia.send(Server.closing.close(id))
    :taken_back if not is_answered => tia.send(Server.rounds.take_back(id))
    :called_off | :taken_back => tia.send(Server.closing.call_off(id))
    :left_open => {}
  }
}

test "every player's line is as the model says, whatever order the rounds end in" (drawn: Plans) {
  // Bo begins with an answer and two misses, so that one more makes him Quiet.
  opening = [Deed.answers, :sits_out, :sits_out].map(deed => Plan {
    deeds: [:sits_out, deed, :sits_out],
    fate: :picked,
    turn: 128,
  })

  plans = opening + drawn
  play(() => {
    cast = monday_class()
    ids = plans.map(plan => begin(cast, plan))
    for i in List.filled_by(plans.size, i => i).sorted_by(i => plans[i].turn) {
      end(cast.tia, ids[i], plans[i])
    }

    for i, player in cast.tia.send(Server.players.register(cast.id)).players {
      expect player.last_answer.map(it => (it.round_id, it.missed_since, it.is_quiet))
        == model(plans, i).map(((number, missed)) => (ids[number], missed, missed >= 3))
    }
  })
}
