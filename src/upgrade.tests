// test/before_forms is the data folder that the last build without forms left after a scene, less
// its padding. In monday_class, Tia had set "Gardd y llan" for a week, and Ann had answered it.
import test_tabs { css }
import server/scenarios
import ./classes
import ./closing
import ./helpers { close_and_pick, reply, saved_answer, signed_in }
import ./main { play_on }
import ./rounds

const first_log: [u8] = embed "../test/before_forms/state.0"
const second_log: [u8] = embed "../test/before_forms/state.1"
const log_end: [u8] = embed "../test/before_forms/state.end"
const repeats: [u8] = embed "../test/before_forms/state.repeats"

fn play_on_old_data(scene: fn()) {
  files: [(Str, [u8])] = [
    ("data/state.0", first_log),
    ("data/state.1", second_log),
    ("data/state.end", log_end),
    ("data/state.repeats", repeats),
  ]

  play_on(files, () => {
    // Every scene's calls have the same idempotency keys, which the data remembers for a day.
    scenarios.wait(48h)
    scene()
  })
}

test "a class from before there were forms has no lists, and its rounds are Strict"
    with scenarios, test_tabs {
  play_on_old_data(() => {
    (tia, ann, bo) = (signed_in("tia"), signed_in("ann"), signed_in("bo"))
    class = tia.send(Server.classes.mine())[0].info
    expect class.alphabet.pairs.size == 8
    expect class.alphabet.groups.is_empty() and class.alphabet.silent.is_empty()

    garden = tia.send(Server.rounds.board(class.id)).open[0]
    expect garden.half_line == "Gardd y llan" and garden.form is :strict
    expect saved_answer(ann, garden.id) == "gwyrdd y llwyn"
    expect reply(bo, garden.id, "gwyrdd y lle") == "Consonant 5, “n”, hasn't been answered yet."

    fair = tia.send(Server.rounds.set(class.id, "Teg edrych", :day, :croes))
    expect reply(bo, fair, "tuag adref") == "passes"
    before = tia.send(Server.rounds.set(class.id, "Ei phen", :day, :croes))
    refusal = "Consonant 1 should be “ph”, but the answer has “ff”."
    expect reply(bo, before, "a'i ffon") == refusal

    tab = tia.open_tab("/classes/{class.id}/sounds")
    expect tab.count(css(".groups, .silent-ones")) == 0
    tab.click("Fill in the Welsh ones")
    tab.click("Save the sounds")
    after = tia.send(Server.rounds.set(class.id, "Ei phen", :day, :croes))
    expect reply(bo, after, "a'i ffon") == "passes" and reply(bo, before, "a'i ffon") == refusal
  })
}

test "a round that an earlier build saved counts as answered, and as set before a new one"
    with scenarios, test_tabs {
  play_on_old_data(() => {
    tia = signed_in("tia")
    class_id = copy tia.send(Server.classes.mine())[0].info.id
    garden = copy tia.send(Server.rounds.board(class_id)).open[0].id
    tia.send(Server.closing.close(tia.send(Server.rounds.set(class_id, "Bore oer", :day))))
    close_and_pick(tia, garden, "gwyrdd y llwyn")
    expect tia.open_tab("/classes/{class_id}/players").texts(css(".attendance small"))
      == ["Last answered “Gardd y llan” · missed 1 since", "No answers yet", "No answers yet"]
  })
}
