// These tests break each rule on purpose. The mutations never do, so nothing else would notice if a
// rule were weakened or removed.
import ../share/alphabet { welsh }

// Tia is the tutor of a class in which Ann, Bo and Cy play. Rob has been removed from it. Ann has
// set four rounds, whose ids say how far they have got. Bo has answered all but the "open" one.
// Cy has set two more, whose ids are their forms.
fn sample_state() -> State {
  var sample = State {}
  sample.classes.insert("class", class_of("tia", "OLD"))
  for id in ["ann", "bo", "cy", "rob"] {
    sample.players.insert(("class", id), Player { is_removed: id == "rob" })
  }

  sample.rounds.insert("open", round_by("ann"))
  for form in [Form.croes, Form.traws] {
    sample.rounds.insert(form.name, Round { ..round_by("cy"), form })
  }

  for (id, stage) in [
    ("answered", Stage.open),
    ("closed", Stage.judging),
    ("decided", Stage.judging),
  ] {
    sample.rounds.insert(id, Round { ..round_by("ann"), stage })
    sample.answers.insert((id, "bo"), "gwyrdd y llwyn")
  }

  sample.answers.insert(("decided", "cy"), "gwyrdd y llyn")
  decide(edit sample, "decided", "gwyrdd y llwyn")
  sample
}

fn round_by(setter_id: Str) -> Round {
  Round {
    class_id: "class",
    setter_id,
    half_line: "Gardd y llan",
    alphabet: welsh,
    closes_at: Moment.epoch() + 1h,
    since: Moment.epoch(),
  }
}

fn class_of(tutor_id: Str, code: Str = "NEW") -> Class {
  Class { name: "Monday night", tutor_id, code, alphabet: welsh }
}

fn is_allowed(
  user_id: Str,
  role: Role = :player,
  after_wait: Duration = 0s,
  make_edit: fn(edit State),
) -> Bool {
  before = sample_state()
  var after = copy before
  var tx = saved_state.fake_tx(user_id, Moment.epoch() + after_wait, role.rank())
  make_edit(edit after)
  saved_state.run_rules(before, after, edit tx)
  tx.broken_rule is none
}

test "only a tutor can set someone else's name" {
  expect is_allowed("ann", db => db.names.put("ann", "Ann"))
  expect not is_allowed("bo", db => db.names.put("ann", "Ann"))
  expect is_allowed("bo", :tutor, db => db.names.put("ann", "Ann"))
}

test "an invitation is recorded under whoever sends it" {
  expect is_allowed("tia", :tutor, db => db.inviters.put("dai", "tia"))
  expect not is_allowed("tom", :admin, db => db.inviters.put("dai", "tia"))
}

test "only a tutor opens a class, and only they change it" {
  expect is_allowed("tom", :tutor, db => db.classes.put("new", class_of("tom")))
  expect not is_allowed("ann", db => db.classes.put("new", class_of("ann")))
  expect not is_allowed("tom", :tutor, db => db.classes.put("new", class_of("tia")))
  expect not is_allowed(each("tia", "tom"), :admin, db => db.classes.put("class", class_of("tom")))
  expect not is_allowed("tia", :tutor, db => db.classes.remove("class"))
}

test "people join for themselves, and only the tutor removes them or lets them back in" {
  expect is_allowed("di", db => db.players.put(("class", "di"), Player {}))
  expect not is_allowed(each("ann", "tia"), db => db.players.put(("class", "di"), Player {}))
  expect not is_allowed("tia", db => db.players.put(("class", "tia"), Player {}))
  expect is_allowed("tia", db => db.players.put(("class", "rob"), Player {}))
  expect not is_allowed(each("ann", "rob"), db => db.players.put(("class", "rob"), Player {}))
  expect not is_allowed("rob", db => db.players.remove(("class", "rob")))
}

test "a half line is set by someone in the class, in their own name and with its sounds" {
  for id in ["bo", "tia"] {
    expect is_allowed(id, db => db.rounds.put("new", round_by(id)))
  }

  for id in ["rob", "mal"] {
    expect not is_allowed(id, db => db.rounds.put("new", round_by(id)))
  }

  expect not is_allowed("bo", db => db.rounds.put("new", round_by("ann")))
  no_pairs = Round { ..round_by("bo"), alphabet: Alphabet { ..welsh, pairs: [] } }
  expect not is_allowed("bo", db => db.rounds.put("new", no_pairs))
}

test "a half line has a consonant" {
  expect is_allowed("bo", db => db.rounds.put("new", Round {
    ..round_by("bo"),
    half_line: "a'i lw",
  }))

  half_line: Verse = each("", "a ŵy", "12!")
  expect not is_allowed("bo", db => db.rounds.put("new", Round { ..round_by("bo"), half_line }))
}

test "in Croes and Traws, it has one that's neither silent nor in its ending" {
  (half_line, form) = (each("Haf", "Oer", "Hh"), each(Form.strict, Form.croes, Form.traws))
  round = Round { ..round_by("bo"), form }
  expect is_allowed("bo", db => db.rounds.put("new", round))
  expect is_allowed("bo", db => db.rounds.put("new", Round { ..round, half_line }))
    == (form is :strict)
}

fn set_many(edit db: State, setter_id: Str, count: Int) {
  for i in 0..count { db.rounds.put("new {i}", round_by(setter_id)) }
}

test "a player has at most 50 half lines under way in a class" {
  // Two of Ann's are open already, and one is being judged.
  expect is_allowed("ann", db => set_many(edit db, "ann", 47))
  expect not is_allowed("ann", db => set_many(edit db, "ann", 48))
  expect is_allowed("bo", db => set_many(edit db, "bo", 50))
  expect is_allowed("tia", db => set_many(edit db, "tia", 51))
}

test "a round's terms never change" {
  round = round_by("ann")
  changed = each(
    Round { ..round, half_line: "Bore oer" },
    Round { ..round, setter_id: "bo" },
    Round { ..round, class_id: "other" },
    Round { ..round, alphabet: Alphabet { ..welsh, pairs: [] } },
    Round { ..round, alphabet: Alphabet { ..welsh, groups: [] } },
    Round { ..round, alphabet: Alphabet { ..welsh, silent: [] } },
    Round { ..round, form: :croes },
    Round { ..round, closes_at: round.closes_at + 1h },
  )

  expect not is_allowed(each("ann", "tia"), db => db.rounds.put("open", changed))
}

test "only its setter or the tutor takes back a half line" {
  expect is_allowed(each("ann", "tia"), db => db.rounds.remove("open"))
  expect not is_allowed("bo", db => db.rounds.remove("open"))
}

test "a round that has an answer isn't removed" {
  expect not is_allowed(each("ann", "tia"), db => db.rounds.remove("answered"))
}

test "only a rival answers, in their own name" {
  expect is_allowed("cy", db => db.answers.put(("open", "cy"), "gwyrdd y llyn"))
  for id in ["ann", "tia", "rob", "mal"] {
    expect not is_allowed(id, db => db.answers.put(("open", id), "gwyrdd y llyn"))
  }

  for id in ["cy", "tia"] {
    expect not is_allowed(id, db => db.answers.put(("answered", "bo"), "gwyrdd y llyn"))
    expect not is_allowed(id, db => db.answers.remove(("answered", "bo")))
  }
}

test "an answer changes only before the closing time" {
  expect is_allowed("bo", after_wait: 1h - 1ms, db => db.answers.remove(("answered", "bo")))
  expect not is_allowed("bo", after_wait: 1h, db => db.answers.remove(("answered", "bo")))
  expect not is_allowed("bo", after_wait: 1h, db => db.answers.put(("open", "bo"), "gwyrdd y llyn"))
}

test "only an answer that passes is saved" {
  expect not is_allowed(
    "bo",
    db => db.answers.put((each("open", "answered"), "bo"), "gwyrdd y lôn"),
  )
}

test "an answer has to pass in its own round's form" {
  for (round_id, text, passes) in [
    ("answered", "gwyrdd y lle", false),
    ("croes", "gwyrdd y lle", true),
    ("croes", "mor wag yw'r ddau lle", false),
    ("traws", "mor wag yw'r ddau lle", true),
    ("traws", "gwyrdd y lôn", false),
  ] {
    expect is_allowed("bo", db => db.answers.put((round_id, "bo"), text)) == passes
  }
}

test "a round's form and lists don't change as it closes" {
  closed = Round { ..round_by("ann"), stage: :judging }
  changed = each(
    Round { ..closed, form: :traws },
    Round { ..closed, alphabet: Alphabet { ..welsh, groups: [] } },
    Round { ..closed, alphabet: Alphabet { ..welsh, silent: [] } },
  )

  expect is_allowed("tia", db => db.rounds.put("answered", closed))
  expect not is_allowed("tia", db => db.rounds.put("answered", changed))
}

test "an answer doesn't change once the tutor has closed the round" {
  expect not is_allowed("bo", db => db.answers.remove(("closed", "bo")))
  expect not is_allowed("cy", db => db.answers.put(("closed", "cy"), "gwyrdd y llyn"))
}

fn move_to(edit db: State, round_id: Str, stage: Stage) {
  _ = db.rounds.update(round_id, round => { round.stage = stage })
}

test "a round only moves forward, by its tutor or by the clock" {
  expect is_allowed(
    "tia",
    db => move_to(edit db, "answered", each(Stage.judging, Stage.called_off)),
  )
  expect not is_allowed(each("ann", "bo", ""), db => move_to(edit db, "answered", :judging))
  expect is_allowed("", after_wait: 1h, db => move_to(edit db, "answered", :judging))
  expect not is_allowed("ann", after_wait: 1h, db => move_to(edit db, "closed", :called_off))
  expect not is_allowed("tia", db => move_to(edit db, "closed", :open))
  expect not is_allowed("bo", db => db.rounds.put("new", Round {
    ..round_by("bo"),
    stage: each(Stage.judging, Stage.unanswered, Stage.called_off),
  }))
}

test "a round closes as unanswered just when it has no answers" {
  closer = each("tia", "")
  expect is_allowed(closer, after_wait: 1h, db => move_to(edit db, "open", :unanswered))
  expect not is_allowed(closer, after_wait: 1h, db => move_to(edit db, "open", :judging))
  expect is_allowed(closer, after_wait: 1h, db => move_to(edit db, "answered", :judging))
  expect not is_allowed(closer, after_wait: 1h, db => move_to(edit db, "answered", :unanswered))
}

fn decide(edit db: State, round_id: Str, winner: Verse) {
  round = db.rounds.get(round_id) else panic("there's no such round")
  db.rounds.put(round_id, Round {
    ..round,
    stage: :decided,
    verdict: Verdict { winner, remarks: [] },
  })
}

test "only the tutor picks the winner, from a closed round's answers" {
  expect is_allowed("tia", db => decide(edit db, "closed", "gwyrdd y llwyn"))
  expect not is_allowed(
    each("ann", "bo", ""),
    after_wait: 1h,
    db => decide(edit db, "closed", "gwyrdd y llwyn"),
  )
  expect not is_allowed("tia", db => decide(edit db, "answered", "gwyrdd y llwyn"))
  expect not is_allowed("tia", db => decide(edit db, "closed", "gwyrdd y llyn"))
}

test "a pick is final" {
  expect not is_allowed("tia", db => decide(edit db, "decided", "gwyrdd y llyn"))
  expect not is_allowed("tia", db => db.rounds.put("decided", Round {
    ..round_by("ann"),
    stage: :judging,
  }))
}
