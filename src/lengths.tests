// The limits on names and remarks, which count characters and not bytes. A page can't build a call
// that's over a limit, so those are written out.
import calls { Edit }
import json
import server/scenarios
import ../share/round_terms { Remark }
import ./account
import ./classes
import ./helpers { closed_round, invited, joined, monday_class }
import ./judging
import ./main { play }
import ./rounds

with scenarios

test "a class's name can have 60 characters" {
  play(() => {
    (tia, _) = invited("tia", :tutor)
    _ = tia.send(Server.classes.open("ŵ".repeat(60)))
    refused = tia.post("/_calls/classes/open", json.fill(`{"name": ?}`, "ŵ".repeat(61)))
    expect refused.text_at("message") == "Enter a name of up to 60 characters."
    expect tia.send(Server.classes.mine()).map(it => it.info.name) == ["ŵ".repeat(60)]
  })
}

test "a person's name can have 100" {
  play(() => {
    (ann, longest) = (joined("ann"), "ŵ".repeat(100))
    _ = ann.send(Server.account.rename(Edit.of("ann", longest)))
    body = json.fill(`{"name": {"was": ?, "now": ?}}`, longest, "{longest}ŵ")
    expect ann.post("/_calls/account/rename", body).text_at("message")
      == "Enter a name of up to 100 characters."
    expect ann.send(Server.account.me())?.name == longest
  })
}

test "a remark can have 400, and a pick with a longer one leaves the round waiting" {
  play(() => {
    cast = monday_class()
    (id, winner, longest) = (closed_round(cast), "gwyrdd y llyn", "ŵ".repeat(400))
    body = json.fill(
      `{"round_id": ?, "winner": ?, "remarks": [{"answer": ?, "note": ?}]}`,
      id,
      winner,
      winner,
      "{longest}ŵ",
    )
    expect cast.tia.post("/_calls/judging/pick", body).text_at("message")
      == "Keep a remark to 400 characters."
    expect cast.tia.send(Server.rounds.one(id)).card.stage is :judging

    cast.tia.send(Server.judging.pick(id, winner, [Remark { answer: winner, note: longest }]))
    expect cast.bo.send(Server.rounds.one(id)).card.winners.map(it => it.remark) == [some(longest)]
  })
}
