// What the scenes share. `play`, which starts the server for one, is in main.tests.
import calls { Edit, ExportCall }
import test_tabs { BrowserTab, TabStorageArea, css }
import server/scenarios {
  Checkpoint, Reply, TestClient, anonymous, as_user, becomes_true, checkpoint, last_as_reply, wait,
}
import ../share/round_terms { Form, Span, Verse }
import ../share/sound_lists { SoundLists, lists_of }
import ./account
import ./answers
import ./classes
import ./closing
import ./judging
import ./people
import ./players
import ./reset
import ./roles { Role }
import ./rounds

// ## Accounts

// `Server.FILE.NAME(…)` makes the call that the page would. A client's `send` sends it and returns
// the result, or fails as it would on the page. `post_call` returns the whole reply.
pub fn joined(name: Str) -> TestClient {
  since = checkpoint()
  _ = post_join(name, none)
  as_user(name).with_login(post_join(name, mailed_code(name, since)))
}

pub fn post_join(name: Str, code: Text?) -> Reply {
  anonymous().post_call(Server.account.join(name, "{name}@example.com", "a-password", code))
}

// Returns the code in the newest mail to them, which starts with that or with a link that ends in
// it.
pub fn mailed_code(name: Str, since: Checkpoint) -> Text {
  to_them: Text = "MAIL {name.lower_ascii()}@example.com"
  expect becomes_true(20s, () => not since.outgoing_calls(to_them).is_empty())
  line = copy last_as_reply(since.outgoing_calls(to_them)).body.lines()[0]
  Text(line.cut('#').1 else line)
}

// The settings in `play` add an admin, who is `signed_in("admin")`.
pub fn signed_in(name: Str) -> TestClient {
  signing_in = Server.account.sign_in("{name}@example.com", "a-password")
  as_user(name).with_login(anonymous().post_call(signing_in))
}

// Returns the code in their link.
pub fn send_invitation(sender: TestClient, name: Str, role: Role = :player) -> Text {
  since = checkpoint()
  sender.send(Server.people.invite(name, "{name}@example.com", role))
  mailed_code(name, since)
}

// Returns whether the link worked.
pub fn accept(code: Str) -> Bool {
  anonymous().post_call(Server.reset.set_password(code, "a-password")).status() == 200
}

// Returns someone whom the admin has invited, and their account's id.
pub fn invited(name: Str, role: Role = :player) -> (TestClient, Text) {
  admin = signed_in("admin")
  expect accept(send_invitation(admin, name, role))
  (signed_in(name), id_of(admin, name))
}

pub fn id_of(staff: TestClient, name: Str) -> Text {
  everyone = staff.send(Server.people.list())
  copy (everyone.first_where(it => it.email == "{name}@example.com") else panic("not listed")).id
}

// ## A class

// Most scenes begin with this class, whose tutor is Tia and whose players are Ann, Bo and Cy.
pub data Cast { id: Text, tia: TestClient, ann: TestClient, bo: TestClient, cy: TestClient }

pub fn monday_class() -> Cast {
  (tia, _) = invited("tia", :tutor)
  id = tia.send(Server.classes.open("Monday night"))
  code = tia.send(Server.players.register(id)).code
  Cast { id, tia, ann: enrolled("ann", code), bo: enrolled("bo", code), cy: enrolled("cy", code) }
}

pub type Actor = tia | ann | bo | cy

pub fn Cast.client(self, person: Actor) -> read TestClient {
  match person {
    :tia => @tia
    :ann => @ann
    :bo => @bo
    :cy => @cy
  }
}

pub fn enrolled(name: Str, code: Str) -> TestClient {
  player = joined(name)
  _ = player.send(Server.players.join(code))
  player
}

// Tia opens a second class, which one player joins. This returns its id.
pub fn Cast.other_class(self, player: Actor) -> Text {
  id = @tia.send(Server.classes.open("Tuesday"))
  @client(player).send(Server.players.join(@tia.send(Server.players.register(id)).code))
}

pub fn Cast.code(self) -> Text { @tia.send(Server.players.register(@id)).code }

pub fn Cast.remove(self, name: Str) {
  listed = @tia.send(Server.players.register(@id)).players
  player = listed.first_where(it => it.name == name) else panic("not listed")
  @tia.send(Server.players.set_removed(@id, player.id, true))
}

pub fn Cast.lists(self) -> SoundLists { lists_of(@tia.send(Server.classes.info(@id)).alphabet) }

pub fn Cast.set_lists(self, lists: SoundLists) {
  _ = @tia.send(Server.classes.set_sounds(@id, Edit.of(@lists(), lists)))
}

// The Welsh groups need the Welsh pairs, so they go too.
pub fn Cast.set_pairs(self, pairs: List<Text>) {
  @set_lists(SoundLists { ..@lists(), pairs, groups: [] })
}

// As many as a class may have.
pub fn sixty_pairs() -> List<Text> {
  ["b", "m", "s"].flat_map(first => {
    "abcdefghijklmnopqrst".chars.list().map(second => "{first}{second}")
  })
}

// ## Rounds

// Sets a half line, and returns the round's id. The usual one's consonants are g r dd ll n.
pub fn Cast.new_round(
  self,
  half_line: Verse = "Gardd y llan",
  form: Form = :strict,
  by: Actor = :ann,
  span: Span = :day,
) -> Text {
  @client(by).send(Server.rounds.set(@id, half_line, span, form))
}

// Bo and Cy answer Ann's half line, and the tutor closes the round. This returns its id.
pub fn closed_round(
  cast: Cast,
  by_bo: Verse = "gwyrdd y llyn",
  by_cy: Verse = "gwyrdd y llwyn",
) -> Text {
  id = cast.new_round()
  answer(cast.bo, id, by_bo)
  answer(cast.cy, id, by_cy)
  cast.tia.send(Server.closing.close(id))
  id
}

pub fn close_and_pick(tutor: TestClient, round_id: Str, winner: Verse) {
  tutor.send(Server.closing.close(round_id))
  tutor.send(Server.judging.pick(round_id, winner, []))
}

pub fn close_unanswered(cast: Cast, half_line: Verse) {
  cast.tia.send(Server.closing.close(cast.new_round(half_line, by: :tia)))
}

// ## Answers

pub fn answering(round_id: Str, answer: Verse, was: Verse = "") -> ExportCall<Verse> {
  Server.answers.send(round_id, Edit.of(was, answer))
}

pub fn answer(player: TestClient, round_id: Str, text: Verse) {
  _ = player.send(answering(round_id, text))
}

pub fn saved_answer(player: TestClient, round_id: Str) -> Text? {
  player.send(Server.rounds.one(round_id)).own_answer
}

// What the server says to an answer, which replaces any that the player has sent.
pub fn reply(player: TestClient, round_id: Str, text: Verse) -> Text {
  was = saved_answer(player, round_id) else ""
  _ = player.send(answering(round_id, text, was)) catch e { return e.message }
  "passes"
}

// ## The page

pub fn sign_in_by_form(tab: BrowserTab, name: Str, password: Str) {
  tab.type("Email", "{name}@example.com")
  tab.type("Password", password)
  tab.click("Sign in")
}

// Ticks the winner on the tutor's form.
pub fn choose(tab: BrowserTab, winner: Str) { tab.click(css("input[aria-label='{winner}']")) }

// Announces whichever answer is ticked.
pub fn announce(tab: BrowserTab) {
  tab.click("Announce the winner")
  tab.click("Announce it")
}

// This looks in the areas that everyone shares, and in those of whoever the tab was loaded for.
pub fn is_on_device(tab: BrowserTab, text: Str) -> Bool {
  TabStorageArea.all.any(area => {
    tab.stored_keys(area).any(key => "{key} {tab.stored(area, key) else ""}".contains(text))
  })
}

// Every line about unsaved text has this word.
pub fn speaks_of_saving(tab: BrowserTab) -> Bool { tab.screen().contains("saved") }

// ## The log

// Some lines are written a moment after their request, so this waits for them.
pub fn logged(since: Checkpoint) -> List<Text> {
  wait(2s)
  since.log_lines()
}

pub fn done(since: Checkpoint) -> List<Text> {
  logged(since).filter_map(line => line.cut_text("done: ").1.map(deed => Text(deed)))
}
