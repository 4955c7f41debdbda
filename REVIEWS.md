# Reviews

## 2027-01-09, a second review, at 9f6b872
**Two bugs found.**

### Bugs
1. **The app can't be released, so README.md's "Putting it online" fails at its first step.**
   - Input: in a clean checkout, `stet release --verify --target x86_64-linux-gnu`, and then `stet deploy docker`.
   - Right answer: a release in out/, with a Dockerfile and out/backup, as README.md says. That's the only way that it gives to ship the app or to back it up.
   - What it did: the release ends with "FAILED: 3 errors. Nothing was built." They're unproved guards, at share/halves.stet:44, share/sound_lists.stet:86 and share/sounds.stet:43. `stet deploy docker` then says that out/ has no release. `stet release --fresh --no-tests` fails in the same way on an idle machine, and so does a release with `--thorough`. The gate doesn't notice, since `stet prove --thorough` passes, and `stet build` works.
2. **An answer stays on the device after a sign-out, if its send was stuck.**
   - Input: Bo has answered "Cân y môr" with "cwyn y mor", and types "cwyn y mur" in its place. The browser goes offline, or the server stops. He presses "Change my answer", and a second later "Sign out". After 40 seconds the page says "You're signed out on this device", and the connection comes back.
   - Right answer: neither text is on the device. NOTES.md keeps an unsent answer only until the player "sends it, discards it or signs out", and a rival may use the device next. It is erased if he signs out offline without pressing the button, or waits for the send to fail first.
   - What it did: both texts stay in the browser's local storage, with his account's id and the round's, even after Ann signs in there. The page doesn't show them to her, but the browser's tools do, while the round is open. When Bo next signs in, the field has "cwyn y mur", with "You typed this earlier, and it hasn't been saved." A first answer stays in the same way.

### What was tried
All but the release was on the built server, with Chromium for the page. The last review's model of the forms wasn't repeated. Backups couldn't be tried, because of bug 1.
- **Mail, through a relay:** 14 odd addresses, a relay that refuses, hangs or defers some mails among good ones, and a kill with mail waiting. The two deferred mails hadn't come two minutes after the restart, and weren't followed further.
- **Accounts:** two admins demoting each other at once, 100 times, and ADMIN_EMAIL set to a player's, an invited and a new address.
- **The data folder:** writes that run out of room and then a kill, which kept all 2,010 acknowledged rounds, and each file cut in half or removed. The server either had every round or refused to start.
- **The page:** HTML in half lines, answers, names and remarks, spoiled addresses, composed typing, typing on while a half line is being set, ten tabs, signing out at several points of a send, and pictures in dark, print and high-contrast modes.
- **Size:** 117 answers with 400-character remarks, through a reload and a pick. Standings that were sorted, paged, and shrank while on their last page. One player's 50 longest half lines, which are 60,000 consonants, took Chromium under six seconds to draw and take typing.

### For the owner to decide
Each of these was seen.
1. **An unsent answer can't be reached once its round has closed.** It's quoted if the round's page is open just then. After a reload, or if the player was elsewhere, it's still on the device, but can't be read or discarded, and nothing says that it wasn't sent.
2. **A disabled admin's invitations still work.** Ann invites a second address as an admin, and is then disabled. The link still makes that address an admin.
3. **The countdown goes by the device's clock.** If that's an hour slow, a ten-minute round says "closes in 1 hour", and if it's an hour fast, "closes 50 minutes ago". It also rounds down, so a new three-day round says "closes in 2 days".
4. **Only the log says that a mail couldn't be sent.** With a relay that takes only ASCII addresses, inviting siân@example.com succeeds, and so does asking for her code to join, but no mail goes.
5. **In high-contrast mode,** the line-up's ties vanish, and the chosen exercise at the practice desk is white on pale green.

## 2027-01-09, at f7d7527
**No bug found.**

### What was tried
- **The built server, against a model written for this review.** 30 players sent 10,707 answers, eight at a time, to 720 rounds in all three forms. They had capitals, accents, ligatures, invisible characters and overlapping pairs. The class's sounds changed three times, and the server was killed twice. Every verdict and rejection agreed, and so did the Players screen, the standings and the anthology's pages. The log had no answer's route.
- **Size.** A board of 1,500 half lines, each spelling out to 1,200 consonants, came from the server in about 15 ms. It wasn't drawn in a browser.
- **Unsent answers:** offline, a lost reply, a server that's down, typing on during a send, signing out from another tab, and a rival signing in where a session had ended.
- **The tutor's forms:** remarks through Back, links and reloads, and sounds that were pasted, typed with commas or left without Enter.
- **Accounts and time:** a tutor inviting again or deleting an admin's invitation, an invited person joining by themselves, and a restart with the clock two hours back.
- **In Chromium:** odd Unicode at the desk in each form, 960 random steps as a tutor and a player, and pictures at phone widths.

### For the owner to decide
Each of these was seen, and none breaks a rule in SPEC.md or NOTES.md.
1. **A tutor can learn who wrote an answer.** Tia removes Cy, and Ann sets a half line, which leaves only Bo able to answer. Tia then reads his answer before she picks, and he isn't warned. A class with two players is like that whenever one of them sets the half line.
2. **A player who has come back can stay Quiet.** Bo has missed three rounds and answers a fourth. Once it has closed he still has "Quiet" and "missed 3 since", and if it's called off that answer never counts. Ann, whose only answer was in that round, keeps "No answers yet". This is NOTES.md's open question.
3. **One player can make the others Quiet in ten minutes.** Ann sets three ten-minute rounds while nobody is looking. Everyone else who has a last answer then has "missed 3 since" and the badge. The ticket's rule asks for this.
4. **Remarks that the tutor hasn't announced last only a day.** Tia types a remark and closes the tab. It's back an hour later, but after 25 hours it's gone, with no notice. Unsent answers and unsaved sounds are promised to stay, and remarks aren't.
5. **Of two pairs that overlap, the second is never heard.** With both ng and gh listed, "fy nghath" is f, ng, h, th, and the tutor isn't warned when saving them. The Welsh list overlaps only in runs such as "lll".
6. **A tutor can undo an admin's block on an invited address.** The admin disables Dai's invitation, Tia deletes it, and Dai creates an account with that address.
