# Reviews

## 2027-01-09, at f7d7527
**No bug found.**

### What was tried
- **The built server, against a model written for this review.** 30 players sent 10,707 answers, eight at a time, to 720 rounds in all three forms. They had capitals, accents, ligatures, invisible characters and overlapping pairs. The class's sounds changed three times, and the server was killed twice. Every verdict and rejection agreed, and so did the Players screen, the standings and the anthology's pages. The log had no answer's route.
- **Size.** A board of 1,500 half lines, each spelling out to 1,200 consonants, came from the server in about 15 ms. It wasn't drawn in a browser.
- **Unsent answers:** offline, a lost reply, a server that's down, typing on during a send, signing out from another tab, and a rival signing in where a session had ended.
- **The tutor's forms:** remarks through Back, links and reloads, and sounds that were pasted, typed with commas or left without Enter.
- **Accounts and time:** a tutor inviting again or deleting an admin's invitation, an invited person joining by themselves, and a restart with the clock two hours back.
- **In Chromium:** odd Unicode at the desk in each form, 960 random steps as a tutor and a player, and pictures at phone widths.

### For the owner to decide
Each of these was seen, and none breaks a rule in SPEC.md or NOTES.md.
1. **A tutor can learn who wrote an answer.** Tia removes Cy, and Ann sets a half line, which leaves only Bo able to answer. Tia then reads his answer before she picks, and he isn't warned. A class with two players is like that whenever one of them sets the half line.
2. **A player who has come back can stay Quiet.** Bo has missed three rounds and answers a fourth. Once it has closed he still has "Quiet" and "missed 3 since", and if it's called off that answer never counts. Ann, whose only answer was in that round, keeps "No answers yet". This is NOTES.md's open question.
3. **One player can make the others Quiet in ten minutes.** Ann sets three ten-minute rounds while nobody is looking. Everyone else who has a last answer then has "missed 3 since" and the badge. The ticket's rule asks for this.
4. **Remarks that the tutor hasn't announced last only a day.** Tia types a remark and closes the tab. It's back an hour later, but after 25 hours it's gone, with no notice. Unsent answers and unsaved sounds are promised to stay, and remarks aren't.
5. **Of two pairs that overlap, the second is never heard.** With both ng and gh listed, "fy nghath" is f, ng, h, th, and the tutor isn't warned when saving them. The Welsh list overlaps only in runs such as "lll".
6. **A tutor can undo an admin's block on an invited address.** The admin disables Dai's invitation, Tia deletes it, and Dai creates an account with that address.
