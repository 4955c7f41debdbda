# Notes

There are no open questions about the spec.

## Rules that always hold

### Who may see and do what
- **A visitor** can use the practice desk, and create an account.
- **A player** joins a class with its code. There they set half lines, answer other people's, and read the results.
- **A tutor** opens classes. In their own, they list the sounds, set half lines, close rounds, pick winners and remove players. They never answer there, and in another tutor's class they're a player like any other. They can also see the list of accounts, with which are disabled, invite players, and delete players' invitations, even disabled ones.
- **An admin** is a tutor who also gives out roles, which shows them nothing of anyone else's class. Only an admin can disable or enable an account.
- Nobody outside a class can see anything of it, or do anything in it.

### Invitations
**When someone is disabled or given a lower role, each unaccepted invitation that they sent and could no longer send is deleted.** Restoring them brings none back.
- Its sender is whoever sent it last. An admin who raises its role doesn't become its sender.
- It's judged by the role that it has by then. So one that was raised stays until its sender is next disabled or given a lower role.
- One that an admin has disabled is left alone. Enabling it again lets it stand, whatever has become of its sender.

### Sounds
- In every form, a letter pair that counts as one consonant is never split. So ll doesn't answer two l's that are apart, or one l unless the tutor has grouped them, and th keeps its h when h is silent.
- In every form, a rejection of an answer's sounds points to the first that's unmatched. One that's late or too long is told that instead.
- A class's sounds are its vowels, its pairs, its groups of consonants that answer each other, and its silent consonants. Only its tutor can change them.
- Whatever is grouped or silent is one consonant under the vowels and pairs that are saved with it. A group has two or more, and no consonant is in two groups, or both grouped and silent. Otherwise nothing is saved, and the message names the entry.

### Forms
- **Strict.** An answer passes if it has the half line's consonants, in the same order, and no others. Groups and silence are ignored.
- **Croes.** Silent consonants are left out of both halves. The rest are matched in order from the start, endings included, until two differ or a half runs out, and those in one group match. The answer passes if whatever is left of each half belongs to its ending, and is otherwise rejected at that place. A half's ending is the consonants after its last vowel, and one with no vowel has none.
- **Traws.** As Croes, but the answer may pass over any number of its opening consonants, even all of them. It's lined up from the earliest start that passes. If none does, it's rejected from the start that matches the most consonants, the latest if several tie.
- With the same half line and sounds, an answer that passes Strict passes Croes, and one that passes Croes passes Traws.

### Rounds
- A half line has a consonant. In Croes and Traws, it has one that's neither silent nor in its ending.
- A round's half line, form, sounds, setter and closing time never change.
- A player has at most 50 half lines under way in a class, whether open or waiting for the tutor. The tutor has no limit.
- Each player has at most one answer in a round, and nobody answers their own half line.
- Only an answer that passes is saved.
- Only its author can change or withdraw an answer, and nobody can once the round has closed.
- A player's answer is never replaced or withdrawn without their having seen it, whichever device sent it.
- A round that closes with no answers ends without a winner, and any other goes to the tutor. It never reopens.
- Only the class's tutor picks the winner, from that round's answers, and a pick is final.

### Secrets
- Until the winner is picked, nobody sees a rival's answer, and that includes the setter. If a round is called off, its answers stay hidden for good.
- Until the winner is picked, the tutor isn't told who wrote an answer, or who has answered. They read the answers only once the round has closed, in an order that depends only on the words, and never on who sent them or when.

### Unsent typing
**Unsent typing is shown only to whoever typed it, and a sign-out erases all of it from the device, in every tab.** That covers answers, remarks, sounds and half lines, even an answer that's still being sent, and the one that it was to replace. One that had reached the server still counts.
- Until then an answer, the tutor's remarks and choice of winner, and the class's sounds stay on the device until they're sent or discarded. Each comes back in its own field, with a line that says it hasn't been saved.
- They may also go when someone else signs in on that device, or once the session has ended. A session lasts for 30 days from signing in.
- An edit outlasts the withdrawal of its answer, on any device, and one press then sends it with no question. If there was no edit, the field empties.
- Once a round is no longer open, or its half line has been taken back, its page quotes an unsent answer, says that it hasn't been saved, and offers to discard it. Text that's blank, or is the answer that was saved, isn't quoted.
- Once a round has been decided or called off, on any device, unsent remarks aren't shown, and opening its page erases them.
- Someone who signs out with unsent typing in a round isn't warned of an unsaved change when they next sign in. Until then the device keeps a mark with their account's id, and no text or round.

### Missed rounds
**A player has missed each round that counts and was set after the last one that they answered, unless they set it.** So they're never said to have missed one that they answered or set.
- A round counts once its winner has been picked, or it has closed with no answers. One that's open, waiting for the tutor or called off, even with no answers, is neither answered nor missed, since counting it would tell the tutor who has answered.
- "Last" goes by the order in which the class's rounds were set. A losing answer counts, and a withdrawn one doesn't.
- Only the class's tutor sees any of this. Under each name, the Players screen links to that last half line, and gives the number missed if there are any. With three or more, the player is Quiet. With no half line to show, it says "No answers yet", with no count and no badge.
- A removed player has no such line or badge. Once they're let back in, the rounds that they were out for count like any others.

### The log
- The log never says who sent, changed or withdrew an answer, whether that was taken or refused.
- Once it's done, the log says who removed a player or let one back in, changed a role, disabled or enabled an account, invited someone or deleted an invitation, and to whom. A role's line has the new role, and an invitation that goes with its sender names the admin who acted. A refusal gets no such line.

## Other rules that a user would notice

### Reading sounds
- Capitals and accents make no difference to a sound, so Ŵ is w. Any letter that isn't listed as a vowel is a consonant. Digits and punctuation have no sound. A sign that stands for letters, such as ™ or the ligature ﬀ, is shown and heard as those letters.
- A space, a hyphen or an apostrophe keeps two letters from being a pair, so "Ban-gor" has n and g. A character that can't be seen doesn't.
- A pair may have one vowel in it, as "si" does, but not two.
- A new class has the Welsh vowels and pairs, the groups "ff ph" and "r rh", and silent h, as does "Fill in the Welsh ones".
- A class can have up to 60 vowels, 60 pairs, 60 consonants in all its groups together, and 60 silent ones. Capitals, accents and repeats within a group or the silent list are dropped before they're counted. A word of over 200 bytes is never one consonant.

### Setting and answering
- A half line or an answer can have up to 80 characters, a remark 400, a class's name 60, and a person's name 100.
- The setter's preview shows the consonants that have to be answered in the chosen form.
- Its setter or the tutor can take back a half line that nobody has answered. After that, only the tutor can call the round off.
- In Croes and Traws, a rejection counts from the half line's first consonant that isn't silent, and gives no number to those that are silent or passed over. It names each sound as its own half has it.
- In Croes and Traws, a passing answer is told "This passes as Croes." if it passes over nothing, and otherwise "This passes as Traws." In a Traws round, the tutor's list and the results mark each answer as one or the other.
- An answer that just repeats the half line passes. Its writer and the tutor are both warned that it's a repeat, and in Croes and Traws its writer is still told what it passes as.
- The page knows an answer by its exact text. So if another device sends again the very text that an edit began from, the edit replaces it with no question. Typing that text again isn't an edit, so a reload doesn't keep it.

### Judging
- The tutor reads the same words once, however many players sent them. If those words are picked, all of those players win, and the anthology prints them as the tutor read them.
- Answers are the same words if they have the same letters and accents, broken in the same places. Any run of spaces, punctuation or digits is one break, and capitals, or a break at either end, make no difference. So "Gwan-fyd!" is "gwan fyd", but "gwanfyd" isn't, and tân isn't tan.
- The tutor's order is alphabetical, letter by letter from a to z, ignoring capitals and accents. A pair such as ll has no place of its own, and a break comes before any letter. Answers that differ only in accents go by the first letter that differs: plain, and then grave, acute, circumflex and diaeresis, with any others as Unicode numbers them.
- The standings count only rounds that have a winner, and leave out the tutor and anyone who has been removed. Players with as many wins share a place.

### Classes
- A tutor can rename their class, and replace its code.
- A removal takes effect at once. The player can't come back with the code, but the tutor can let them back in. Their answers stay, since one that vanished would tell the tutor whose it was.
- A class stays its tutor's. If they leave, its rounds wait, and if they're made a player again, they keep it but can't open another.

### What the page shows
- Wherever verse is drawn with its consonants picked out, a pair stays on one line, and nothing runs off the screen. A word that's too long for a line is broken between its sounds. Long names wrap too.
- A line-up ties just the consonants that matched. Those that are silent, passed over or left in an ending stay in their places, and look like neither matches nor mistakes. If the first unmatched sound is in an ending, it's shown as a mistake.
- The board, the round's page and the anthology name the form. The round's page explains it, and in Croes and Traws shows the groups and the silent consonants.
- The practice desk and "Try them out" offer all three forms. For a half line that couldn't be set in the chosen one, they say why, and line nothing up.
- For a minute after a round closes or ends, its byline says that it did so "just now".
- Where a class's players are listed by name, capitals and accents are ignored, so Siân comes before Sioned.
