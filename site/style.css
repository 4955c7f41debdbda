@import "stet/look";

/* Green ink on warm paper. Red is kept for an unmatched sound, and gold for a winner. */
@palette { color: #1d6a55; gray: warm }

:root {
  --font-verse: "Iowan Old Style", "Palatino Linotype", Palatino, Georgia, "Liberation Serif", serif;
  --font-heading: var(--font-verse);
  --font-size: 15px;
  --radius: 10px;
  --background: light-dark(#fcfaf4, #171614);
}

/* ## The frame */

/* People's names and verse can be wider than a phone, with no space to break at. */
main :is(h1, h2, p, small), .back, .confirm h2 { overflow-wrap: anywhere }
h1 { font-size: 2rem }
h2 { font-family: var(--font-verse); font-size: 1.35rem }
.me { display: flex; align-items: center; gap: 0.5rem; color: inherit; text-decoration: none }
.brand { font-family: var(--font-verse); font-size: 1.1rem }
.monogram {
  display: grid;
  place-items: center;
  flex: none;
  width: 1.75rem;
  height: 1.75rem;
  border-radius: 0.4rem;
  background: var(--primary);
  color: var(--primary-foreground);
}

@media (max-width: 40rem) { .toasts { --toasts-inset: auto 1rem 4.5rem auto } }

.slim { max-width: 28rem }
.with-aside { display: grid; gap: 2rem; align-items: start }
.with-aside > * { min-width: 0 }
aside h2 { font-size: 1.15rem }
@media (min-width: 56rem) { .with-aside { grid-template-columns: 1fr 19rem } }

/* ## Verse */

.verse { font-family: var(--font-verse); font-size: 1.25rem; overflow-wrap: anywhere }
input.verse { height: auto; padding-block: 0.5rem; font-size: 1.35rem }
.marked { font-weight: 400 }
/* A word that's too long for a line is broken between its sounds, and never inside a pair. */
.marked b { color: var(--primary-text); white-space: nowrap }
.desk { --gap: 1.25rem }
.form-picker { display: grid; gap: 0.4rem }
.form-tag { padding: 0.05rem 0.45rem; border: 1px solid var(--input); border-radius: 0.35rem; color: var(--foreground); font: italic 0.95rem/1.4 var(--font-verse); white-space: nowrap }
.form-rule { max-width: 44rem }

.sound-key { display: block }
.sound-key dt { margin-bottom: 0.35rem; color: var(--muted-foreground); font-size: 0.85rem }
.sound-key dd { margin: 0 }
.sound-key dd + dt { margin-top: 0.9rem }
.card > .sound-key:only-child span { min-width: 2.6rem; font-size: 1.6rem }
.vowels, .pairs, .groups, .silent-ones { display: flex; flex-wrap: wrap; gap: 0.25rem }
.sound-key span { min-width: 1.8rem; padding: 0.1rem 0.3rem; border-radius: 0.35rem; font: 1.05rem/1.5 var(--font-verse); text-align: center }
.vowels span { background: var(--secondary); font-style: italic }
.pairs span, .groups span { background: var(--selected); color: var(--primary-text); font-weight: 700 }
.groups span { padding-inline: 0.5rem; word-spacing: 0.25em }
.silent-ones span { background: var(--secondary); font-weight: 700 }

.exercises { display: grid }
.exercises button { display: flex; align-items: baseline; justify-content: space-between; gap: 0.5rem; padding: 0.35rem 0.5rem; border-radius: 0.4rem }
.exercises button:hover, .exercises [aria-pressed=true] { background: var(--selected) }
.exercises .verse { font-size: 1.1rem }

/* ## Classes */

a.card { display: flex; flex-wrap: wrap; align-items: center; justify-content: space-between; gap: 0.5rem 1rem; color: inherit; text-decoration: none; transition: border-color 120ms }
a.card:hover { border-color: var(--primary) }
.code { font: 600 1.6rem ui-monospace, "Liberation Mono", monospace; user-select: all }
/* The starter's list would cut this off after one line. */
.attendance small { white-space: normal }
.chips-field { display: grid; gap: 0.4rem }
.chips-field .chip { font: 1.1rem var(--font-verse) }

.sections { display: flex; gap: clamp(0.8rem, 3.5vw, 1.75rem); margin-bottom: 1.5rem; overflow-x: auto; box-shadow: inset 0 -1px var(--border) }
.sections a { padding: 0.6rem 0; border-bottom: 2px solid transparent; color: var(--muted-foreground); font-weight: 500; text-decoration: none }
.sections a:hover { color: var(--foreground) }
.sections a[aria-current] { border-color: var(--primary); color: var(--foreground) }

/* ## Rounds */

.board { --gap: 1.75rem }
.shelf { display: grid; gap: 0.6rem }
.round .badge { max-width: 100%; white-space: normal; overflow-wrap: anywhere }
.badge.won { background: var(--warning-soft); color: var(--warning) }
.badge.urgent { background: var(--primary); color: var(--primary-foreground) }
a.card :is(h2, p), .tally { margin: 0 }
a.round { padding-block: 0.8rem }
.round .verse { font-size: 1.5rem }

.back { display: inline-flex; align-items: center; gap: 0.35rem; color: var(--muted-foreground); text-decoration: none }
.back:hover { color: var(--foreground) }
.round-heading { margin-bottom: 1.5rem }
.round-heading h1 { font-size: clamp(2rem, 6vw, 3rem); letter-spacing: 0 }

.tally { font: 1.5rem var(--font-verse) }
.seal { align-items: center }
.seal .verse, .unsent .verse { font-size: 1.1rem }
.unsent { flex-wrap: wrap; align-items: center; justify-content: space-between }

.entry { --line-up-size: 1.05rem; --gap: 0.9rem }
.entry .verse { font-size: 1.5rem }
.entry label { flex: 1; align-items: center; cursor: pointer }
.entry textarea { min-height: 0 }
.gold { border-color: var(--warning-mark); background: color-mix(in oklab, var(--warning-soft) 55%, var(--card)) }
.laurel { display: flex; align-items: center; gap: 0.4rem }
.laurel svg { color: var(--warning) }
.remark { margin: 0; padding-left: 0.8rem; border-left: 2px solid var(--input); color: var(--foreground); font: italic 1.05rem/1.45 var(--font-verse); white-space: pre-line; overflow-wrap: anywhere }

/* ## The anthology and the standings */

.anthology { display: grid; gap: 2.25rem; padding: 0.75rem 0 0; list-style: none; text-align: center }
.anthology li { display: grid; justify-items: center; gap: 0.25rem; break-inside: avoid }
.anthology .verse { color: inherit; font-size: clamp(1.3rem, 4vw, 1.9rem); text-decoration: none }
.anthology .verse:hover { text-decoration: underline 1px var(--input); text-underline-offset: 0.25em }
.anthology .marked { display: inline-block }
.anthology .remark { max-width: 34rem; padding: 0; border: 0 }
.caesura { margin-inline: 0.2em; color: var(--warning-mark) }

.standings { max-width: 52rem }
.standings .row { flex-wrap: nowrap }
.standings .player { white-space: normal; overflow-wrap: anywhere }
.leader { padding: 0.15rem 0.5rem; margin-inline: -0.5rem; border-radius: 1rem; background: var(--warning-soft); color: var(--warning); font-weight: 700 }

/* ## Signing in */

.welcome { display: grid; gap: 3rem; align-items: center; padding-block: 2rem; --gap: 1.25rem }
.welcome h1 { font-size: clamp(2rem, 5vw, 3.1rem); line-height: 1.1 }
.welcome figure { display: grid; gap: 1rem; margin: 0.75rem 0 }
.welcome figcaption { display: grid; color: inherit }
.lead { max-width: 32rem; color: var(--muted-foreground); font-size: 1.1rem }
.steps { display: grid; gap: 1.5rem; padding: 1.5rem 0 0; border-top: 1px solid var(--border); list-style: none }
.steps p { color: var(--muted-foreground) }
@media (min-width: 56rem) {
  .welcome { grid-template-columns: 1fr 22rem }
  .steps { grid-template-columns: repeat(3, 1fr) }
}

.sign-in { width: 100%; max-width: 24rem; margin-inline: auto }
.signed-out { visibility: hidden }
.sign-in-again { width: 26rem; border: 0; background: none; box-shadow: none }
.sign-in-again[open] { display: grid; gap: 1rem }
.sign-in-again > .row { order: -1 }
.sign-in-again::backdrop { background: var(--background) }
fieldset[name=code] { display: contents }
