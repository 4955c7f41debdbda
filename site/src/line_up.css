.line-up {
  display: flex;
  flex-wrap: wrap;
  row-gap: 1.25em;
  font-family: var(--font-verse);
  font-size: var(--line-up-size, clamp(1.125rem, 3.5vw, 1.625rem));
}

.column, .opening {
  display: grid;
  grid-template: minmax(1.7em, auto) 1.3em minmax(1.7em, auto) / auto auto;
  align-items: center;
}

.top { grid-row: 1 }
.bottom { grid-row: 3 }

b {
  grid-column: 1;
  display: grid;
  place-items: center;
  min-width: 1.55em;
  height: 100%;
  padding-inline: 0.25em;
  border: 1px solid var(--border);
  border-radius: 0.3em;
  background: var(--card);
  line-height: 1;
  white-space: nowrap;
  transition: background-color 150ms, color 150ms;
}

b:empty { border-style: dashed; border-color: var(--input); background: none }

/* A run of vowels that's wider than the screen wraps, and its row grows to hold it. */
i {
  grid-column: 2;
  min-width: 0.3em;
  padding-inline: 0.12em;
  color: var(--muted-foreground);
  white-space: break-spaces;
  overflow-wrap: anywhere;
  word-spacing: 0.2em;
}

.opening i { text-align: end }

/* A consonant's number sits between the halves, until the two are joined by a line. */
.tie {
  grid-area: 2 / 1;
  justify-self: center;
  color: var(--muted-foreground);
  font: 600 0.7rem var(--font-sans);
}

.matched b { border-color: var(--primary); background: var(--primary); color: var(--primary-foreground) }
.matched .tie { width: 2px; height: 100%; background: var(--primary); font-size: 0 }
.awaited b { border: 2px solid var(--ring) }
.awaited b:empty { border-style: dashed; background: var(--selected) }
.unmatched b { border: 2px solid var(--destructive); background: var(--destructive-soft); color: var(--destructive) }
.unmatched .tie { color: var(--destructive) }

/* A consonant that needs no echo stays among the vowels, in gray, with no box and no tie. */
.free {
  display: inline-block;
  margin-inline: 0.08em;
  padding-inline: 0.3em;
  border-radius: 1em;
  background: color-mix(in oklab, var(--muted-foreground) 16%, transparent);
  color: var(--foreground);
  font-style: normal;
  line-height: 1.25;
  white-space: nowrap;
}

.silent { background: none; box-shadow: inset 0 0 0 1px var(--input); color: var(--muted-foreground) }
.line-up .silent { text-decoration: line-through }
.passed_over { background: none; outline: 1.5px dotted var(--muted-foreground); outline-offset: -1.5px }
.legend { display: flex; flex-wrap: wrap; gap: 0.35rem; font-size: 0.8rem }
.legend .free { padding: 0.1rem 0.5rem }

.outcome p { display: flex; align-items: center; gap: 0.5rem; font-weight: 500 }
.outcome :global(svg) { flex: none }
