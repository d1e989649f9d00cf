.pitch { font-size: 1.3em; text-align: center; text-wrap: balance }
ul { display: grid; gap: 0.4em; margin: 0; padding-left: 1.3em; list-style: "★  " }
li::marker { color: var(--red) }

.queue {
  --portrait-size: 3.2em;
  display: flex;
  flex-wrap: wrap;
  justify-content: center;
  gap: 0.45em;
  padding-bottom: 2px;
}

.caller {
  flex: 0 0 calc(25% - 0.4em);
  flex-direction: column;
  gap: 0.2em;
  padding: 0.4em 0;
  font-size: 0.9em;
}

.queue small { color: var(--red); font-size: 0.85em; font-style: italic; line-height: 1 }
.queue .guessed { color: var(--guess) }
.footnote { flex: 0 0 100% }

.next { position: relative; background: var(--gold) }

.next b {
  position: absolute;
  top: -0.75em;
  padding: 0 0.4em;
  border-radius: 1em;
  background: var(--ink);
  color: var(--white);
  font-size: 0.8em;
  white-space: nowrap;
}

@media (max-width: 40rem), (max-height: 30rem) {
  .pitch { font-size: 1em }
  .pitch + p, ul { font-size: 0.9em; line-height: 1.2 }
  ul { gap: 0.1em }
  .queue { --portrait-size: 1.5em; gap: 0.6em 0.3em }
  .caller { flex-flow: row wrap; flex-basis: calc(25% - 0.3em); gap: 0 0.15em; padding: 0.25em 0 }
  .queue small { flex: 0 0 100% }
  .next b { top: -0.95em; font-size: 0.78em; line-height: 1.15 }
}

/* On a short phone the queue is one row, which leaves room to read the squabble. */
@media (max-width: 40rem) and (max-height: 44rem), (max-height: 30rem) {
  .queue { --portrait-size: 2.1em; flex-wrap: nowrap; gap: 0.2em }
  .caller { flex: 0 1 5em; flex-flow: column; min-width: 0; font-size: 0.74em; letter-spacing: -0.02em }
  .queue small { display: none }
  .next b { font-size: 0.95em }
  .next:first-child b { left: 0 }
  .next:last-child b { right: 0 }
}
