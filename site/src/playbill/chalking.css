ol { display: grid; gap: 0.3em; margin: 0; padding: 0 }

li {
  --portrait-size: 1.9em;
  display: grid;
  grid-template-columns: 7.2em minmax(0, 1fr) auto;
  align-items: center;
  gap: 0.5em;
  margin: 0;
}

.who { display: flex; align-items: center; justify-content: start; gap: 0.3em; padding: 0.1em 0.25em }
span.who { border: 1.5px solid transparent }
.who[aria-pressed="true"] { background: var(--gold) }

.reckoning { font-size: 0.92em; line-height: 1.1 }
.hopeful .reckoning { color: #6b4a3a; font-style: italic }
.jealous .reckoning { color: var(--red); font-weight: 700 }

.mark { display: grid; grid-template-columns: 2.1em 1.7em 2.1em; align-items: center; text-align: center }
.mark button { height: 2.1em; padding: 0; font-weight: 700 }
.mark small { justify-self: end; color: #6b4a3a; font-size: 0.85em; font-style: italic }

.tally {
  flex: 0 0 100%;
  box-sizing: border-box;
  padding: 0.35em 0.7em;
  border-left: 4px solid var(--dark-gold);
  background: #f0dcae;
  font-size: 0.92em;
}

.fair { border-color: #1d4a54; background: #d9e6dc; font-weight: 700 }
