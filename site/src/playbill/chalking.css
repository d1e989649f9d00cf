ol { display: grid; grid-template-columns: repeat(7, minmax(0, 1fr)); gap: 0.2em; margin: 0; padding: 0 }
ol li { display: grid; align-content: start; gap: 0.25em; margin: 0 }

.who {
  --portrait-size: 2.6em;
  display: flex;
  flex-direction: column;
  align-items: center;
  gap: 0;
  padding: 0.15em 0;
  font-size: 0.74em;
  letter-spacing: -0.02em;
  white-space: nowrap;
}

span.who { border: 1.5px solid transparent }
.who[aria-pressed="true"] { background: var(--gold) }

.mark { display: grid; grid-template-rows: 1.85em 1.35em 1.85em; text-align: center }
.mark button { padding: 0; font-weight: 700 }
.mark b { align-self: center }
.mark small { align-self: end; color: #6b4a3a; font-size: 0.85em; font-style: italic }

ol :global(.guess) { gap: 0; padding: 0.3em 0; font-size: 0.78em; font-weight: 400 }

ul { display: grid; gap: 0.2em; margin: 0; padding: 0 }
ul li { display: grid; grid-template-columns: 4.9em 1fr; margin: 0 }
.hopeful span { color: #6b4a3a; font-style: italic }
ul small { color: var(--guess); font-size: 0.85em; font-style: italic }
.jealous { color: var(--red) }

@media (max-width: 40rem) {
  .hint { line-height: 1 }
  ol li { gap: 0.15em }
  .who { --portrait-size: 1.9em }
  .mark { grid-template-rows: 1.7em 1.2em 1.7em; line-height: 1.2 }
  ul { gap: 0; font-size: 0.92em; line-height: 1.15 }
}

.fair { font-weight: 700 }
