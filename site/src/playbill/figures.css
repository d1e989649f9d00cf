.figures {
  width: min(58rem, 96vw);
  max-width: none;
  border: 2px solid var(--ink);
  background: var(--paper);
  font-size: 1rem;
}

h2 {
  margin: 0 0 0.6em;
  color: var(--red);
  font: 900 1.2em var(--font-heading);
  text-align: center;
  text-transform: uppercase;
}

small { display: block }
span { padding: 0.15em 0.55em; border-radius: 1em }
.own { background: var(--gold); font-weight: 700 }
.bigger { outline: 2px dashed #3d8a16 }
.coveted { outline: 2px solid var(--ink); background: var(--envy) }
footer { display: flex; flex-flow: row wrap; align-items: center; gap: 0.7em; margin-top: 1em }
footer button { margin-left: auto }
.figures :global(td), .figures :global(th) { padding-inline: 0.7em }
