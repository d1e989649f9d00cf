.guess {
  justify-content: center;
  gap: 0.2em;
  width: auto;
  min-width: 0;
  padding: 0.1em 0.5em;
  border-style: dashed;
  box-shadow: none;
  color: var(--guess);
  font-size: 0.92em;
  white-space: nowrap;
}

.filled { border-style: solid; background: #d9e6dc; font-weight: 700 }

/* Two columns put the whole list on a phone's screen. */
:global(.tastes [role="listbox"]) {
  display: grid;
  grid-template: repeat(8, auto) / repeat(2, 9.5em);
  grid-auto-flow: column;
  border: 2px solid var(--ink);
  background: var(--white);
}

.options { display: contents }
:global(.tastes [role="option"]) { padding: 0.5em; border: 0; box-shadow: none; white-space: nowrap }
:global(.tastes [role="option"]:focus) { background: #ffe19a }
p { grid-area: 1 / 1 / 2 / 3; padding: 0.3em; color: var(--red); font-weight: 700; text-align: center }
