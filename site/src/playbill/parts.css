section {
  display: flex;
  flex-direction: column;
  gap: 0.65em;
  padding: 0.7em 0.9em 0;
  overflow-y: auto;
  scroll-padding-bottom: min(14em, 50%);
  animation: appear 0.25s;
}

h2, h3 {
  margin: 0;
  font-family: var(--font-heading);
  text-align: center;
  text-transform: uppercase;
}

h2 { color: var(--red); font-size: 1.35em; font-weight: 900; outline: none }

h3 {
  display: flex;
  align-items: center;
  gap: 0.7em;
  font-size: 0.75em;
  font-weight: 700;
  letter-spacing: 0.12em;
}

h3::before, h3::after { content: ""; flex: 1; border-top: 3px double var(--dark-gold) }

.step { display: grid; gap: 0.35em }

.speech { --portrait-size: 3em; display: flex; align-items: start; gap: 0.45em }

.speech p {
  padding: 0.35em 0.7em;
  border: 1.5px solid var(--ink);
  border-radius: 0.2em 0.9em 0.9em;
  background: var(--white);
}

.speech b { font: 700 0.8em var(--font-heading); text-transform: uppercase }

.actions {
  position: sticky;
  bottom: 0;
  display: flex;
  flex-wrap: wrap;
  gap: 0.5em;
  margin: auto -0.3em 0;
  padding: 0.4em 0.3em 0.7em;
  background: var(--paper);
}

.actions :global(button) { flex: auto; padding-block: 0.55em }

.bulletin {
  flex: 0 0 100%;
  box-sizing: border-box;
  padding: 0.35em 0.7em;
  border-left: 4px solid var(--dark-gold);
  background: #f0dcae;
  font-size: 0.92em;
}

.calm { border-color: #1d4a54; background: #d9e6dc }
.stormy { border-color: var(--red); background: #f8cdb8 }

.foot {
  position: sticky;
  bottom: 0;
  display: flex;
  flex: 1 0 auto;
  flex-direction: column;
  margin-inline: -0.3em;
  padding: 0.3em 0.3em 0;
  background: var(--paper);
}

@media (max-width: 40rem), (max-height: 30rem) {
  section { gap: 0.35em; padding: 0.3em 0.5em 0 }
  h2 { font-size: 1.1em }
  .step:has(:global(input)) > h3 { display: none }
  .speech { --portrait-size: 2.3em }
  .speech p { padding-block: 0.2em }
  .actions { gap: 0.35em 0.5em; padding-block: 0.3em 0.45em }
  .actions :global(button) { padding-block: 0.4em }
}

@keyframes appear { from { opacity: 0.3 } }
