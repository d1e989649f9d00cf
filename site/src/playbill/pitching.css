.choices { display: flex; gap: 0.4em }

label {
  display: flex;
  flex: auto;
  align-items: center;
  justify-content: center;
  gap: 0.35em;
  padding: 0.35em 0.2em;
  border: 1.5px solid var(--ink);
  border-radius: var(--radius);
  background: var(--white);
  font: inherit;
  cursor: pointer;
}

label:has(:checked) { background: var(--gold) }
input { margin: 0 }

.pitch {
  display: grid;
  place-items: center;
  min-height: 2.6em;
  color: var(--dark-red);
  font-weight: 700;
  text-align: center;
  text-wrap: balance;
}

/* A phone has no room for these words, which open the squabble anyway. */
@media (max-width: 40rem) {
  .pitch { display: none }
  label { padding-block: 0.25em }
}
