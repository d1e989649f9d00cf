dl {
  display: grid;
  grid-template-columns: auto 1fr auto;
  gap: 0.1em 0.6em;
  margin: 0;
  font-size: 0.92em;
}

dt { margin: 0; color: inherit; font: inherit }

dd {
  display: grid;
  grid-column: span 2;
  grid-template-columns: subgrid;
  align-items: center;
  margin: 0;
}

.track { display: flex; height: 0.9em; border: 1.5px solid var(--ink); background: var(--white) }
.bar, .puff { transition: width 0.2s }
.bar { background: var(--costume) }
.puff { background: repeating-linear-gradient(-45deg, var(--dark-gold) 0 3px, transparent 0 6px) }
.amount { min-width: 5.5em; font-weight: 700 }
