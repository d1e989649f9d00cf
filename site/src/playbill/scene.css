.swing { display: flex; align-items: center; gap: 0.6em }
.swing input { flex: 1; min-width: 0 }
.swing button { width: 2.6em; font-weight: 700 }

/* It always has room for two lines, so that the controls stay still as the knife swings. */
.facts {
  display: flex;
  flex-wrap: wrap;
  place-content: center;
  gap: 0.2em;
  min-height: 2.8em;
  margin: 0;
  padding: 0;
  font-size: 0.9em;
}

.facts li { display: block; margin: 0; padding: 0 0.5em; border-radius: 1em; background: #f0dcae }

/* On a short screen, a patter that stayed in view would leave no room for the rest. */
@media (max-height: 44rem) {
  div.serving { display: contents }
}
